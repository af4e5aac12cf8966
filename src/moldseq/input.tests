const job_header = "id,mold,resin,run_minutes,due\n"
const purge_header = "from,to,via,load_minutes\n"

fn refusal(read: fn() fails BadFile) -> Text {
  read() catch e { return e.message }
  "accepted"
}

fn job_refusal(rows: Str) -> Text { refusal(() => _ = read_jobs("{job_header}{rows}")) }
fn purge_refusal(rows: Str) -> Text { refusal(() => _ = read_purges("{purge_header}{rows}")) }

fn mold_refusal(rows: Str) -> Text {
  refusal(() => _ = read_mold_changes("from,to,minutes\n{rows}"))
}

test "jobs are read as a spreadsheet saves them" {
  text = "\u{feff}Due, ID ,note,mold,resin,run_minutes\r\n1970-01-01,\"a,1\",x, cup ,black,5\r\n,,,,,\r\n"
  expect read_jobs(text)
    == [Job { id: "a,1", mold: "cup", resin: "black", run_minutes: 5, due: 1440 }]
}

test "a bad job is refused with its line" {
  bad_minutes = "line 2: run_minutes must be a whole number from 0 to 5,270,400,000"
  expect job_refusal("a,m,r,{each("-1", "1.5", "", "5270400001")},2027-01-06") == bad_minutes
  expect job_refusal("a,m,r,1,2027-01-06\nb, ,r,1,2027-01-06") == "line 3: mold is blank"
  expect job_refusal("a,m,r,1,soon") == "line 2: due must be like 2027-01-06 or 2027-01-06 14:30"
  expect job_refusal("a,m,r,1").starts_with("line 2: ")
}

test "there's exactly one machine" {
  row = "1970-01-01 06:00,cup,black\n"
  expect read_machine("start,mold,resin\n{row}") == (360, Setup { mold: "cup", resin: "black" })
  expect read_machine("start,mold,resin\n") fails BadFile { .. }
  expect read_machine("start,mold,resin\n{row}{row}") fails BadFile { .. }
}

test "a star stands for any mold" {
  expect read_mold_changes("from,to,minutes\n*,lid,5\ncup,*,6") == Map.of_pairs([
    (MoldChange { from: none, to: "lid" }, 5),
    (MoldChange { from: "cup", to: none }, 6),
  ])
}

test "rows that contradict each other are refused" {
  expect mold_refusal("*,*,5\n*,*,6") == "line 3: this mold change is already listed"
  expect mold_refusal("a,a,0") == "accepted"
  expect mold_refusal("a,a,5") == "line 2: a mold that stays on the machine takes no time to change"
  expect purge_refusal("a,b,x:5,1\na,b,,1") == "line 3: this transition is already listed"
}

test "purge materials keep their order, and may repeat" {
  purges = read_purges("{purge_header}a,b,z:3; natural PP : 2;z:1,9")
  expect purges.get(Transition { from: "a", to: "b" }) == Purge {
    materials: [
      PurgeMaterial { name: "z", minutes: 3 },
      PurgeMaterial { name: "natural PP", minutes: 2 },
      PurgeMaterial { name: "z", minutes: 1 },
    ],
    load_minutes: 9,
  }
}

test "a purge material is never dropped for a slip in the file" {
  via = each("scrub", "scrub:", ":5", "a:1 b:2", "a:1;", "a:-1", "a:1,b:2")
  expect purge_refusal("a,b,{via},5").starts_with("line 2: ")
  expect refusal(() => _ = read_purges("from,to,vai,load_minutes\n"))
    == "there's no column named via"
  expect read_purges("from,to,via,Via,load_minutes\na,b,,x:1,5") fails BadFile { .. }
  expect purge_refusal("*,b,,5") == "line 2: from can't be *, which is only for mold changes"
}

test "a damaged file is read or refused, without a panic" (position: u8, new_byte: u8?) {
  var bytes = copy "{job_header}a,m,r,10,2027-01-06 10:00\n".bytes
  at = Int(position) % bytes.size
  if new_byte is some(byte) { bytes[at] = byte } else { bytes.truncate(at) }
  _ = refusal(() => _ = read_jobs(bytes.utf8_lossy()))
}

test "any kind of space around a name or a number is dropped" {
  space = each("\t", "\u{a0}", "\u{202f}", "\u{3000}")
  jobs = "~id~,mold,resin,run_minutes,due\n~a~,~cup~,~black~,~5~,~2027-01-06~\n~,~,~,~,~"
  expect read_jobs(jobs.replace("~", space)) == read_jobs(jobs.replace("~", ""))
  purges = "{purge_header}~a~,~b~,~scrub~:~40~;~natural~:~20~,5\nb,a,~,5"
  expect read_purges(purges.replace("~", space)) == read_purges(purges.replace("~", ""))
  expect job_refusal("a,{space},r,1,2027-01-06") == "line 2: mold is blank"
  expect purge_refusal("a,b,x:1;{space}:5,5").starts_with("line 2: via must be")
}
