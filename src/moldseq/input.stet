// Reads the command's four CSV files.
import csv
import moldseq {
  Job, Minutes, MoldChange, Purge, PurgeMaterial, Setup, Time, Transition, max_minutes,
}
import unicode
import ./clock

pub data BadFile { message: Text }

// A row's cells, without the spaces around them, in the order that their columns were asked for.
data Row { line: Int, columns: [Str], cells: List<Text> }

pub fn read_jobs(text: Str) -> List<Job> {
  var jobs = List<Job>()
  each_row(text, ["id", "mold", "resin", "run_minutes", "due"], row => {
    jobs.push(Job {
      id: row.name("id"),
      mold: row.name("mold"),
      resin: row.name("resin"),
      run_minutes: row.minutes("run_minutes"),
      due: clock.parse_due(row.cell("due"))
        else fail row.error("due must be like 2027-01-06 or 2027-01-06 14:30"),
    })
  })

  jobs
}

pub fn read_machine(text: Str) -> (Time, Setup) {
  var machine: (Time, Setup)? = none
  each_row(text, ["start", "mold", "resin"], row => {
    if machine is not none { fail row.error("there can only be one machine") }
    start =
      clock.parse(row.cell("start")) else fail row.error("start must be like 2027-01-06 14:30")
    machine = (start, Setup { mold: row.name("mold"), resin: row.name("resin") })
  })

  machine else fail BadFile { message: "there's no row for the machine" }
}

pub fn read_mold_changes(text: Str) -> Map<MoldChange, Minutes> {
  var changes = Map<MoldChange, Minutes>()
  each_row(text, ["from", "to", "minutes"], row => {
    change = MoldChange { from: row.name_or_any("from"), to: row.name_or_any("to") }
    minutes = row.minutes("minutes")
    if changes.has(change) { fail row.error("this mold change is already listed") }
    if change.from is not none and change.from == change.to and minutes > 0 {
      fail row.error("a mold that stays on the machine takes no time to change")
    }

    changes[change] = minutes
  })

  changes
}

// The `via` column has to be there even if it's empty, or a misspelled header would drop every
// purge material.
pub fn read_purges(text: Str) -> Map<Transition, Purge> {
  var purges = Map<Transition, Purge>()
  each_row(text, ["from", "to", "via", "load_minutes"], row => {
    transition = Transition { from: row.name("from"), to: row.name("to") }
    if purges.has(transition) { fail row.error("this transition is already listed") }
    materials = parse_materials(row.cell("via"))
      else fail row.error("via must be empty, or materials and minutes like scrub:40; natural:20")
    purges[transition] = Purge { materials, load_minutes: row.minutes("load_minutes") }
  })

  purges
}

fn parse_materials(text: Str) -> List<PurgeMaterial>? {
  var materials = List<PurgeMaterial>()
  if text.is_empty() { return materials }
  for item in text.split(';') {
    // Cutting at the first colon refuses "a:1 b:2", which would otherwise lose a's time.
    (padded_name, minutes) = item.cut(':')
    name = unicode.trim(padded_name)
    if name.is_empty() { return none }
    materials.push(PurgeMaterial { name, minutes: try parse_minutes(try minutes) })
  }

  materials
}

fn parse_minutes(text: Str) -> Minutes? { Minutes.of(try unicode.trim(text).to_int()) }

// Columns are found by name, in any order or case, and any others are ignored.
fn each_row(text: Str, columns: [Str], handle: fn(Row) fails BadFile) fails BadFile {
  {
    var reader = csv.named_reader(text, ',')
    reader.rename_columns(name => unicode.trim(name).lower_ascii())
    positions = columns.map(column => {
      reader.names.find_where(name => name == column)
        else fail BadFile { message: "there's no column named {column}" }
    })

    while reader.next() {
      // A spreadsheet saves an empty row as a line of commas.
      if reader.row.all(cell => unicode.trim(cell).is_empty()) { continue }
      handle(Row {
        line: reader.line,
        columns,
        cells: positions.map(at => copy unicode.trim(reader.row[at])),
      })
    }
  } catch csv.ParseError(e) {
    fail BadFile { message: "line {e.line}: {e.kind.message()}" }
  }
}

fn Row.error(self, message: Str) -> BadFile { BadFile { message: "line {@line}: {message}" } }

fn Row.cell(self, column: Str) -> Str {
  @cells[@columns.find(column) else panic("each_row was asked for this column")]
}

// Returns none for *.
fn Row.name_or_any(self, column: Str) -> Text? {
  name = @cell(column)
  if name.is_empty() { fail @error("{column} is blank") }
  if name == "*" { none } else { name }
}

fn Row.name(self, column: Str) -> Text {
  @name_or_any(column) else fail @error("{column} can't be *, which is only for mold changes")
}

fn Row.minutes(self, column: Str) -> Minutes {
  parse_minutes(@cell(column))
    else fail @error("{column} must be a whole number from 0 to {max_minutes.with_commas()}")
}
