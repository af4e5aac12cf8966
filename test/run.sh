#!/bin/sh
# Tests the output and exit codes of the built program, $PROGRAM.
set -e
folder=$(mktemp -d)
trap 'rm -rf "$folder"' EXIT
cd "$folder"

# Runs a command, saves what it prints in the files out and err, and checks its exit code.
expect_exit() {
  expected_code=$1
  shift
  code=0
  "$@" > out 2> err || code=$?
  if [ "$code" != "$expected_code" ]; then
    echo "$*: expected exit code $expected_code, but got $code: $(cat err)"
    exit 1
  fi
}

expect_text() {
  grep -qF -- "$2" "$1" || { echo "expected '$2' in $1, but got: $(cat "$1")"; exit 1; }
}

run_jobs() {
  printf 'id,mold,resin,run_minutes,due\n%s\n' "$1" > jobs.csv
  "$PROGRAM" --jobs jobs.csv --machine machine.csv --molds molds.csv --purges purges.csv
}

printf 'start,mold,resin\n2027-01-11 06:00,cup,black\n' > machine.csv
printf 'from,to,minutes\n*,*,45\n' > molds.csv
printf 'from,to,via,load_minutes\nblack,clear,scrub:40,15\n' > purges.csv

expect_exit 0 run_jobs 'a,lid,clear,60,2027-01-11'
expect_text out '2027-01-11 06:45  2027-01-11 07:25       40  purge        with scrub'

expect_exit 1 run_jobs 'a,lid,clear,60,2027-01-11 08:00'
expect_text out 'a, by 40 minutes'

expect_exit 2 run_jobs 'a,lid,clear,soon,2027-01-11'
expect_text err 'jobs.csv: line 2: run_minutes must be'

expect_exit 3 run_jobs 'a,lid,red,60,2027-01-11'
expect_text err 'no order is allowed'

run_to_full_disk() { run_jobs 'a,lid,clear,60,2027-01-11' > /dev/full; }
if [ -e /dev/full ]; then
  expect_exit 4 run_to_full_disk
  expect_text err 'the output is incomplete'
fi

expect_exit 0 "$PROGRAM" --help
expect_text out usage
