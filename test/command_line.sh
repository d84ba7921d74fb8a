#!/bin/sh
# Tests the output and exit codes of the built program, and arguments that aren't UTF-8.
set -eu
. "$(dirname "$0")/helpers.sh"

# Runs a command on the database, saves what it prints in out and err, and checks its exit code.
expect_exit() {
  expected_code=$1
  shift
  code=0
  on_db "$@" > out 2> err || code=$?
  if [ "$code" != "$expected_code" ]; then
    echo "$*: expected exit code $expected_code, but got $code: $(cat err)"
    exit 1
  fi
}

expect_text() {
  grep -qF -- "$2" "$1" || { echo "expected '$2' in $1, but got: $(cat "$1")"; exit 1; }
}

expect_exit 0 create people id:int town:text
expect_exit 1 create people id:int
expect_exit 2 create
printf 'id,town\n1,Leeds\n2,\n' > people.csv
expect_exit 0 insert people people.csv
expect_exit 3 insert people missing.csv
expect_exit 0 select people
diff people.csv out
expect_exit 0 tables
expect_text out 'people id:int town:text'

# A text that isn't UTF-8, as from a script that was saved in Latin-1, is refused as it is in CSV.
latin1=$(printf 'Z\374rich')
expect_exit 1 update people --set "town = '$latin1'"
expect_text err "isn't valid UTF-8"
expect_exit 1 delete people --where "town != '$latin1'"
expect_exit 1 explain people "town in ('Leeds', '$latin1')"
expect_exit 0 select people
diff people.csv out

# Any other is stored as it was typed, even U+10FEFC, which the runtime uses to escape that byte.
for town in Zürich "$(printf 'Z\364\217\273\274rich')"; do
  expect_exit 0 update people --set "town = '$town'"
  expect_exit 0 select people --where "town = '$town'"
  expect_text out "1,$town"
done
