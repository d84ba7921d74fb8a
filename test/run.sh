#!/bin/sh
# Tests the output and exit codes of the built program, $PROGRAM. It runs in an empty folder.
set -eu

# Runs a command on the database, saves what it prints in out and err, and checks its exit code.
expect_exit() {
  expected_code=$1
  shift
  code=0
  "$PROGRAM" db "$@" > out 2> err || code=$?
  if [ "$code" != "$expected_code" ]; then
    echo "$*: expected exit code $expected_code, but got $code: $(cat err)"
    exit 1
  fi
}

expect_text() {
  grep -qF -- "$2" "$1" || { echo "expected '$2' in $1, but got: $(cat "$1")"; exit 1; }
}

expect_exit 0 create people id:int town:text
expect_exit 1 create people id:int
expect_exit 2 create
printf 'id,town\n1,Leeds\n2,\n' > people.csv
expect_exit 0 insert people people.csv
expect_exit 3 insert people missing.csv
expect_exit 0 select people
diff people.csv out
expect_exit 0 tables
expect_text out 'people id:int town:text'
