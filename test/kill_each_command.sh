#!/bin/sh
# Kills each command that writes, later and later, until it gets to finish. Each time, the database
# has to be just as it was before the command, or as it is after an undisturbed run.
set -eu
. "$(dirname "$0")/helpers.sh"

# All that a user can see of a database: its tables, edit counts, rows, kept edits and statistics.
state() {
  "$PROGRAM" "$1" status
  for table in $("$PROGRAM" "$1" tables | cut -d ' ' -f 1); do
    "$PROGRAM" "$1" select "$table" | cksum
    "$PROGRAM" "$1" edits "$table" | cksum
    "$PROGRAM" "$1" stats "$table"
    "$PROGRAM" "$1" stats "$table" id
  done
}

fail() { echo "$title, with a kill at $micros microseconds: $1"; exit 1; }

start_again() { rm -rf db; cp -R start db; }

# Kills the command after $micros, and leaves its exit code in $code.
kill_once() {
  start_again
  code=0
  timeout --foreground --preserve-status -s KILL "${micros}e-6" "$PROGRAM" db "$@" > /dev/null \
    || code=$?
  [ $code = 0 ] || [ $code = 137 ] || fail "it exited with $code"

  state db > now
  if [ $code != 0 ] && cmp -s now before; then
    # What the killed run left mustn't spoil the next one.
    quietly db "$@"
    state db > now
  fi

  diff after now || fail "the database is neither the old one nor the new"
}

# Takes the file that people should end up in, if any, and then the command.
kill_until_done() {
  final_file=$1
  shift
  title=$*
  micros=0
  start_again
  quietly db "$@"
  state db > after
  ! cmp -s before after || fail "it changes nothing"
  [ "$(ls db | grep table- | head -n 1)" = "$final_file" ] || fail "it leaves $(ls db)"

  code=137
  while [ $code != 0 ]; do
    micros=$((micros * 3 / 2 + 500))
    [ $micros -lt 60000000 ] || fail "it never finishes"
    kill_once "$@"
  done

  # The commit comes last, so look more closely at the end.
  enough=$micros
  for percent in $(seq 60 5 95); do
    micros=$((enough * percent / 100))
    kill_once "$@"
  done
}

{ echo id,town; seq 100000 | awk '{ print $1 ",town" $1 % 50 }'; } > people.csv
quietly start create people id:int town:text
quietly start insert people people.csv
quietly start analyze people --rows 5000
quietly start update people --set "town = 'Leeds'" --where 'id <= 20000'
state start > before

kill_until_done table-1.blocks insert people people.csv
kill_until_done table-1.blocks update people --set 'town = null' --where 'id > 70000'
kill_until_done table-1.blocks delete people --where 'id between 40000 and 50000'
kill_until_done table-1.blocks analyze people --rows 20000 --buckets 7
kill_until_done table-1.blocks refresh
kill_until_done table-1.blocks create pets id:int
kill_until_done table-1.blocks add-column people age:int
kill_until_done '' drop people

# These two move the table to a new file.
kill_until_done table-2.blocks update people --set 'town = null'
kill_until_done table-2.blocks delete people --where 'id > 40000'
