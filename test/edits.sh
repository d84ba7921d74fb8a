#!/bin/sh
# Checks that estimates follow the edits to a large table, and that a one-row edit doesn't pay for
# all the edits that are kept.
set -eu

run() { "$PROGRAM" db "$@"; }

orders() { echo id,day; seq "$1" "$2" | awk '{ print $1 "," int($1 / 500) }'; }

# Checks a condition's true count, and that its estimate is within 2,000 of that.
expect_close() {
  run explain orders "$1" > explanation
  sed -n 4p explanation | tr -d , > top
  read -r estimate actual _ < top
  [ "$actual" = "$2" ] && [ "$estimate" -ge $(($2 - 2000)) ] && [ "$estimate" -le $(($2 + 2000)) ] \
    && grep -q 'going by 3,000 of 45,000 edits' explanation || { cat explanation; exit 1; }
}

run create orders id:int day:int
orders 0 499999 | run insert orders
run refresh
orders 500000 529999 | run insert orders
run delete orders --where 'day < 30'
[ "$(run refresh)" = 'no table is due' ]
expect_close 'day >= 1000' 30000
expect_close 'day < 30' 0

# These kept edits take up 12 MB. One more rewrites at most a page of rows and a page of the log.
run create notes id:int note:text
run analyze notes
{ echo id,note; seq 3000 | awk '{ printf "%d,%04000d\n", $1, $1 }'; } | run insert notes
file=db/table-2.blocks
for id in $(seq 20); do
  before=$(wc -c < $file)
  run update notes --set 'note = null' --where "id = $id"
  [ $(($(wc -c < $file) - before)) -lt 150000 ]
done

[ "$(wc -c < db/catalog)" -lt 20000 ]
[ "$(run edits notes | grep -c '^inserted\|^before')" = 3000 ]
