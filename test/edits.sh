#!/bin/sh
# Checks that estimates follow the edits to a large table, and that a one-row edit doesn't pay for
# all the edits that are kept.
set -eu
. "$(dirname "$0")/helpers.sh"

orders() { echo id,day; seq "$1" "$2" | awk '{ print $1 "," int($1 / 500) }'; }

# Checks a condition's true count, and that its estimate is within 2,000 of that.
expect_edits_followed() {
  explain orders "$1"
  expect_actual "$2"
  expect_estimate_between $(($2 - 2000)) $(($2 + 2000))
  expect_explanation_has 'going by 3,000 of 45,000 edits'
}

on_db create orders id:int day:int
orders 0 499999 | on_db insert orders
on_db refresh
orders 500000 529999 | on_db insert orders
on_db delete orders --where 'day < 30'
[ "$(on_db refresh)" = 'no table is due' ]
expect_edits_followed 'day >= 1000' 30000
expect_edits_followed 'day < 30' 0

# These kept edits take up 12 MB. One more rewrites at most a page of rows and a page of the log.
on_db create notes id:int note:text
on_db analyze notes
{ echo id,note; seq 3000 | awk '{ printf "%d,%04000d\n", $1, $1 }'; } | on_db insert notes
file=db/table-2.blocks
for id in $(seq 20); do
  before=$(wc -c < $file)
  on_db update notes --set 'note = null' --where "id = $id"
  [ $(($(wc -c < $file) - before)) -lt 150000 ]
done

[ "$(wc -c < db/catalog)" -lt 20000 ]
[ "$(on_db edits notes | grep -c '^inserted\|^before')" = 3000 ]
