#!/bin/sh
# Takes a million rows through each command, and checks the estimates from a 3% sample of them.
set -eu
. "$(dirname "$0")/helpers.sh"

awk 'BEGIN {
  print "id,code,town,ordered,shipped"
  for (id = 0; id < 1000000; id++) {
    code = id * 7919 % 5003
    day = id * 31 % 2003
    print id "," code ",town" int(code / 10) "," day "," (id % 10 ? day + id % 29 : "")
  }
}' > orders.csv

expect_output() {
  expected=$1
  shift
  printed=$(on_db "$@")
  [ "$printed" = "$expected" ] || { echo "$*: expected '$expected', but got '$printed'"; exit 1; }
}

# Checks that a condition's estimate is within this percentage of its true count.
expect_within_percent() {
  explain orders "$2"
  margin=$(($1 * actual / 100))
  expect_estimate_between $((actual - margin)) $((actual + margin))
}

expect_output 'created orders' create orders id:int code:int town:text ordered:int shipped:int
expect_output 'inserted 1,000,000 rows' insert orders orders.csv
on_db select orders | cmp - orders.csv
expect_output 'orders: sampled 30,000 of 1,000,000 rows' refresh
on_db stats orders | grep -q 'code predicts town'

expect_within_percent 0 'id = 123456'
expect_within_percent 5 'id between 200000 and 500000'
expect_within_percent 5 'shipped is null'
expect_within_percent 50 "town = 'town55' and code = 555"
expect_within_percent 20 'ordered between 500 and 599 and shipped between 500 and 620'
expect_within_percent 10 'ordered < 200 or shipped < 200'

expect_output 'updated 90,000 rows' update orders --set 'shipped = null' --where 'id < 100000'
expect_output 'no table is due' refresh
expect_output 'deleted 700,000 rows' delete orders --where 'id >= 300000'
on_db status | grep -q 'due .* 790,000  *79.0%'
expect_output 'orders: sampled 30,000 of 300,000 rows' refresh
expect_within_percent 5 'shipped is null'
expect_output 'orders: sampled 100,000 of 300,000 rows' analyze orders --rows 100000

# The deleted rows' space has been given back.
[ "$(cat db/* | wc -c)" -lt 15000000 ]

# Adding a column leaves the table's file alone, so it takes no longer for all these rows.
on_db select orders | sed '1s/$/,pence/; 2,$s/$/,/' > widened.csv
cksum db/table-* > blocks
expect_output 'added pence to orders' add-column orders pence:int
cksum db/table-* | cmp - blocks
on_db select orders | cmp - widened.csv
expect_within_percent 0 'pence is null'
expect_output 'updated 100,000 rows' update orders --set 'pence = 5' --where 'id < 100000'
expect_within_percent 0 'pence = 5'
expect_output 'orders: sampled 100,000 of 300,000 rows' refresh
expect_within_percent 5 'pence = 5'
