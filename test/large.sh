#!/bin/sh
# Takes a million rows through each command, and checks the estimates from a 3% sample of them.
set -eu

awk 'BEGIN {
  print "id,code,town,ordered,shipped"
  for (id = 0; id < 1000000; id++) {
    code = id * 7919 % 5003
    day = id * 31 % 2003
    print id "," code ",town" int(code / 10) "," day "," (id % 10 ? day + id % 29 : "")
  }
}' > orders.csv

run() { "$PROGRAM" db "$@"; }

expect_output() {
  expected=$1
  shift
  actual=$(run "$@")
  [ "$actual" = "$expected" ] || { echo "$*: expected '$expected', but got '$actual'"; exit 1; }
}

# Checks that a condition's estimate is within this percentage of its true count.
expect_close() {
  run explain orders "$2" > explanation
  sed -n 4p explanation | tr -d , > top
  read -r estimate actual _ < top
  error=$((estimate > actual ? estimate - actual : actual - estimate))
  [ $((100 * error)) -le $(($1 * actual)) ] || { cat explanation; exit 1; }
}

expect_output 'created orders' create orders id:int code:int town:text ordered:int shipped:int
expect_output 'inserted 1,000,000 rows' insert orders orders.csv
run select orders | cmp - orders.csv
expect_output 'orders: sampled 30,000 of 1,000,000 rows' refresh
run stats orders | grep -q 'code predicts town'

expect_close 0 'id = 123456'
expect_close 5 'id between 200000 and 500000'
expect_close 5 'shipped is null'
expect_close 50 "town = 'town55' and code = 555"
expect_close 20 'ordered between 500 and 599 and shipped between 500 and 620'
expect_close 10 'ordered < 200 or shipped < 200'

expect_output 'updated 90,000 rows' update orders --set 'shipped = null' --where 'id < 100000'
expect_output 'no table is due' refresh
expect_output 'deleted 700,000 rows' delete orders --where 'id >= 300000'
run status | grep -q 'due .* 790,000  *79.0%'
expect_output 'orders: sampled 30,000 of 300,000 rows' refresh
expect_close 5 'shipped is null'
expect_output 'orders: sampled 100,000 of 300,000 rows' analyze orders --rows 100000

# The deleted rows' space has been given back.
[ "$(cat db/* | wc -c)" -lt 15000000 ]

# Adding a column leaves the table's file alone, so it takes no longer for all these rows.
run select orders | sed '1s/$/,pence/; 2,$s/$/,/' > widened.csv
cksum db/table-* > blocks
expect_output 'added pence to orders' add-column orders pence:int
cksum db/table-* | cmp - blocks
run select orders | cmp - widened.csv
expect_close 0 'pence is null'
expect_output 'updated 100,000 rows' update orders --set 'pence = 5' --where 'id < 100000'
expect_close 0 'pence = 5'
expect_output 'orders: sampled 100,000 of 300,000 rows' refresh
expect_close 5 'pence = 5'
