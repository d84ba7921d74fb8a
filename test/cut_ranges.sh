#!/bin/sh
# Checks that a narrow range gets one value's rows, however many values are taken out of it.
set -eu
. "$(dirname "$0")/helpers.sh"

on_db create prices pence:int
{ echo pence; seq 100000 | awk '{ print $1 % 1000 * 100 }'; } | on_db insert prices
on_db analyze prices
for cut in '' 'and pence != 5000' 'and pence not in (4975, 5000, 5025)'; do
  explain prices "pence between 4950 and 5050 $cut"
  expect_estimate_between 97 97
done
