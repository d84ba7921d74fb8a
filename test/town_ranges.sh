#!/bin/sh
# Checks a town with a range of its own postal codes, where the sample has a town's rows in just one
# or two of 400 joint buckets.
set -eu
. "$(dirname "$0")/helpers.sh"

on_db create people town:text code:int
{
  echo town,code
  seq 200000 | awk '{ c = $1 % 20000; print "town" int(c / 20) * 337 % 1000 "," c }'
} | on_db insert people
on_db refresh

# The eighth town is town359, with codes from 140 to 159.
for place in $(seq 7 16 999); do
  town=town$((place * 337 % 1000))
  explain people "town = '$town' and code between $((20 * place + 1)) and $((20 * place + 18))"
  expect_actual 180
  expect_estimate_between 90 360
done
