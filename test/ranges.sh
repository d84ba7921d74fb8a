#!/bin/sh
# Checks a town with a range of its own postal codes, where the sample has a town's rows in just one
# or two of 400 joint buckets.
set -eu

run() { "$PROGRAM" db "$@"; }

run create people town:text code:int
{
  echo town,code
  seq 200000 | awk '{ c = $1 % 20000; print "town" int(c / 20) * 337 % 1000 "," c }'
} | run insert people
run refresh

# The eighth town is town359, with codes from 140 to 159.
for place in $(seq 7 16 999); do
  town=town$((place * 337 % 1000))
  run explain people "town = '$town' and code between $((20 * place + 1)) and $((20 * place + 18))" \
    > explanation
  sed -n 4p explanation > top
  read -r estimate actual _ < top
  [ "$actual" = 180 ] && [ "$estimate" -ge 90 ] && [ "$estimate" -le 360 ] \
    || { cat explanation; exit 1; }
done

# A narrow range gets one value's rows, however many values are taken out of it.
run create prices pence:int
{ echo pence; seq 100000 | awk '{ print $1 % 1000 * 100 }'; } | run insert prices
run analyze prices
for cut in '' 'and pence != 5000' 'and pence not in (4975, 5000, 5025)'; do
  run explain prices "pence between 4950 and 5050 $cut" > explanation
  sed -n 4p explanation | grep -q '^ *97 ' || { cat explanation; exit 1; }
done
