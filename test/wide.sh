#!/bin/sh
# With no pairs, a sample's time should follow its number of cells, however they're laid out. So a
# table of 2,000 columns is timed against one of 20 that has as many cells.
set -eu

# Prints CSV with this many columns and rows.
numbers() {
  awk -v columns="$1" -v rows="$2" 'BEGIN {
    for (row = 0; row <= rows; row++) {
      for (column = 1; column <= columns; column++) {
        printf "%s%s", row ? int(rand() * 100) : "c" column, column < columns ? "," : "\n"
      }
    }
  }'
}

# Prints the fewest milliseconds that a command took in three tries, each after an edit.
best_time() {
  database=$1
  shift
  for _ in 1 2 3; do
    printf 'c1\n1\n' | "$PROGRAM" "$database" insert numbers > /dev/null
    start=$(date +%s%N)
    "$PROGRAM" "$database" "$@" | grep -q '^numbers: sampled'
    echo $((($(date +%s%N) - start) / 1000000))
  done > times
  sort -n times | head -n 1
}

numbers 20 30000 > narrow.csv
numbers 2000 300 > wide.csv
for database in narrow wide; do
  "$PROGRAM" $database create numbers $(head -n 1 $database.csv | sed 's/,/:int /g; s/$/:int/')
  "$PROGRAM" $database insert numbers $database.csv
done

# The refresh has to go by the setting that the table has kept.
for command in 'analyze numbers --pairs 0' 'refresh --threshold 0'; do
  narrow=$(best_time narrow $command)
  wide=$(best_time wide $command)
  echo "$command: $narrow ms for 20 columns, and $wide ms for 2,000"
  [ "$wide" -le $((5 * narrow + 500)) ]
done
