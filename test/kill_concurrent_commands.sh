#!/bin/sh
# Runs inserts and a refresh side by side, and kills them at different moments. Each time, the table
# has to hold whole batches, and its edit count has to be the rows added since its last sample. It
# has to have kept the right number of those.
set -eu
. "$(dirname "$0")/helpers.sh"

batch=20000
{ echo id,town; seq $batch | awk '{ print $1 ",town" $1 % 50 }'; } > batch.csv
quietly db create people id:int town:text
on_db insert people batch.csv > reported
quietly db analyze people

fail() { echo "after a kill at $delay s: $1"; exit 1; }

for delay in $(seq 0 0.002 0.06); do
  # These aren't run by a helper, or the kill would only reach the shell that runs that.
  "$PROGRAM" db insert people batch.csv >> reported &
  first=$!
  "$PROGRAM" db refresh --threshold 0 > /dev/null &
  second=$!
  "$PROGRAM" db insert people batch.csv >> reported &
  third=$!
  sleep "$delay"
  kill -KILL $first $second $third 2> /dev/null || true
  for process in $first $second $third; do
    code=0
    wait $process 2> /dev/null || code=$?
    [ $code = 0 ] || [ $code = 137 ] || fail "a command exited with $code"
  done

  on_db status | tail -n 1 | tr -d , > status
  read -r _ _ rows when_sampled edits _ < status
  [ $((rows % batch)) = 0 ] || fail "part of a batch was kept"
  [ $((rows / batch)) -ge "$(wc -l < reported)" ] || fail "a reported insert was lost"
  [ "$edits" = $((rows - when_sampled)) ] || fail "the edit count is wrong: $(cat status)"
  kept=$(on_db edits people | tail -n +2 | wc -l)
  [ "$kept" = $((edits < 3000 ? edits : 3000)) ] || fail "it kept $kept of $edits edits"

  explain people 'id is not null'
  tr -d , < explanation | grep -q "of $when_sampled rows" \
    || fail "the statistics aren't the last sample's"
  [ "$estimate $actual" = "$rows $rows" ] || fail "the rows can't all be read"
done
