#!/bin/sh
# Runs the built program on more segments than it may open at once, and while its locks are held.
set -eu
. "$(dirname "$0")/helpers.sh"

with_few_files() { (ulimit -n 40; "$PROGRAM" ix "$@"); }

"$PROGRAM" ix create
for day in $(seq 60); do
  printf '{"id": "US%s", "text": "gear %s"}\n{"id": "daily", "text": "gear of day %s"}\n' \
    "$day" "$day" "$day" | with_few_files add - > /dev/null
done
with_few_files withdraw US7
"$PROGRAM" ix search gear > before
expect_equal "$(wc -l < before)" 60
expect_equal "$("$PROGRAM" ix search 'of day' | cut -f 3)" 'gear «of day» 60'

# A search that can't open every segment fails, and doesn't answer from the others.
code=0
with_few_files search gear > out 2> err || code=$?
expect_equal "$code $(cat out)" '2 '

with_few_files check

# Readers don't wait for any of the three locks.
while_locked() { flock ix flock ix/incoming flock ix/segments timeout 60 "$PROGRAM" ix "$@"; }
while_locked search gear > out
cmp before out
expect_equal "$(while_locked show US8)" 'gear 8'
while_locked status > /dev/null
while_locked check

# This takes several merges, since each has at most 16 inputs.
with_few_files merge --all > /dev/null
expect_equal "$(ls ix/segments | wc -l)" 1
with_few_files search gear > out
cmp before out
