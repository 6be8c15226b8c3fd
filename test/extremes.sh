#!/bin/sh
# Runs the built program on a great many documents, dates and statuses, a very long document, a
# very long word and a very long run of symbols.
set -eu
. "$(dirname "$0")/helpers.sh"

repeat() { yes "$1" | head -n "$2" | tr -d '\n'; }

check_searches() {
  expect_equal "$("$PROGRAM" ix search gear -c --prior-to T1100 | wc -l)" 49999
  expect_equal "$("$PROGRAM" ix search gear -c --since 1999-01-01 -n 1 | tr '\t' ' ')" 'T100999 1999-01-01 1'
  expect_equal "$(count 'gear number' | wc -l)" 499999
  expect_equal "$(count 'number 77')" 'T77 1'
  expect_equal "$(count 'of the heat')" 'long 1999999'
  expect_equal "$("$PROGRAM" ix search 'of end' | cut -f 2)" 33999997
  expect_equal "$(count "dna $(repeat ACGT 20000)")" 'gene 1'
  expect_equal "$(count '5mm 1/2 金')" 'symbols 500000'
  expect_equal "$("$PROGRAM" ix search '2 金 last' --context 0 | cut -f 2-)" "$(printf '4499995\t…«½⾦ last»')"
}

"$PROGRAM" ix create
seq 500000 | sed 's/.*/{"id": "T&", "text": "gear number &"}/' | "$PROGRAM" ix add -
{
  printf '{"id": "long", "text": "'; repeat 'the heat sink of ' 2000000; echo 'end"}'
  printf '{"id": "gene", "text": "dna '; repeat acgt 20000; printf ' '; repeat a 9000000; echo '"}'
  printf '{"id": "symbols", "text": "'; repeat '5㎜½⾦' 500000; echo ' last"}'
} | "$PROGRAM" ix add -
seq 500000 | awk '{ printf "{\"id\": \"T%d\", \"date\": \"%d-01-01\"}\n", $1, 1000 + $1 % 1000 }' > dates
expect_equal "$("$PROGRAM" ix add dates)" '0 new, 500000 amended'
"$PROGRAM" ix withdraw T5
check_searches

expect_equal "$("$PROGRAM" ix merge --all)" 'merged 1, 2 into 3'
"$PROGRAM" ix check
check_searches

seq 500000 | awk '{ printf "{\"id\": \"T%d\", \"status\": \"%s\"}\n", $1, $1 % 2 ? "withdrawn" : "active" }' > statuses
expect_equal "$("$PROGRAM" ix add statuses)" '0 new, 250000 amended, 249999 withdrawn'
expect_equal "$(count 'gear number' | wc -l)" 250000
