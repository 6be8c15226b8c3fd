#!/bin/sh
# Made index-1/ in this folder, with the build of commit 7f3bfdd as $PROGRAM.
set -eu

run() { "$PROGRAM" index-1 "$@"; }
document() { printf '{"id": "%s", "text": "%s"}\n' "$1" "$2"; }
repeat() { yes "$1" | head -n "$2" | tr -d '\n'; }

run create

# "x" has several chunks of postings, and some documents and positions take two bytes.
for n in $(seq 100 239); do
  document "N$n" "$(repeat 'x ' 30)part $n"
done | run add -
{
  document US1 'A finned heat sink.'
  document US2 'A red gear.'
  document US3 'A withdrawn gear.'
  document long "start $(repeat 'x ' 200)start again"
  document gene "The gene $(repeat acgt 50) codes."
  document limits "$(repeat k 128) $(repeat k 129) x$(repeat é 100)"
  document forms 'Straße ﬁlter H₂O ＬＥＤ semi\u00adconductor cafe\u0301 ΟΔΟΣ'
  document 特許1 '半導体のﾃﾞｰﾀ สิทธิบัตร'
} | run add -
{
  document US2 'A green gear.'
  document US2 'A blue gear.'
  document US4 'A late gear.'
  document US5 'A worn gear.'
} | run add -
run withdraw US3 N101

# A merge is left among its words, and two of the texts that it has copied then die.
until run merge --all --steps 1 --step-bytes 1 | grep -q 'paused .* "gear"$'; do :; done
run withdraw US4
document US5 'A new gear.' | run add -
