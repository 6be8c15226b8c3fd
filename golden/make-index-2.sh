#!/bin/sh
# Made index-2/ in this folder, with the build of commit 501961a as $PROGRAM.
set -eu

run() { "$PROGRAM" index-2 "$@"; }
document() { printf '{"id": "%s", "text": "%s"}\n' "$1" "$2"; }

run create
{
  document KR1 'Sample №5 is 5㎜ thick and 1½ inch wide.'
  document KR2 'A withdrawn plate, 5㎜ thick.'
} | run add -
document JP1 '⾦属の板, Teflon™ at 80℃' | run add -
run withdraw KR2
until run merge --all --steps 1 --step-bytes 1 | grep -q 'paused .* "5mm"$'; do :; done
