#!/bin/sh
# Runs README.md's script for moving an old index to the new rules.
set -eu

expect_equal() {
  [ "$1" = "$2" ] || { echo "expected '$2', but got '$1'"; exit 1; }
}

document() { printf '{"id": "%s", "text": "%s"}\n' "$1" "$2"; }
count() { ./patents ix search --count "$1" | tr '\t' ' '; }

sed -n '/^```sh$/,/^```$/p' "$(dirname "$0")/../README.md" | grep -v '^```' > move.sh
ln -s "$PROGRAM" patents

# This is what `create` wrote before there was a format 2.
mkdir ix
printf 'patents index 1\n\270~\370+\204\226a\356\201_\351Q\377``\001\340' > ix/manifest

{
  document KR1 'first 5㎜ thick'
  document KR2 'gone 5㎜ thick'
  document '-KR 3, \"a\\b\" 特 ' 'gone 5㎜ thick'
} > monday
document KR1 'second 5㎜ thick' > tuesday
document KR4 'gone 5㎜ thick' > wednesday
for batch in monday tuesday wednesday; do ./patents ix add $batch; done
./patents ix withdraw -- KR2 '-KR 3, "a\b" 特 ' KR4
./patents ix merge --all
expect_equal "$(count 'second 5 thick')" 'KR1 1'
cp ix/manifest before

# Without this batch, the new index wouldn't know that KR4 was withdrawn.
if sh move.sh monday tuesday; then echo 'it moved without a withdrawal'; exit 1; fi
cmp before ix/manifest
rm -r move

sh move.sh monday tuesday wednesday
expect_equal "$(head -n 1 ix/manifest)" 'patents index 2'
expect_equal "$(./patents ix search '5mm thick')" "$(printf 'KR1\t7\tsecond «5㎜ thick»')"
for batch in monday wednesday; do ./patents ix add $batch; done
expect_equal "$(count '5mm thick')" 'KR1 1'
