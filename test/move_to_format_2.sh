#!/bin/sh
# Runs README.md's script for moving an old index to the new rules.
set -eu
. "$(dirname "$0")/helpers.sh"

document() { printf '{"id": "%s", "text": "%s"}\n' "$1" "$2"; }
dated() { printf '{"id": "%s", "date": "%s"}\n' "$1" "$2"; }
stated() { printf '{"id": "%s", "status": "%s"}\n' "$1" "$2"; }

sed -n '/^### Moving/,/^```$/p' "$(dirname "$0")/../README.md" | sed '1,/^```sh$/d; $d' > move.sh
ln -s "$PROGRAM" patents

# This is what `create` wrote before there was a format 2.
make_old_index() {
  mkdir ix
  printf 'patents index 1\n\270~\370+\204\226a\356\201_\351Q\377``\001\340' > ix/manifest
}

make_old_index

{
  document KR1 'first 5㎜ thick'
  document KR2 'gone 5㎜ thick'
  document '-KR 3, \"a\\b\" 特 ' 'gone 5㎜ thick'
} > monday
{ dated KR1 2001-01-01; dated KR2 2002-02-02; document KR5 'plain'; } >> monday
document KR1 'second 5㎜ thick' > tuesday
document KR4 'gone 5㎜ thick' > wednesday
for batch in monday tuesday wednesday; do ./patents ix add $batch; done
./patents ix withdraw -- KR2 '-KR 3, "a\b" 特 ' KR4
{ dated KR1 1999-09-09; dated KR4 2004-04-04; } > thursday
./patents ix add thursday
./patents ix merge --all
expect_equal "$(head -n 1 ix/manifest)" 'patents index 3'
expect_equal "$(count 'second 5 thick')" 'KR1 1'
cp ix/manifest before

# Without this batch, the new index wouldn't know that KR4 was withdrawn.
if sh move.sh monday tuesday; then echo 'it moved without a withdrawal'; exit 1; fi
cmp before ix/manifest
[ ! -e move ]

check_moved() {
  expect_equal "$(head -n 1 ix/manifest)" 'patents index 4'
  expect_equal "$(./patents ix search '5mm thick')" "$(printf 'KR1\t7\tsecond «5㎜ thick»')"
  expect_equal "$(./patents ix show KR1 --date) $(./patents ix show KR5 --date)" '1999-09-09 undated'
  for batch in monday wednesday; do ./patents ix add $batch; done
  expect_equal "$(count '5mm thick')" 'KR1 1'
}

# Puts the old index back.
undo_move() { rm -r ix; mv move/old ix; rm -r move; }

sh move.sh monday tuesday wednesday thursday
check_moved
undo_move

# The other way, for when the batches are gone.
for id in KR1 KR2 KR4 KR5; do
  date=$(./patents ix show $id --date) || date=undated
  [ "$date" = undated ] && date= || date=", \"date\": \"$date\""
  printf '{"id": "%s", "text": "%s"%s}\n' $id "$(./patents ix show $id)" "$date"
done > remade
document '-KR 3, \"a\\b\" 特 ' '' >> remade
sh move.sh remade
check_moved
undo_move

# An index with no dates moves to format 2.
rm -r ix
make_old_index
./patents ix add tuesday
sh move.sh tuesday
expect_equal "$(head -n 1 ix/manifest)" 'patents index 2'
expect_equal "$(count '5mm thick')" 'KR1 1'

# Withdrawals by status come with the batches. KR4's was by hand, and has to outlast an "active".
rm -r ix move
make_old_index
{
  document KR6 'gone 5㎜ thick'
  echo '{"id": "KR7", "text": "gone 5㎜ thick", "status": "withdrawn"}'
} > friday
{ stated KR1 withdrawn; stated KR1 active; stated KR4 active; stated KR6 withdrawn; } > saturday
for batch in tuesday wednesday friday; do ./patents ix add $batch; done
./patents ix withdraw KR4
./patents ix add saturday
sh move.sh tuesday wednesday friday saturday
expect_equal "$(./patents ix status | head -n 1)" '1 document, 3 withdrawn'
expect_equal "$(count '5mm thick')" 'KR1 1'

# An index that's only rebuilt lacks just the withdrawal that was made by hand.
rm -r ix
./patents ix create
for batch in tuesday wednesday friday saturday; do ./patents ix add $batch; done
expect_equal "$(count '5mm thick' | tr '\n' ' ')" 'KR1 1 KR4 1 '

# However ix leads to the index, a refused move changes nothing, and one that goes ahead moves the
# real index.
document US1 'first text' > first
{ document US1 'second text'; document US2 'other text'; } > second
echo wrong > wrong
everything() { find . -printf '%p %i %l\n' -type f -exec cksum {} + | sort; }
for target in "$PWD/site/other disk/real" 'other disk/real' 'other disk/link/' ''; do
  mkdir -p 'site/other disk'
  cd site
  ln -s "$PROGRAM" patents
  make_old_index
  if [ -n "$target" ]; then
    mv ix 'other disk/real'
    ln -s real 'other disk/link'
    ln -s "$target" ix
  fi

  for batch in first second; do ./patents ix add ../$batch; done
  before=$(everything)
  for batches in ../first '../first ../wrong' '../first ../missing' ''; do
    if sh ../move.sh $batches; then echo "it moved with '$batches'"; exit 1; fi
    expect_equal "$(./patents ix show US1)" 'second text'
    expect_equal "$(everything)" "$before"
  done

  sh ../move.sh ../first ../second
  expect_equal "$(readlink ix) $(head -n 1 ix/manifest)" "$target patents index 2"
  expect_equal "$(./patents ix show US1)" 'second text'
  cd ..
  rm -r site
done
