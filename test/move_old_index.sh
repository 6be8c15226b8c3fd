#!/bin/sh
# Runs README.md's script for moving an old index to the new rules: from format 1 to 2, or 3 to 4.
set -eu
. "$(dirname "$0")/helpers.sh"

script=$PWD/move.sh
sed -n '/^### Moving/,/^```$/p' "$(dirname "$0")/../README.md" | sed '1,/^```sh$/d; $d' > "$script"

move() { sh "$script" "$@"; }

expect_refusal() {
  if move "$@"; then echo "it moved with '$*'"; exit 1; fi
}

document() { printf '{"id": "%s", "text": "%s"}\n' "$1" "$2"; }
dated() { printf '{"id": "%s", "date": "%s"}\n' "$1" "$2"; }
stated() { printf '{"id": "%s", "status": "%s"}\n' "$1" "$2"; }
add() { for batch in "$@"; do ./patents ix add "$batch"; done; }

# Runs a scenario in a new folder, which has the program and an empty index of format 1.
scenario() (
  echo "scenario: $*"
  cd "$(mktemp -d "$PWD/scenario-XXXXXX")"
  ln -s "$PROGRAM" patents
  mkdir ix

  # This is what `create` wrote before there was a format 2.
  printf 'patents index 1\n\270~\370+\204\226a\356\201_\351Q\377``\001\340' > ix/manifest
  "$@"
)

# Gives the index amendments, dates and withdrawals, from the batches monday to thursday.
file_four_days() {
  {
    document KR1 'first 5㎜ thick'
    document KR2 'gone 5㎜ thick'
    document '-KR 3, \"a\\b\" 特 ' 'gone 5㎜ thick'
    dated KR1 2001-01-01
    dated KR2 2002-02-02
    document KR5 'plain'
  } > monday
  document KR1 'second 5㎜ thick' > tuesday
  document KR4 'gone 5㎜ thick' > wednesday
  { dated KR1 1999-09-09; dated KR4 2004-04-04; } > thursday

  add monday tuesday wednesday
  ./patents ix withdraw -- KR2 '-KR 3, "a\b" 特 ' KR4
  add thursday
  ./patents ix merge --all
  expect_equal "$(head -n 1 ix/manifest)" 'patents index 3'
  expect_equal "$(count 'second 5 thick')" 'KR1 1'
  cp ix/manifest old-manifest
}

check_four_days_moved() {
  expect_equal "$(head -n 1 ix/manifest)" 'patents index 4'
  expect_equal "$(./patents ix search '5mm thick')" "$(printf 'KR1\t7\tsecond «5㎜ thick»')"
  expect_equal "$(./patents ix show KR1 --date) $(./patents ix show KR5 --date)" '1999-09-09 undated'
  add monday wednesday
  expect_equal "$(count '5mm thick')" 'KR1 1'

  cmp old-manifest move/old/manifest
  ./patents move/old check
}

dates_and_withdrawals_are_kept() {
  file_four_days
  move monday tuesday wednesday thursday
  check_four_days_moved
}

# Without wednesday, the new index wouldn't know that KR4 was withdrawn.
a_move_is_refused_until_every_batch_is_given() {
  file_four_days
  expect_refusal monday tuesday
  cmp old-manifest ix/manifest
  [ ! -e move ]

  move monday tuesday wednesday thursday
  check_four_days_moved
}

one_batch_can_stand_for_lost_ones() {
  file_four_days
  for id in KR1 KR2 KR4 KR5; do
    date=$(./patents ix show $id --date) || date=undated
    [ "$date" = undated ] && date= || date=", \"date\": \"$date\""
    printf '{"id": "%s", "text": "%s"%s}\n' $id "$(./patents ix show $id)" "$date"
  done > remade
  document '-KR 3, \"a\\b\" 特 ' '' >> remade
  move remade
  check_four_days_moved
}

an_undated_index_gets_format_2() {
  document KR1 'second 5㎜ thick' > monday
  add monday
  move monday
  expect_equal "$(head -n 1 ix/manifest)" 'patents index 2'
  expect_equal "$(count '5mm thick')" 'KR1 1'
}

# Withdraws KR6 and KR7 by their statuses, and KR4 by hand, before a batch that calls it active.
file_with_statuses() {
  document KR1 'second 5㎜ thick' > monday
  document KR4 'gone 5㎜ thick' > tuesday
  {
    document KR6 'gone 5㎜ thick'
    echo '{"id": "KR7", "text": "gone 5㎜ thick", "status": "withdrawn"}'
  } > wednesday
  { stated KR1 withdrawn; stated KR1 active; stated KR4 active; stated KR6 withdrawn; } > thursday

  add monday tuesday wednesday
  ./patents ix withdraw KR4
  add thursday
}

withdrawals_of_both_kinds_are_kept() {
  file_with_statuses
  move monday tuesday wednesday thursday
  expect_equal "$(./patents ix status | head -n 1)" '1 document, 3 withdrawn'
  expect_equal "$(count '5mm thick')" 'KR1 1'
}

a_plain_rebuild_lacks_just_the_withdrawal_by_hand() {
  file_with_statuses
  rm -r ix
  ./patents ix create
  add monday tuesday wednesday thursday
  expect_equal "$(count '5mm thick' | tr '\n' ' ')" 'KR1 1 KR4 1 '
}

# Moves the index to another folder, and makes ix a link with this target.
link_to() {
  mkdir 'other disk'
  mv ix 'other disk/real'
  ln -s real 'other disk/link'
  ln -s "$1" ix
}

everything() { find . -printf '%p %i %l\n' -type f -exec cksum {} + | sort; }

# However ix leads to the index, a refused move changes nothing, and one that goes ahead moves the
# real index.
only_a_whole_move_changes_the_real_index() {
  case $1 in
    absolute-link) target="$PWD/other disk/real" ;;
    relative-link) target='other disk/real' ;;
    link-to-a-link) target='other disk/link/' ;;
    no-link) target= ;;
  esac
  if [ -n "$target" ]; then link_to "$target"; fi

  document US1 'first text' > first
  { document US1 'second text'; document US2 'other text'; } > second
  echo wrong > wrong
  add first second
  before=$(everything)
  for batches in first 'first wrong' 'first missing' ''; do
    expect_refusal $batches
    expect_equal "$(./patents ix show US1)" 'second text'
    expect_equal "$(everything)" "$before"
  done

  move first second
  expect_equal "$(readlink ix) $(head -n 1 ix/manifest)" "$target patents index 2"
  expect_equal "$(./patents ix show US1)" 'second text'
}

scenario dates_and_withdrawals_are_kept
scenario a_move_is_refused_until_every_batch_is_given
scenario one_batch_can_stand_for_lost_ones
scenario an_undated_index_gets_format_2
scenario withdrawals_of_both_kinds_are_kept
scenario a_plain_rebuild_lacks_just_the_withdrawal_by_hand
for way in absolute-link relative-link link-to-a-link no-link; do
  scenario only_a_whole_move_changes_the_real_index $way
done
