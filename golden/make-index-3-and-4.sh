#!/bin/sh
# Made index-3/ and index-4/ in this folder, with the build of commit d85760b as $PROGRAM.
set -eu

# This is what `create` wrote before there was a format 2.
mkdir index-3
printf 'patents index 1\n\270~\370+\204\226a\356\201_\351Q\377``\001\340' > index-3/manifest
"$PROGRAM" index-4 create

for index in index-3 index-4; do
  run() { "$PROGRAM" "$index" "$@"; }
  printf '%s\n' \
    '{"id": "US1", "text": "A 5㎜ gear.", "date": "2019-05-01"}' \
    '{"id": "US2", "text": "A red gear."}' \
    '{"id": "US3", "text": "A blue gear.", "date": "2001-01-01"}' | run add -
  echo '{"id": "US4", "text": "An old gear.", "date": "0001-01-01"}' | run add -

  # A merge is left among its words, and a text that it has copied then gets another date.
  until run merge --all --steps 1 --step-bytes 1 | grep -q 'paused .* "gear"$'; do :; done
  echo '{"id": "US3", "date": "9999-12-31"}' | run add -
done
