# Reviews

## 2027-01-07, of commit 55254fc
Four bugs, all in backups, restores and README.md's move script. None in searching, dates, statuses
or ordinary merging.

### Bugs, worst first
**1. A restore during `add` can make it report success, lose its batch and ruin the restored index.**
The backup here is taken during an earlier `add`, as README.md allows.

    ./patents ix create
    echo '{"id": "US1", "text": "heat sink"}' | ./patents ix add -
    (echo '{"id": "US2", "text": "fan"}'; sleep 2) | ./patents ix add - &
    sleep 1; flock ix cp -a ix backup; wait
    (echo '{"id": "US1", "text": "copper heat sink"}'; sleep 2) | ./patents ix add - &
    sleep 1; mv ix old; cp -a backup ix; wait
    ./patents ix search 'heat sink'

- Right: the last `add` commits whole, or fails and adds nothing (NOTES.md, rule 5). NOTES.md allows
  for a restore while a batch is read, and README.md doesn't say to stop writers for one.
- Seen: the restored index passes `check` until that `add` ends, with `0 new, 1 amended` and exit
  code 0. Then `search`, `show`, `add` and `withdraw` fail with `ix/segments/2 is damaged or missing`.
  That file is empty. `merge` succeeds, and removes the segment with US1's earlier text too. It takes
  another restore to mend the index.
- It also happens with a backup of an idle index, if a second `add` starts after the restore.

**2. If `ix` is a symbolic link, README.md's backup is no backup, and its move script changes the
live index.** Set up `ln -s "$PWD/real" ix`, as for an index on another disk. The program works
through the link.

- Run `flock ix cp -a ix backup`. Right: a copy that later changes and damage don't reach. Seen: it
  succeeds, but `backup` is only another link. After `./patents ix withdraw US1`,
  `./patents backup show US1` says `US1 was withdrawn`.
- In a format 1 index, add `mon` (US1, "first text") and `tue` (US1, "second text", and a new US2).
  Run the move script with `mon` alone. Right: it refuses and leaves ix as it was, since it promises
  to work on a scratch copy. Seen: it says `The indexes differ`, but `./patents ix show US1` now
  prints `first text`. A superseded text is back, which SPEC.md rules out.

**3. A restore during `merge` makes it panic.** With two batches of a million two-word documents:

    flock ix cp -a ix backup
    ./patents ix merge --all & sleep 0.3; mv ix old; mv backup ix; wait $!

- Right: an error and exit code 2, or a finished merge. README.md keeps 101 for a report that can't
  be printed.
- Seen, three times of three: `Panic at src/manifest.stet:315 "only the run that holds the merge lock
  ends a merge"`, and exit code 101. The restored index still passes `check`.

**4. The move script fails if a withdrawn id has an invisible direction mark**, as one that's pasted
from a web page may. In a format 1 index, add `{"id": "US1\u200e", "text": "x"}` and then
`{"id": "US1\u200e", "status": "withdrawn"}`. Run the script with both batches.

- Right: the index is moved, since `add`, `search` and `withdraw` all take that id.
- Seen: `US1\xe2\x80\x8e was never filed. Nothing was withdrawn`, and exit code 123. Nothing is lost.

### For the owner to decide
I tried each of these. All but the last two are in README.md or NOTES.md.

- "active" doesn't undo an earlier batch's withdrawal, though the ticket says that the last status
  wins. The exit code is 0, so a daily job may not notice that a filing in force can't be found. The
  same two lines in one batch leave it live, so joining batches for a rebuild brings it back.
- A restored backup finds documents that were withdrawn since, and an old batch that's added again
  brings back its superseded texts. Neither gives a warning.
- A withdrawn text can still be read in its segment's file, even after a plain `merge`.
- While a segment is missing, nothing can be withdrawn.
- "kgf" misses "㎏f" and "Teflon" misses "Teflon🅪", while "106" finds "10⁶" and "shaft the" finds
  "shaft. The".
- NOTES.md says that case doesn't count, but the Turkish "ilaç" misses "İLAÇ".
- Printing the passages of 130 four-word texts took 9 s, when a 220 MB sequence listing came next in
  their batch. Counting the matches took under 0.01 s.

### What else I tried, and found nothing
- 200 random histories of 120 steps against a Python model: batches, dates, statuses, withdrawals,
  paused merges, reports, refusals, and searches with dates and limits. Also offsets in random mixes
  of symbols and marks, and their passages before and after a merge.
- Bad dates and statuses, repeated fields, bad UTF-8, byte-order marks, odd ids and huge options.
- A manifest and a segment cut short or changed at 230 places each, a limit on file size, closed and
  full outputs, one index inside another, and `search` piped into `add`.
- 40 withdrawals at once during a merge, a kill, and a hard-linked backup taken while it ran.
- A million documents with dates and statuses, 2,000 segments, and 400,000 accents on one letter.

### What's called proved
In a scratch copy, `stet prove` still passed with all of these slips. I didn't run the tests on them.
README.md now says that the proofs leave these parts out.

- Clearing up removes, and a merge opens for writing, the file of another segment's number.
- A merge saves its progress while some of its output is still in memory.
- Reading a segment, and so a merge's last check, ignores checksums.
- `search --count` isn't narrowed or ordered by its dates.
- A batch is split into words by the other rules.
- `create` empties an existing index that has no withdrawals.
- Every command, even `search`, begins by saving the manifest.
