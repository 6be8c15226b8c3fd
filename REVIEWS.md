# Reviews

## 2027-01-07, of commit 55254fc
Four bugs, all in backups, restores and README.md's move script. None in searching, dates, statuses
or ordinary merging.

### Bugs, worst first
**1. A restore during `add` can make it report success, lose its batch and ruin the restored index.**
The backup here is taken during an earlier `add`, as README.md allows.

    ./patents ix create
    echo '{"id": "US1", "text": "heat sink"}' | ./patents ix add -
    (echo '{"id": "US2", "text": "fan"}'; sleep 2) | ./patents ix add - &
    sleep 1; flock ix cp -a ix backup; wait
    (echo '{"id": "US1", "text": "copper heat sink"}'; sleep 2) | ./patents ix add - &
    sleep 1; mv ix old; cp -a backup ix; wait
    ./patents ix search 'heat sink'

- Right: the last `add` commits whole, or fails and adds nothing (NOTES.md, rule 5). NOTES.md allows
  for a restore while a batch is read, and README.md doesn't say to stop writers for one.
- Seen: the restored index passes `check` until that `add` ends, with `0 new, 1 amended` and exit
  code 0. Then `search`, `show`, `add` and `withdraw` fail with `ix/segments/2 is damaged or missing`.
  That file is empty. `merge` succeeds, and removes the segment with US1's earlier text too. It takes
  another restore to mend the index.
- It also happens with a backup of an idle index, if a second `add` starts after the restore.

**2. If `ix` is a symbolic link, README.md's backup is no backup, and its move script changes the
live index.** Set up `ln -s "$PWD/real" ix`, as for an index on another disk. The program works
through the link.

- Run `flock ix cp -a ix backup`. Right: a copy that later changes and damage don't reach. Seen: it
  succeeds, but `backup` is only another link. After `./patents ix withdraw US1`,
  `./patents backup show US1` says `US1 was withdrawn`.
- In a format 1 index, add `mon` (US1, "first text") and `tue` (US1, "second text", and a new US2).
  Run the move script with `mon` alone. Right: it refuses and leaves ix as it was, since it promises
  to work on a scratch copy. Seen: it says `The indexes differ`, but `./patents ix show US1` now
  prints `first text`. A superseded text is back, which SPEC.md rules out.

**3. A restore during `merge` makes it panic.** With two batches of a million two-word documents:

    flock ix cp -a ix backup
    ./patents ix merge --all & sleep 0.3; mv ix old; mv backup ix; wait $!

- Right: an error and exit code 2, or a finished merge. README.md keeps 101 for a report that can't
  be printed.
- Seen, three times of three: `Panic at src/manifest.stet:315 "only the run that holds the merge lock
  ends a merge"`, and exit code 101. The restored index still passes `check`.

**4. The move script fails if a withdrawn id has an invisible direction mark**, as one that's pasted
from a web page may. In a format 1 index, add `{"id": "US1\u200e", "text": "x"}` and then
`{"id": "US1\u200e", "status": "withdrawn"}`. Run the script with both batches.

- Right: the index is moved, since `add`, `search` and `withdraw` all take that id.
- Seen: `US1\xe2\x80\x8e was never filed. Nothing was withdrawn`, and exit code 123. Nothing is lost.

### For the owner to decide
I tried each of these. All but the last two are in README.md or NOTES.md.

- "active" doesn't undo an earlier batch's withdrawal, though the ticket says that the last status
  wins. The exit code is 0, so a daily job may not notice that a filing in force can't be found. The
  same two lines in one batch leave it live, so joining batches for a rebuild brings it back.
- A restored backup finds documents that were withdrawn since, and an old batch that's added again
  brings back its superseded texts. Neither gives a warning.
- A withdrawn text can still be read in its segment's file, even after a plain `merge`.
- While a segment is missing, nothing can be withdrawn.
- "kgf" misses "㎏f" and "Teflon" misses "Teflon🅪", while "106" finds "10⁶" and "shaft the" finds
  "shaft. The".
- NOTES.md says that case doesn't count, but the Turkish "ilaç" misses "İLAÇ".
- Printing the passages of 130 four-word texts took 9 s, when a 220 MB sequence listing came next in
  their batch. Counting the matches took under 0.01 s.

### What else I tried, and found nothing
- 200 random histories of 120 steps against a Python model: batches, dates, statuses, withdrawals,
  paused merges, reports, refusals, and searches with dates and limits. Also offsets in random mixes
  of symbols and marks, and their passages before and after a merge.
- Bad dates and statuses, repeated fields, bad UTF-8, byte-order marks, odd ids and huge options.
- A manifest and a segment cut short or changed at 230 places each, a limit on file size, closed and
  full outputs, one index inside another, and `search` piped into `add`.
- 40 withdrawals at once during a merge, a kill, and a hard-linked backup taken while it ran.
- A million documents with dates and statuses, 2,000 segments, and 400,000 accents on one letter.

### What's called proved
In a scratch copy, `stet prove` still passed with all of these slips. I didn't run the tests on them.
README.md now says that the proofs leave these parts out.

- Clearing up removes, and a merge opens for writing, the file of another segment's number.
- A merge saves its progress while some of its output is still in memory.
- Reading a segment, and so a merge's last check, ignores checksums.
- `search --count` isn't narrowed or ordered by its dates.
- A batch is split into words by the other rules.
- `create` empties an existing index that has no withdrawals.
- Every command, even `search`, begins by saving the manifest.

## 2027-01-07, a second review, of commit 99a382f
Five more bugs, from looking where the review above didn't. The code is the same, so its four are
still open too. Again there's none in merging.

### Bugs, worst first
**1. Running README.md's backup command a second time succeeds, but leaves `backup` as it was.**

    ./patents ix create
    echo '{"id": "US1", "text": "heat sink"}' | ./patents ix add -
    flock ix cp -a ix backup
    ./patents ix withdraw US1
    echo '{"id": "US2", "text": "heat sink"}' | ./patents ix add -
    flock ix cp -a ix backup
    mv ix old; cp -a backup ix
    ./patents ix search 'heat sink'

- Right: US2 alone, since nothing changed after the last backup. Or else that backup fails. README.md
  says to "take a new backup", but not that it needs a new name.
- Seen: the withdrawn US1 is found, US2 isn't, and `check` passes. The second copy went into
  backup/ix, which no command mentions.

**2. Batches that wait their turn commit out of order, so an older text replaces a newer one.** This
could happen when daily jobs queue up behind a slow feed.

    ./patents ix create
    for day in mon tue wed; do echo "{\"id\": \"US1\", \"text\": \"$day\"}" > $day; done
    (cat mon; sleep 3) | ./patents ix add - &
    sleep 1; ./patents ix add tue &
    sleep 1.5; ./patents ix add wed; wait
    ./patents ix show US1

- Right: `wed`. NOTES.md says that a second `add` waits for the first, and `wed` began 1.5 s after
  `tue`. It also says that the last batch committed wins, but not that one may overtake another.
- Seen: `tue`, in 16 runs of 20. All three batches report success, with no warning.

**3. A phrase that isn't UTF-8 is searched as another phrase, with no warning.** A list of phrases
that was saved as Latin-1 would give these. Add US1 "a 5 µm gap", US2 "a 5 m gap" and US3
"Wärmetauscher".

    ./patents ix search "$(printf '5 \265m gap')"
    ./patents ix search "$(printf 'W\344rmetauscher')"

- Right: an error and exit code 2, as `add` gives for such bytes.
- Seen: the first lists just US2, as `a «5 m gap»`, and exits with 0. The second prints nothing and
  exits with 1, which means that no filing has the phrase.

**4. The move script takes minutes where seconds would do.** Give it ten years of daily batches:
3,650 files, each with 2,000 new ids whose text is "heat sink".

- Right: under a minute. Building the old index from those files, with `add` and `merge` for each,
  took 24 s, and the script adds each one twice.
- Seen: 6 min 59 s. The new index has all 7,300,000 documents.

**5. `add` deletes its input if that's ix/incoming/batch**, even when it refuses it. This takes that
exact name, but the empty folder incoming/ does look like the place to deliver a batch.

    printf '{"id": "US1", "text": "a"}\nbad\n' > ix/incoming/batch
    ./patents ix add ix/incoming/batch

- Right: the file is still there, so that line 2 can be mended. README.md says to keep every batch,
  and doesn't say that the name is taken.
- Seen: `Nothing was added`, and the file is gone. A good batch is committed, and deleted too.

### For the owner to decide
I tried each of these.

- README.md calls `cp -al` safe, just after it advises a backup against damage. But changing one
  byte of ix/segments/1 damaged that backup too, since they're the same file.
- Permissions aren't kept. The move script turns an index of mode 700, with files of mode 600, into
  one that everyone can read, given the usual umask. `merge` turns segments of mode 600 into one of
  644. That matters if the index holds unpublished filings.
- Korean joins a particle to the word before it. So "LED" misses "LED를", and "80℃에서" and
  "80°C에서" miss each other. That follows from "a symbol ends its word", but it's ordinary Korean,
  unlike "㎏f", and NOTES.md's rule 10 names no exception.
- "heat sink" misses "heat sink¹", with a footnote's mark, and "①heat sink", in a numbered list.
- "exchanger" misses that word when it's broken across two lines, even by a soft hyphen. "80°C"
  misses "80ºC", with an ordinal sign, and the Arabic "كتاب" misses its stretched form "كتـاب".
- If the disk fails at the manifest's last sync, `add` and `withdraw` exit with 2, though the change
  has taken effect. The message doesn't say so.
- One damaged byte among a segment's ids stops `add` and `withdraw`, even for other segments'
  documents. NOTES.md says this only of a missing segment.
- A French text's own « » look the same as the marks around a match.

### What else I tried, and found nothing
- 3,620 runs of the built program in which one file system call failed, was interrupted or met a
  kill, through `create`, `add`, `withdraw`, a resumed `merge`, `search` and `check`. Each change was
  whole or absent, the merge could then be finished, and a hard-linked copy kept its answers.
- 40 s of good and refused batches, two merges, searches, checks and both kinds of backup, all at
  once. Each of 29,000 searches and 2,800 backups saw one whole, current batch, with its dates.
- Four signals during `add`, and input that's closed, non-blocking, a named pipe, a link or a folder.
- A paused merge whose output was removed, cut short, changed or lengthened. One that was replaced by
  a link out of the index is refused, and so is such a link in place of segments/.
- A 4.8 GB segment, a 2.3 GB text, 8,000 long Chinese texts, a phrase of 5,000 words, and 100,000
  hits that share seven dates.
- Ids, phrases and folders that look like commands or options, and JSON of the wrong shapes.

## Bugs that are still open
The first review's 4, and the second review's 4 and 5. The others have been fixed, and README.md no
longer calls `cp -al` a backup.
