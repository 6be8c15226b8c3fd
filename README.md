# patents

`patents` is a Linux program that lets patent examiners search earlier filings for an exact phrase,
while new and amended texts arrive every day. A search sees only the latest text of each filing, and
never one that has been withdrawn. The rules that decide which texts count are
[proved](#whats-proved). Reading and writing the files, splitting text into words and surviving a
crash are [only tested](#whats-tested).

## An example
Build the program with `stet build -o patents`. Then make an index in the folder `ix`, and file two
days' texts. Each day's file is called a *batch*.

    $ ./patents ix create
    $ echo '{"id": "US1", "date": "2015-03-09", "text": "A finned heat sink cools the lamp."}' > mon
    $ echo '{"id": "US2", "date": "2019-05-01", "text": "The Heat-Sink is copper."}' >> mon
    $ ./patents ix add mon
    2 new, 0 amended
    $ echo '{"id": "US3", "date": "2021-02-01", "text": "We claim a heat sink and a fan."}' > tue
    $ ./patents ix add tue
    1 new, 0 amended

An examiner who has the application US3 looks for its prior art, which is what was filed before it.
Each line gives a filing's id, its date, the byte at which the match begins, and the passage.

    $ ./patents ix search 'heat sink' --prior-to US3
    US1	2015-03-09	9	A finned «heat sink» cools the lamp.
    US2	2019-05-01	4	The «Heat-Sink» is copper.

Each batch's texts are kept in a *segment*, a file that never changes. A merge joins segments, which
keeps searches quick and changes none of their results. Here US2 is withdrawn, and it stays out
after the merge.

    $ ./patents ix withdraw US2
    $ ./patents ix merge --all
    merged 1, 2 into 3
    $ ./patents ix search 'heat sink' --prior-to US3
    US1	2015-03-09	9	A finned «heat sink» cools the lamp.

## Commands
Every command has the form `patents INDEX COMMAND`.

- `create` makes an empty index in a new or empty folder.
- `add FILE` commits a batch, whole or not at all. FILE may be `-`, for standard input.
- `withdraw ID...` takes documents out for good.
- `search PHRASE` prints each match's id, byte offset and passage, in order of id. `--count` prints
  a line for each document, `--limit N` stops after N documents, and `--context N` sets how many
  words are shown on each side. The options for [dates](#dates) are below.
- `show ID` prints a document's latest text. With `--date`, it prints its date, or `undated`.
- `merge` resumes an interrupted merge, and merges segments of similar size. Run it after each day's
  batches. `--all` leaves one segment, `--steps N` pauses early, and `--step-bytes N` sets how often
  it saves its progress (32 MiB). It survives a kill or a power cut, and searches, batches and
  withdrawals all carry on meanwhile.
- `status` lists the segments, and any unfinished merge.
- `check` reads every segment against its checksums, and names each that's damaged or missing.

Put `--` before a phrase or an id that begins with a hyphen. One that isn't UTF-8 is an error.

The exit code is 1 if `search` or `show` finds nothing, and 2 for an error. It's 141 if the output's
pipe is closed, and 101 if `add`, `merge` or `status` can't print its report. A batch has been
committed even so.

## Batches
A batch has a JSON object on each line, with an `id`, and at least one of a `text`, a
[`date`](#dates) and a [`status`](#statuses). A line with a known id amends that document.

Batches commit in the order that their `add` commands started, and two that start at the same moment
go in either order. One that's refused or killed holds nobody up. No other command waits for a slow
feed.

A change is committed by replacing the *manifest*, a file that lists the segments, their documents'
dates, and which texts have been replaced or withdrawn.

## Dates
A line's `date` sets or corrects the document's filing date. It has to be a real day in the years
0001 to 9999, written YYYY-MM-DD, or the batch is refused. An amendment with no date keeps the
document's date. A line with no text changes only the date, which is how to date filings that are
already indexed. Its id has to be in the index, or on an earlier line.

    $ echo '{"id": "US1", "date": "2015-09-03"}' | ./patents ix add -
    0 new, 1 amended
    $ echo '{"id": "US4", "text": "An old heat sink."}' | ./patents ix add -
    1 new, 0 amended
    $ ./patents ix search 'heat sink' --before 2020-01-01 --count
    US1	2015-09-03	1
    US4	undated	1

| Option of `search` | Keeps documents that are dated |
|-|-|
| `--before DATE` | earlier than DATE |
| `--since DATE` | DATE or later |
| `--prior-to ID` | earlier than the document ID. It's an error if that's undated, withdrawn or was never filed |
| `--by-date` | at any time |

All that are given apply. **An undated document might be prior art, so it's never ruled out.** With
any of these options, documents come oldest first, then the undated ones, and ties go by id. Each
line has the date after the id, and `--limit` takes the first documents of that list.

Any index takes dates as it is, even during a merge. From its first date on, earlier programs refuse
it, so update every copy of the program first.

## Statuses
A line's `status` is `active` or `withdrawn`, and anything else refuses the batch. `withdrawn` takes
the document out for good, as `withdraw` does. A line with no status leaves that as it is, and an
id's last status in a batch is the one that counts. A line with no text needs an id that's in the
index, or on an earlier line.

    $ echo '{"id": "US4", "status": "withdrawn"}' | ./patents ix add -
    0 new, 0 amended, 1 withdrawn
    $ echo '{"id": "US4", "status": "active"}' | ./patents ix add -
    patents: left out US4, which was withdrawn
    0 new, 0 amended

**`active` doesn't bring back a document that an earlier batch or `withdraw` took out.** Its id is
named on standard error, the rest of the batch goes in, and the exit code is 0.

An id that the batch takes out counts only as withdrawn, even if it's new, and withdrawing it again
isn't counted. `active` alone counts as an amendment. Any index takes statuses as it is, even during
a merge, and they don't change its format.

## Words and symbols
A phrase matches whole words, whatever their case, and whatever punctuation is between them.

A new index reads each character of a text or a phrase as its Unicode compatibility form (NFKC). So
"5mm thick" finds "5㎜ thick", "80 °C for" finds "80℃for", "1 1/2" finds "1½", and "金属" finds
"⾦属" from a PDF, and each works the other way round. ™, ℠ and Ⓐ to ⓩ are punctuation. Passages,
offsets and `show` keep to the text as it was filed.

Look-alikes that have no compatibility form still differ, so "長" misses "⻑". Also, a symbol ends
its word, so "㎏f" misses "kgf", and "㎝²" is "cm 2", unlike "cm²" and "㎠", which are "cm2". The
trademark signs 🅪, 🅫 and 🅬 are spelled out, so "Teflon🅪" is "teflonmc", which "Teflon" misses.

## Backups
Damage is reported but not repaired, so keep a backup. Save the two scripts below as files, and run
them with `sh` in the folder that has `patents` and `ix`. Other commands can run meanwhile. A script
that fails says why, and exits with a code other than 0.

`ix` and `backup` may each be a symbolic link, as to another disk. The scripts replace the folder
that it leads to, so that can't be a mount point, and they need room for one more copy beside it.
A copy by `cp -al` is no backup, since it shares the index's files, and any damage to them.

**Keep every batch, and your own list of what you give to `withdraw`.** A withdrawal by a status is
in its batch, so adding the batches again, in order, repeats it. One by `withdraw` is recorded only
in the manifest, so an index that's rebuilt from the batches has none of those until you repeat
them, even if a later `active` was left out at the time. A backup lacks the later withdrawals of
both kinds, until you add the later batches and repeat the later `withdraw` commands.

### Backing up
This makes `backup` a separate copy of the index as it is now. It replaces the last one only once
the copy has passed `check` and is on the disk. Changes wait while it copies, but searches don't.

```sh
set -e
exec 9< .; flock 9                        # One backup or restore at a time.
if [ backup -ef ix ]; then rm backup; fi  # A link to the index is no backup.
backup=$(realpath backup)
new=$backup.unfinished old=$backup.outgoing
trap '[ -e "$backup" ] || [ ! -e "$old" ] || mv -T "$old" "$backup"; rm -rf "$new"' EXIT
rm -rf "$new"
mkdir "$new" "$new/incoming"
chown -f --reference=ix "$new" "$new/incoming" || true  # Only root can give a folder away.
chmod --reference=ix "$new" "$new/incoming"
(cd ./ix; mkdir -p segments; flock . cp -a manifest segments "$new")
./patents "$new" check
find "$new" -exec sync {} +
if [ -e "$backup/manifest" ]; then rm -rf "$old"; mv -T "$backup" "$old"; fi
mv -T "$new" "$backup"
sync "$backup/.."
rm -rf "$old"
```

If it's killed just between the two renames, the last backup is left as backup.outgoing, where both
scripts find it.

### Restoring
This checks a copy of `backup`, and puts it in the index's place. If it's killed, run it again.

```sh
set -e
exec 9< .; flock 9
if [ backup -ef ix ]; then echo 'backup is the index itself, and not a copy' >&2; exit 1; fi
index=$(realpath ix)
backup=$(realpath backup)
if [ ! -e "$backup" ] && [ -e "$backup.outgoing" ]; then mv -T "$backup.outgoing" "$backup"; fi
new=$index.unfinished old=$index.replaced-$(date +%F-%H%M%S.%N)
trap '[ -e "$index" ] || [ ! -e "$old" ] || mv -T "$old" "$index"; rm -rf "$new"' EXIT
rm -rf "$new"
cp -a "$backup" "$new"
./patents "$new" check
find "$new" -exec sync {} +
if [ -e "$index" ]; then mv -T "$index" "$old"; fi
mv -T "$new" "$index"
sync "$index/.."
```

The index that it replaces is kept beside it, with `.replaced-` and the time in its name, for you to
remove. An `add`, `withdraw` or `merge` that was running or waiting leaves the restored index
untouched, says that the index was replaced, and exits with 2. Repeat those, in order.

Don't restore just a manifest, or copy a backup over the files of an index that's in use.

## Old indexes
An index keeps the rules for words that it was made with. To see which it has, run
`head -n 1 ix/manifest`.

| First line | Rules |
|-|-|
| `patents index 2`, or `4` if it holds dates | The new ones, [above](#words-and-symbols) |
| `patents index 1`, or `3` if it holds dates | The old ones, by which ℃, ㎜ and ⾦ are punctuation. Later batches and merges keep them |
| Another number | Unknown to this program, which says so and changes nothing. Use a newer one |

### Moving an old index to the new rules
Build a new index from the batches, and **repeat those withdrawals that were made by `withdraw`
before anyone searches it**. Stop adding, withdrawing and merging first. Save the script below,
and run it with `sh` in the folder that has `patents` and `ix`.

Its arguments are every batch that was committed, **including those that only gave dates or
statuses**, in their original order, since the last text and the last date win. It learns the
withdrawn ids, however they were withdrawn, by adding the batches to a scratch copy of the old
index, which names each one that it leaves out.

```sh
set -e
index=$(realpath -e ix)
move=$(dirname "$index")/move
mkdir "$move"
trap '[ -e "$index" ] || mv -T "$move/old" "$index"; [ -e "$move/old" ] || rm -rf "$move"' EXIT
cp -al "$index" "$move/scratch"
./patents "$move/new" create
touch "$move/left-out"
for batch in "$@"; do
  ./patents "$move/new" add "$batch"
  ./patents "$move/scratch" add "$batch" 2>> "$move/left-out" ||
    { tail -n 1 "$move/left-out" >&2; exit 1; }
done
sed -n 's/^patents: left out \(.*\), which was withdrawn$/\1/p' "$move/left-out" > "$move/withdrawn"
xargs -r -d '\n' -a "$move/withdrawn" ./patents "$move/new" withdraw --
./patents "$move/new" merge --all
counts() { ./patents "$1" status | head -n 1; }
[ "$(counts "$move/new")" = "$(counts ix)" ] || { echo 'The indexes differ' >&2; exit 1; }
mv -T "$index" "$move/old"
mv -T "$move/new" "$index"
```

It replaces ix only if both have the same numbers of live and withdrawn documents, and otherwise
changes nothing. That can't notice a missing batch that only amended texts or dates. If ix is a
symbolic link, it replaces the real folder, and the link still works. The old index is left in
move/, beside the real folder. Remove that afterwards, and take a new backup.

If any of the batches are gone, give the script one batch in place of them all. It needs a line for
each id that was ever filed, with the text that `show ID` prints and the date that `show ID --date`
prints. Leave the date out if that's `undated`. A withdrawn id gets an empty text and no date.

## Speed
On four cores, a batch of 8,000 generated filings (300 MB) takes 3 s and 370 MB of memory. Merging
four of those takes 6 s and a few MB. Counting a phrase's matches in them takes 0.06 s, or 0.3 s for
the two commonest words. The index is about 1.4 times the size of its texts.

Dates are in the manifest, at 4 bytes for each document. For each million, that adds 5 ms to a
search and 15 ms to a change. Ordering by date adds 0.3 s for each million documents that match.

## Limits
- Some searches miss what a reader would call a match. "LED" misses "LED를", "80℃에서" misses
  "80°C에서", "ilaç" misses "İLAÇ", and "heat sink" misses "heat sink¹". A word that's broken across
  lines is missed too.
- Passages are slow to print for texts that are stored beside a huge one. `--count` isn't slowed.
- A damaged segment can stop changes to other segments' documents.
- If the disk fails at the manifest's last sync, a change exits with 2, though it has taken effect.
- The folder incoming/ belongs to the program. `add` deletes an input named ix/incoming/batch.
- Permissions aren't always kept. The move script makes a private index readable by all, given the
  usual umask, and `merge` sets its output's permissions by the umask.
- The move script fails on a withdrawn id that has a direction mark, such as U+200E. It also takes
  minutes on thousands of batches.

## What's proved
A text is *live* until it's replaced or withdrawn. Most of the proofs are about the manifest, which
records what's live. They can't see inside a file. So it's only tested that a manifest reads back as
it was saved, that a batch or a merge writes the right ids, texts and words to its segment, and that
those are found there again. Each proof is also about one run of the program. That runs take turns,
the order of waiting batches, and what a crash leaves, are only tested. src/specs.stet has the exact
assumptions about ids.

**Batches and withdrawals**
- An id has at most one live text, and a withdrawn id has none.
- A batch withdraws just the ids whose status in it is `withdrawn`, and `withdraw` just those that
  it's given. No command undoes a withdrawal.
- A batch's last text for an id becomes the live one, unless the id is withdrawn. Other documents
  keep their texts, so a date or `active` alone changes no text.
- A document takes the date that a batch gives it, and otherwise keeps the one that it had. A new
  one that's given no date is undated. A withdrawal changes no other document's date.
- No batch, withdrawal or merge marks a replaced text as live again, or reuses a segment's number.
  But a batch that repeats an old text files it anew.

These are only tested: reading the command line and a batch's lines, taking each id's last date and
status, refusing an unknown id, the report, and that `create` keeps an existing index's texts and
dates.

**Merges**
- No step of a merge gives an id a live text, takes one away, or changes its date.
- A merge plans one copy of each live text in the segments that it joins. When it finishes, a copy
  is live just if its original still was. So what was replaced or withdrawn meanwhile doesn't
  return.
- A merge syncs its output before it saves its progress, and checks it before putting it to use.

These are only tested: that all of the work is in the file by the time of that sync, that the check
notices damage, and that searches print the same after a merge.

**Searches**
- A search finds only live texts, so it lists no withdrawn document, and none twice. `show` also
  reads only live texts.
- A search looks for all of the phrase's words, within one document. Given where each word occurs
  there, the matches are exactly the places where they're consecutive.
- Each document that's found carries its current date. The date filter drops just those that its
  dates rule out, and never an undated one. It puts the rest oldest first, and then the undated.
- No command changes which rules for words an index has. Batches, phrases and passages are all
  handed that index's rules.

These are only tested: splitting text into words by those rules, that a search misses no document,
that the options turn the date filter on with the right dates, that ties go by id, that `--limit`
comes last, that `show` picks the right id, and what's printed.

**Files**
- A batch is written only to a file that it has just made.
- A merge asks to write to no segment but its output.
- Files are changed only through folders that a command has opened, and never by the index's path.
- Clearing up comes after the manifest is saved, and picks no segment that's listed there or is
  being merged into.
- `search`, `show`, `status` and `check` change no file. That proof leaves out the few lines that
  start every command.

These are only tested: that a segment's number leads to the right file, when it's written or
removed, that a command opens its folders just once, and that it notices a restore.

## What's tested
- Generated histories of batches, dates, statuses, withdrawals and paused merges give the same
  passages as a plain model, with the date options and without. A merge writes, byte for byte, the
  file that one batch of the live documents would.
- Phrases of up to 300 words are told from their near misses, and phrases are found in each script
  that has no spaces.
- Every character that has a compatibility form, and generated mixes of symbols, find what their
  spelled-out forms do, in the text and in the phrase. The mixes' passages are compared with a
  plain model.
- golden/ has an index of each format that an earlier build wrote, with a paused merge. Each has to
  give the same answers and finish that merge, and the old one has to keep its rules through batches
  and amendments. Those of formats 1 and 2 have to take dates, and all have to take statuses.
  Checksums also pin how every Unicode character is split and spelled by both rules, so a toolchain
  whose Unicode tables change that fails the tests.
- No command changes an index of an unknown format. A manifest with any one byte of its first line
  changed is refused.
- On a simulated disk, `create`, `add`, `withdraw` and `merge` are killed, lose power or meet a
  failing disk at each file operation. Several commands also run at once. Damage at places all
  through a segment is found by `check`, and changes no answer.
- Generated commands on an index and on a hard-linked copy of it never change each other's files.
  None changes an index whose manifest lists a segment that has gone.
- A backup is restored before each file operation of each command, which has to act as it would on
  the backup, or leave that alone and say so.
- Generated queues of slow, refused and killed batches commit just as a plain queue would.
- Generated phrases and ids are taken as they were typed, or refused if they aren't UTF-8.
- The examples on this page are run, and have to print just what's shown.
- The scripts above back up and restore through generated histories, with links and without, and
  beside running writers. Their steps are also failed and killed in turn. They aren't tried with a
  power cut.
- The scripts in test/ kill real merges, and try very many documents, very long ones, and more
  segments than can be open at once. One moves an old index, with its dates and withdrawals, in both
  of the ways above. It also moves one through links, and checks that a refusal changes no file.

## What's checked as it runs
Checksums on the manifest, and on every block of a segment, are checked at each read.

## Working on the code
Run `stet prove --thorough`, and then `stet test --thorough --scripts`. NOTES.md has the rules that
every change has to keep. In src/, each .tests file is named for its subject, and commands.tests and
samples.tests have the helpers that they share.

| To follow | Start in src/ with |
|-|-|
| A command, and what it prints | command_line.stet |
| A batch or a withdrawal | filing.stet, and then batch.stet, staging.stet and builder.stet |
| A search | search.stet, and then phrase.stet, period.stet and passage.stet |
| A merge | merging.stet, and then policy.stet and copier.stet |
| How a change is committed | store.stet and manifest.stet |
| How a restore is noticed | restore.stet |
| What the files hold | formats.stet, segment.stet, tree.stet and words.stet |
| The claims about every command | main.stet and specs.stet |
