# patents

Exact phrase search over patent filings, for Linux. Each batch of new or amended texts becomes a
segment, a file that never changes. A manifest lists the segments and notes which of their documents
have been replaced or withdrawn. Merges join segments of similar size, in steps that survive a kill
or a power cut. Searches, batches and withdrawals all carry on during a merge.

## Using it
Build it with `stet build -o patents`. A batch is a file, or `-` for standard input, with a JSON
object on each line that has just an `id` and a `text`. A known id amends that document.

    $ ./patents ix create
    $ echo '{"id": "US1", "text": "A finned heat sink cools the lamp."}' | ./patents ix add -
    1 new, 0 amended
    $ echo '{"id": "US2", "text": "The Heat-Sink is copper."}' | ./patents ix add -
    1 new, 0 amended
    $ ./patents ix search 'heat sink' --context 2
    US1	9	A finned «heat sink» cools the…
    US2	4	The «Heat-Sink» is copper.
    $ ./patents ix withdraw US2
    $ ./patents ix merge --all --steps 7 --step-bytes 1
    paused 1, 2 into 3 after the word "heat"
    $ ./patents ix merge
    resuming 1, 2 into 3 after the word "heat"
    merged 1, 2 into 3
    $ ./patents ix search 'heat sink' --count
    US1	1

| Command | What it does |
|-|-|
| `create` | Makes an empty index in a new or empty folder |
| `add FILE` | Commits a batch, whole or not at all |
| `withdraw ID...` | Takes documents out for good |
| `search PHRASE` | Prints each match's id, byte offset and passage, in order of id. `--count` prints a line for each document, `--limit N` stops after N documents, and `--context N` sets the words on each side |
| `show ID` | Prints a document's latest text |
| `merge` | Resumes an interrupted merge, and merges segments of similar size. Run it after each day's batches. `--all` leaves one segment, `--steps N` pauses early, and `--step-bytes N` sets how often it saves (32 MiB). It's safe to kill |
| `status` | Lists the segments, and any unfinished merge |
| `check` | Reads every segment against its checksums |

The exit code is 1 if `search` or `show` finds nothing, and 2 for an error.

On four cores, a batch of 8,000 generated filings (300 MB) takes 3 s and 370 MB of memory. Merging
four of those takes 6 s and a few MB. Counting a phrase's matches in them takes 0.06 s, or 0.3 s for
the two commonest words. The index is about 1.4 times the size of its texts.

## What's proved
- No change to a manifest brings a replaced or withdrawn text back to life, or forgets a withdrawal.
- Of a batch's texts for an id, just the last one counts, and none if the id was withdrawn. A batch
  or a withdrawal retires exactly the earlier texts that were found for it. Finding them is only
  tested.
- A merge plans one copy of each text that was live when it began. At the switch, a copy is live
  just if its original still was, so no live text is lost or doubled, and none that died during the
  merge returns. That the copies have the right words is only tested.
- Given where each word occurs in a document, in rising order, the matches are exactly the places
  where the phrase's words are consecutive. Splitting text into words, and storing and finding their
  positions, are only tested.
- A merge saves its progress only after its output has been synced, and switches the manifest only
  after a check has passed. That the check reads the whole output is only tested.
- Clearing up follows a save of the manifest, and removes no segment that this manifest lists or is
  merging into. A search changes no file.

## What's tested
- Generated histories of batches, withdrawals and paused merges give the same passages as a plain
  model. A merge writes, byte for byte, the file that one batch of the live documents would.
- On a simulated disk, `create`, `add`, `withdraw` and `merge` are killed, lose power or meet a
  failing disk at each file operation. Several commands also run at once.
- The scripts in test/ kill real merges, and try very many documents and very long ones.

Checksums on the manifest, and on every block of a segment, are checked at each read. Damage is
reported but not repaired, so keep the batches or a backup.
