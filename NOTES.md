# Notes

## Rules that must always hold
1. Merging never changes the results of a search.
2. Only the latest committed text of a document can match, and it always can.
3. A withdrawn document never returns, even if a later batch calls it active.
4. A phrase matches only consecutive words within a single document.
5. A batch, with its texts, dates and statuses, or a withdrawal takes effect whole or not at all.
   Once it's reported, no crash loses it.
6. An interrupted merge picks up at the last saved word.
7. A damaged file is reported, and never gives a wrong answer, even if the damage changes the
   format's number.
8. An index that an earlier build wrote gives the same answers, through any batches and merges. The
   segments' layout and the rules for words change only with the number in the manifest's header,
   and a build from before there were dates refuses an index that holds any.
9. No command changes another copy of the index, even one that shares its files by hard links.
10. In a new index, a symbol and its spelled-out form find the same documents, whether it's in the
    text or in the phrase. The exception is that a symbol ends its word, so "㎏f" is "kg f", and not
    "kgf".
11. A search with dates lists exactly the documents that the same search without them would, less
    those whose current date rules them out. `--limit` applies only after that. An undated document
    is never ruled out.
12. A document's date is the last one committed for it. No amendment without a date, merge or crash
    changes it or loses it. Changing only a date never changes a text, or brings back a replaced or
    withdrawn one.
13. A batch never overtakes one that was already reading or waiting.
14. A backup that succeeds is a whole, separate copy of the index as it was then. One that fails
    says so, and never costs the last good one.
15. No running command damages an index that's restored under it. A change either takes effect whole
    in the restored index, or leaves it untouched and says so.
16. A refused move changes nothing.

## Other rules
These are the ones that neither SPEC.md nor README.md gives.

### Words and passages
- A word is a run of letters and digits. Ligatures, subscripts, full-width forms and soft hyphens
  don't count, but accents do. Superscripts are flattened, so "106" matches "10⁶". Nothing is
  stemmed, and no word is too common to index.
- In Chinese, Japanese, Thai, Lao, Khmer and Myanmar script, each character is a word.
- Punctuation doesn't break a phrase: "shaft the" matches "shaft. The", and "3.5" matches "3-5".
  U+FFFD is valid, and is punctuation.
- In a new index, a symbol (category S) that's read as something else is followed by a space, and a
  fraction has one on each side. So "5㎜" is "5mm", "№5" is "No 5", and "1½" is "1 1/2".
- Matches may overlap: "a a" occurs twice in "a a a".
- A match or a passage that begins or ends inside a character takes in all of it. So two matches in
  one character print the same line twice. An ellipsis means that some of a word wasn't shown.
- A passage shows each run of spaces and control characters as one space.

### Batches
- An id is any text that isn't empty and has no control character. Ids are compared and sorted by
  their bytes.
- "Latest" means last committed, and within a batch, the last line. So adding an old batch again
  brings its texts and dates back, unless they were withdrawn.
- A batch's length isn't checked, so one that's cut off at the end of a line is taken as whole.
- `add` counts each id once. So a new id that a later line of its batch dates is just new, and a
  date that changes nothing is still an amendment.
- A waiting batch isn't read until its turn, so a wrong one is refused only then. One that's
  suspended keeps its place, and the later ones wait. An earlier program's `add` takes no place in
  line.

### Dates
- A date can be corrected, but not taken away.
- A date option may be repeated. Options that no date could meet aren't an error, and leave the
  undated documents.
- `show --date` treats an id that was withdrawn or never filed as `show` does, and exits with 1.

### Statuses and withdrawals
- A batch takes effect at one moment. So "withdrawn" and then "active" in it withdraws nothing, and
  the texts and dates on both lines are taken. For an id that was withdrawn before the batch, a
  text, a date or a last "active" is left out, even on a line that says "withdrawn". That id is
  named once, and isn't counted. An id that the batch takes out, or only withdraws again, isn't
  named.
- `withdraw` fails for an id that was never filed, and withdraws none of the others. Withdrawing one
  twice succeeds.
- A withdrawn text may stay readable on disk until its segment is merged.

### Merges
- Only `merge` merges. It takes 4 to 16 segments whose live sizes are within a factor of 3, or else
  one whose documents are more than half dead. A live size is estimated from the share of
  documents that are live.
- A second `merge` waits for the first. A search never waits, and sees the index as it was at one
  moment.
- A merge whose output has another hard link copies it first, and other changes wait for that.
- A merge that meets a damaged file is given up with an error, and the next one starts afresh.

### Files and formats
- `create` on an existing index succeeds, and keeps all that's in it.
- No symbolic link inside an index is followed.
- While a listed segment is missing, `add`, `withdraw` and `merge` fail and change nothing.
- `search` and `show` open every segment, so they fail if there are more than the system's hard
  limit on open files. The other commands still work then.
- An index has format 1 or 2 again if every dated document is withdrawn and merged away. A date for
  an id that the same batch takes out is checked but not kept, so it doesn't change the format.
- The message for an unknown format gives its number. A manifest's first line with no number in its
  place is damage.

### Backups and restores
- A backup replaces all that's in `backup`, and is refused if that has files but no manifest.
- Restoring a backup, or an older manifest whose segments are all still there, undoes later
  withdrawals with no warning. The next change then removes the newer segments.
- If another folder is put in the index's place, a running change, even `create`, fails as rule 15
  says, and may or may not be in the folder that was moved away. A search answers from the folder
  that it began with, or fails in the same way if that's been removed. A backup that's copied into
  the index's own folder is noticed only if it displaces what a running `add` or `merge` has
  written, or has the other rules for words. Otherwise the change goes into it.
