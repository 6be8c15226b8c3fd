# Notes

## Open questions
- **Can a withdrawn document be filed again?** SPEC.md says that withdrawn ones never return, so a
  withdrawal is final: a later batch's text for that id is left out. A mistaken withdrawal can only
  be made good by filing the text under a new id.
- **Does punctuation break a phrase?** SPEC.md asks only for consecutive words, so it doesn't.
  "shaft the" matches "shaft. The", and "3.5" matches "3-5".

## Rules that must always hold
1. Merging never changes the results of a search.
2. Only the latest committed text of a document can match, and it always can.
3. A withdrawn document never returns.
4. A phrase matches only consecutive words within a single document.
5. A batch or a withdrawal takes effect whole or not at all. Once it's reported, no crash loses it.
6. An interrupted merge picks up at the last saved word.
7. A damaged file is reported, and never gives a wrong answer.
8. An index that an earlier build wrote gives the same answers. The segments' layout and the rules
   for words change only with the number in the manifest's header.

## Other rules
- A word is a run of letters and digits. Case, ligatures, subscripts, full-width forms and soft
  hyphens don't count, but accents do. Nothing is stemmed, and no word is too common to index.
- In Chinese, Japanese, Thai, Lao, Khmer and Myanmar script, each character is a word.
- Matches may overlap: "a a" occurs twice in "a a a".
- An id is any text that isn't empty and has no control character. Ids are compared and sorted by
  their bytes.
- "Latest" means last committed, and within a batch, the last line. So adding an old batch again
  brings its texts back, unless they were withdrawn.
- A batch's text for a withdrawn id is named on standard error. The rest goes in, and the exit code
  is 0.
- Withdrawing an id that was never filed fails, and withdraws none of the others. Withdrawing one
  twice succeeds.
- A passage shows each run of spaces and control characters as one space. `show` changes nothing.
- Only `merge` merges. It takes 4 to 16 segments whose live sizes are within a factor of 3, or else
  one that's more than half dead. A dead text stays on the disk until its segment is merged.
- A merge that meets a damaged file is given up with an error, and the next one starts afresh.
- While a listed segment is missing, `add`, `withdraw` and `merge` fail and change nothing.
- A second `add` waits for the first, and so does a second `merge`. A search never waits, and sees
  the index as it was at one moment.
- A search opens every segment, so it fails if there are more than the system's limit on open
  files. `merge` still works then.
- An index whose header has another number is refused as damaged, and left as it is.
- `create` on an existing index succeeds, and keeps all that's in it.
