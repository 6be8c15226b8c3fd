# Notes

## Open questions
- **Can a withdrawn document be filed again?** SPEC.md says that withdrawn ones never return, so a
  withdrawal is final: a later batch's text for that id is left out. A mistaken withdrawal can only
  be made good by filing the text under a new id.
- **Does punctuation break a phrase?** SPEC.md asks only for consecutive words, so it doesn't.
  "shaft the" matches "shaft. The", and "3.5" matches "3-5".
- **Should symbols that stand for words be searchable?** Today ℃, ㎜, № and the Kangxi radicals that
  text from PDFs often has count as punctuation. So "金属" misses "⾦属", "5mm" misses "5㎜", and
  "5 thick" matches "5㎜ thick". Also "1/2" misses "½", "106" matches "10⁶", and a few letters (ำ, ໜ,
  ゟ) miss their two-part spellings. Normalizing a text before it's split would mend all but "10⁶".
  That needs a format 2 (rule 8), and a better message than "damaged" for another format.
- **Should withdrawals also be kept outside the index?** Restoring a backup, or rebuilding from the
  batches, brings back what was withdrawn since, with no warning. So does putting back an older
  manifest whose segments are all still there, and the next change then removes the newer segments.
- **Must a withdrawn text leave the disk at once?** It can't be found or shown, but it's readable in
  its segment until that's merged, which may be never. `merge --all` removes it.
- **Should a batch say how recent and how long it is?** Today an old batch that's added again
  replaces newer texts, and one that's cut off at the end of a line is taken as whole.
- **Should a lost segment be repairable?** Filing its documents again and merging mends damage to
  its texts or words. But if its file or its ids are lost, every batch and withdrawal may fail until
  a backup is restored.

## Rules that must always hold
1. Merging never changes the results of a search.
2. Only the latest committed text of a document can match, and it always can.
3. A withdrawn document never returns.
4. A phrase matches only consecutive words within a single document.
5. A batch or a withdrawal takes effect whole or not at all. Once it's reported, no crash loses it.
6. An interrupted merge picks up at the last saved word.
7. A damaged file is reported, and never gives a wrong answer.
8. An index that an earlier build wrote gives the same answers. The segments' layout and the rules
   for words change only with the number in the manifest's header.
9. No command changes another copy of the index, even one that shares its files by hard links.

## Other rules
- A word is a run of letters and digits. Case, ligatures, subscripts, full-width forms and soft
  hyphens don't count, but accents do. Nothing is stemmed, and no word is too common to index.
- In Chinese, Japanese, Thai, Lao, Khmer and Myanmar script, each character is a word.
- Matches may overlap: "a a" occurs twice in "a a a".
- An id is any text that isn't empty and has no control character. Ids are compared and sorted by
  their bytes.
- "Latest" means last committed, and within a batch, the last line. So adding an old batch again
  brings its texts back, unless they were withdrawn.
- A batch's text for a withdrawn id is named on standard error. The rest goes in, and the exit code
  is 0.
- Withdrawing an id that was never filed fails, and withdraws none of the others. Withdrawing one
  twice succeeds.
- A passage shows each run of spaces and control characters as one space. `show` changes nothing.
- Only `merge` merges. It takes 4 to 16 segments whose live sizes are within a factor of 3, or else
  one whose documents are more than half dead. A live size is estimated from the share of
  documents that are live.
- A merge that meets a damaged file is given up with an error, and the next one starts afresh.
- While a listed segment is missing, `add`, `withdraw` and `merge` fail and change nothing.
- A second `add` waits for the first, and so does a second `merge`. A search never waits, and sees
  the index as it was at one moment.
- `search` and `show` open every segment, so they fail if there are more than the system's hard
  limit on open files. The other commands still work then.
- Every command refuses an index whose manifest begins with an unknown format's number. It names
  that format, exits with 2 and changes nothing. A first line with no number in its place is damage.
- `create` on an existing index succeeds, and keeps all that's in it.
