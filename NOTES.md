# Notes

## Open questions
- **Can a withdrawn document be filed again?** SPEC.md says that withdrawn ones never return, so a
  withdrawal is final: a later batch's text for that id is left out. A mistaken withdrawal can only
  be made good by filing the text under a new id.
- **Does punctuation break a phrase?** SPEC.md asks only for consecutive words, so it doesn't.
  "shaft the" matches "shaft. The", and "3.5" matches "3-5".

## Rules that must always hold
1. Merging never changes the results of a search.
2. Only the latest committed text of a document can match, and it always can.
3. A withdrawn document never returns.
4. A phrase matches only consecutive words within a single document.
5. A batch or a withdrawal takes effect whole or not at all. Once it's reported, no crash loses it.
6. An interrupted merge picks up at the last saved word.
7. A damaged file is reported, and never gives a wrong answer.
