# Notes

## Open questions
- **Should a rewind be undoable?** The spec doesn't say. Here it isn't: the commits after the target
  are discarded for good, so preview first.
- **How long is an interval, and how much history is retained?** Both are chosen when a store is
  made. By default an interval ends after 5 minutes or 1,000 commits, and 24 hours are retained.

## Rules that must always hold
1. After a rewind, I have exactly the records that I had at the commit I chose.
2. If a rewind is killed, it finishes before anything is read. I never see half of one.
3. A rewind doesn't write a page that hasn't changed since its starting interval began.
4. If I ask for a target outside the retained history, I'm refused and my files are untouched. A
   preview doesn't touch them either.
5. A page's earlier image is saved at most once per interval.
6. A commit that I was told of survives a kill or a power cut, and no commit is ever half made.
7. I can always go back as far as the store was told to keep.
