# Notes

## Rules that must always hold
1. After a rewind, I have exactly the records that I had at the commit I chose. What I'm shown of an
   earlier commit is exactly what a rewind to it would leave.
2. If a rewind is killed, it finishes before anything is read. I never see half of one.
3. A rewind doesn't write a page that hasn't changed since its starting interval began.
4. A target outside the retained history is refused. Looking, previewing and being refused leave my files
   untouched, except that any command first finishes a killed rewind.
5. A page's earlier image is saved at most once per interval.
6. No commit is ever half made. One that I was told of survives a kill or a power cut, and is whole in one
   store even if its folder was moved meanwhile.
7. I can always go back as far as the store was told to keep, less any jump ahead by the clock. Only a
   `set`, `delete` or `apply` that was really made ever expires history.
8. After a rewind to a time, every commit that's retained is dated at or before it, and every commit that
   it discarded was dated after it. A time is refused only if it's in the future or no rewind could do that.
9. A key that's named in a refusal or a conflict reads back, as JSON, as exactly that key. When a rollout
   is refused for one of its settings, that key really is wrong.
10. An undo alters only keys that still hold what its commit gave them, whatever other commands run at the
    same time. With `--only`, it alters none outside its prefix, and its preview shows exactly what it
    would change.

## Other rules

### Commits and targets
- Commit 0 is the empty store. `init` refuses a folder that has other data in it.
- Every `set`, `delete`, `apply` and `undo` makes a commit, even if it changes no record.
- Keys, values and notes have to be UTF-8. Keys are compared, and listed, by their bytes.
- A discarded commit is refused as a target. A rewind to the latest commit has nothing to write, and
  succeeds unless it's by a muddled time.
- An undo's prefix can't be empty, and has to be UTF-8. A bad or repeated one exits with 2 before the
  store is opened.

### Time and expiry
- A time in the future, and one that no retained commit fits, have their own refusals, even if the clock
  went back. Any step back can muddle a time, however small. Equal times are no step.
- Times are the workstation's. If its clock is before the oldest commit, `reach` is negative. Putting
  it right within `--keep` of such a reset costs no history.
- History expires a whole interval at a time, and only as a new one starts, so a quiet store reaches
  further back than `--keep`. If an undo starts one, what's too old stays until the next. Nothing limits
  the logs' size.

### Waiting, files and permissions
- Commands wait for each other. Any number may read at once, or one may write. The order isn't strict,
  so a new reader can overtake a waiting writer, and see the records from before its commit. There's no
  time limit, so a command that's suspended holds the others up.
- `apply` reads its rollout before it opens the store. An undo waits its turn as a writer before it looks
  at its commit, so without permission to write it exits with 3, even where it would be refused.
- The store's folder may be reached through a link. A link in place of one of its files exits with 3.
- A new log gets the permissions and group of `pages`, and its owner too if root makes the commit.

### Failures and damage
- Reads work on a full disk. But after a killed rewind, they fail until someone who may write to the
  store has the room to finish it.
- A commit that's in the log succeeds, with a warning, even if its pages can't be written yet. One
  that exits with 3 may or may not have been made, and `history` tells which. It syncs the newest log
  so that its answer lasts, and fails if it can't. `history KEY` doesn't sync.
- `reach` doesn't look inside the logs. A preview checks only the parts of them that its own rewind
  needs, so it says nothing of another target, or of the pages that it wouldn't write.
- Damage is reported, and not repaired. A damaged log stops the commits, rewinds and looks at the past
  that need it, but a plain `list` can still copy the records out for a new store, unless a commit's
  pages have to be recovered from that log. Damage to a commit whose checkpoint hadn't begun can't be
  told from a torn write, so it and any later ones are dropped.

### Messages
- A muddled time's refusal advises `--to` for a rewind, and `--commit` for `get` or `list`.
- `apply` and `undo` name a key alike, in full. Anything that's unsafe to print is a JSON escape in lower
  case, as in `"a\u200f"`, or a pair of them above U+FFFF.
- `apply` names one bad key, and none for a syntax error, a file that isn't UTF-8, or a key with half of
  a surrogate pair.
- `(line N)` follows that key, except for line 1, the empty key or half of a surrogate pair. It's where
  the value starts, but for a repeated key it's the line of the comma or brace after the value.
