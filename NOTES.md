# Notes

## Rules that must always hold
1. After a rewind, I have exactly the records that I had at the commit I chose.
2. If a rewind is killed, it finishes before anything is read. I never see half of one.
3. A rewind doesn't write a page that hasn't changed since its starting interval began.
4. If I ask for a target outside the retained history, I'm refused and my files are untouched. A
   preview doesn't touch them either.
5. A page's earlier image is saved at most once per interval.
6. A commit that I was told of survives a kill or a power cut, and no commit is ever half made.
7. I can always go back as far as the store was told to keep, unless the clock jumps ahead. A jump
   of any size can shorten the reach by that much.
8. After a rewind to a time, every commit that's retained is dated at or before it, and every commit
   that it discarded was dated after it.
9. A time is refused only if it's in the future or no rewind could keep rule 8, and then my files are
   untouched.
10. When a rollout is refused for one of its settings, the key that I'm told of really is wrong.
11. What I'm shown of an earlier commit is exactly what a rewind to it would leave.
12. An undo alters only keys that still hold what its commit gave them, whatever other commands run at
    the same time.
13. Looking, previewing and being refused leave my files as untouched as a rewind's preview does.
14. An undo with `--only` never alters a key outside its prefix.
15. The preview of an undo with `--only` shows exactly what it would change.
16. Only a `set`, `delete` or `apply` that was really made ever expires history.
17. A commit that I was told of is whole in one store, even if its folder was moved meanwhile.
18. A key that's named in a refusal or a conflict reads back, as JSON, as exactly that key.

## Other rules
- Commit 0 is the empty store. A discarded commit's number is never used again, and is refused as a target.
- Every `set`, `delete`, `apply` and `undo` makes a commit, even if it changes no record.
- A time in the future, and one that no retained commit fits, have their own refusals, even if the clock
  went back. Any step back can muddle a time, however small. Equal times are no step.
- A rewind to the latest commit has nothing to write. It succeeds, unless it's by a muddled time.
- Times are the workstation's. If its clock is before the oldest commit, `reach` is negative. Putting
  it right within `--keep` of such a reset costs no history.
- History expires a whole interval at a time, and only when a `set`, `delete` or `apply` starts a new
  one, so a quiet store reaches further back than `--keep`. If an undo starts one, what's too old stays
  until the next. Nothing limits the logs' size.
- Rule 2 comes before rules 4 and 13: even a preview or a refused command first finishes a killed rewind. Until
  someone who may write to the store does that, reads fail.
- Commands wait for each other. Any number may read at once, or one may write. The order isn't strict,
  so a new reader can overtake a waiting writer, and see the records from before its commit. There's no
  time limit, so a command that's suspended holds the others up.
- A commit that's in the log succeeds, with a warning, even if its pages can't be written yet. One
  that exits with 3 may or may not have been made, and `history` tells which. It syncs the newest log
  so that its answer lasts, and fails if it can't. `history KEY` only looks, so it doesn't sync.
- `reach` doesn't look inside the logs. A preview checks only the parts of them that its own rewind
  needs, so it says nothing of another target, or of the pages that it wouldn't write.
- Reads work on a full disk, unless a killed rewind has to be finished. Commits and rewinds need
  some room.
- Damage is reported, and not repaired. A damaged log stops the commits, rewinds and looks at the past
  that need it, but a plain `list` can still copy the records out for a new store, unless a commit's
  pages have to be recovered from that log. Damage to a commit whose checkpoint hadn't begun can't be
  told from a torn write, so it and any later ones are dropped.
- A new log gets the permissions and group of `pages`, and its owner too if root makes the commit.
- A command opens the store's folder once, which may be through a link, and finishes there even if
  it's moved. `apply` reads its rollout first. A link in place of one of the store's files exits with 3.
- `init` refuses a folder that has other data in it.
- Keys, values and notes have to be UTF-8. Keys are compared, and listed, by their bytes.
- `apply` and `undo` name a key alike, in full. Anything that's unsafe to print is a JSON escape in lower
  case, as in `"a\u200f"`, or a pair of them above U+FFFF.
- `apply` names one bad key, and none for a syntax error, a file that isn't UTF-8, or a key with half of
  a surrogate pair.
- `(line N)` follows, except for line 1, the empty key or half of a surrogate pair. It's where the
  value starts, but for a repeated key it's the line of the comma or brace after the value.
- When `get` or `list` refuses a muddled time, it advises `--commit` where a rewind advises `--to`.
- An undo's conflicts follow one line that starts with `settingsdb:`. Each has a line to itself.
- An undo's preview shows the change from today's records to what the undo would leave.
- An undo waits its turn as a writer before it looks at its commit, so without permission to write it
  exits with 3, even where it would be refused.
- An undo's prefix can't be empty, has to be UTF-8, and can only be given once. Otherwise it exits with
  2 before it opens the store.
