# Reviews

## 2027-01-08, at 05fa356

### Bugs, worst first

**1. Swapping the store's folder during a commit loses the commit, and both folders then answer wrongly
with no warning.** big.json sets `k0` to `k999999` to `new!`.

    settingsdb office init; settingsdb office set k1 good; cp -a office spare
    settingsdb office apply big.json &
    sleep 0.45; mv office old; mv spare office; wait    # any time before it starts to write

- Right: the commit is whole in one of the folders, or it fails (rule 6), and a rewind gives its
  commit's records or reports damage (rule 1).
- Seen, in all 5 runs that swapped in time: `apply` prints `commit 2` and exits with 0. In `office`,
  `history` lists commit 2, but `get k1` prints `good` and `show 2` prints `{}`. In `old`, `history` ends
  at commit 1 and `rewind --to 1` succeeds, but `get k1` prints `new!`. Every command exits with 0.

**2. Undoing one group of an older rollout destroys the history that its other groups need.** These
times stand for the defaults, with a rollout on Friday that's undone on Monday.

    settingsdb office init --keep 2s --interval 1s
    echo '{"net/a": "good", "sec/a": "good"}' | settingsdb office apply -
    echo '{"net/a": "bad", "sec/a": "bad"}' | settingsdb office apply -
    sleep 3
    settingsdb office undo 2 --only sec/ --preview      # succeeds
    settingsdb office undo 2 --only net/                # commit 3, with no warning
    settingsdb office undo 2 --only sec/

- Right: `commit 4`, with `sec/a` back to `good`. The ticket says "Afterwards I can undo another group of
  the same commit, or the rest of it", and README.md's example does so.
- Seen: it exits with 1, "that's the oldest retained commit". `undo 2`, `rewind --to 1` and
  `get sec/a --commit 1` are refused too, so the good value is gone for good. NOTES.md does say that an
  undo can expire old history, but that line is older than `--only`, and README.md doesn't warn of this.

**3. `history KEY` takes minutes if the store has a long value and another key comes and goes.** Apply
`net/proxy`, `ui/theme` and a `ui/wallpaper` of 10 MB. Then run `set agent/busy 1` and `delete agent/busy`
5,000 times each, in turn, and ask for `history ui/wallpaper`.

- Right: under half a second, which README.md gives for 10,000 small commits. Its ticket asked for
  "seconds at most". With `set agent/busy 0` in place of the delete, it takes 0.23 s.
- Seen: the right line, after 259 s, and 299 s in a second run. `history vpn/name`, a key that was never
  set, took 210 s.

**4. `apply` doesn't always name a bad key as a JSON string.** Apply `{"a\u200f": 1}`, whose key ends in a
right-to-left mark.

- Right: `"a\u200f": must be a string`. NOTES.md promises a JSON string, as an undo's conflicts are.
- Seen: `"a\xe2\x80\x8f": must be a string`, which isn't JSON. U+007F, U+0085 and U+202E go the same way.

### Gaps for the owner to decide

- **Files from different moments pass as a sound store.** `cp office/* copy/` during commits gave half of
  a commit in 3 of 6 copies, with exit 0. README.md only says to copy an idle store. With an older
  `pages` put back, `get` gives old values. With an older `control`, `rewind --to 1` succeeds, leaves
  commit 3's records, and deletes the newer logs.
- **`undo N --only net/` leaves a later commit's `net/` key, and doesn't name it,** so `list net/` isn't
  what the ticket asked for. This is the open question in NOTES.md.
- **A preview checks only what that rewind needs,** though NOTES.md says that it shows whether the logs
  are sound. With a byte wrong in commit 1's redo, `--to 0` previews well and `--to 1` fails. With `pages`
  cut short, a rewind succeeds and discards commits, and only the next `list` reports damage. `reach`
  still gives the full span when the oldest log is empty.
- **One byte cut from the newest log stops every commit and rewind,** and only `list` into a new store
  gets past it. If that commit's checkpoint hadn't begun, it's dropped in silence instead, even though
  `get` has shown it, and its number is used again.
- **Nothing limits the logs, and a small commit can log a long value that it didn't change.** With a
  1 MB `desktop/wallpaper` as the first key, setting and deleting `agent/busy` 200 times made 204 MB of
  logs. With `sync/busy` it made 1 MB.
- **A lock has no time limit.** While another program held a `flock` on the folder, which needs only
  permission to read it, `get` waited until I stopped it.
- **`set flags -h` prints the help, commits nothing and exits with 0,** which a script takes for success.
  README.md does say to put `--` first.

### What else was tried, with no fault found

- 379 random histories (82,000 commands) against plain maps: `apply`, `rewind`, past `get` and `list`,
  `diff`, `show`, `history KEY`, and `undo` with every mix of its options. They had odd and long keys,
  values around a page's size, and killed commits and rewinds. No undo's preview or refusal changed a file.
- 250 stores with a file cut short, missing or with a bit flipped. No command gave a wrong answer.
- Undos racing a `set`, `list | apply -` on one store, a store through a link and inside another, a
  limit on file sizes, a 200 MB value, extreme numbers, times and policies, and malformed rollouts.
- The two clock limits that the owner has accepted act as README.md says, in a scratch build that
  shifted commits' dates. Power cuts and failed syncs weren't tried.

## 2027-01-08, second review, at f147e06

The code is the same as in the review above, so its bugs still stand. These are numbered on from them.

### Bugs, worst first

**5. An undo that fails commits nothing, but destroys the values that it was to put back.** The times
stand for the defaults, with a rollout on Friday that's undone on Monday. The limit stands for a full disk.

    settingsdb office init --keep 2s --interval 1s
    settingsdb office set proxy good; settingsdb office set proxy bad
    sleep 3
    settingsdb office undo 2 --preview          # "bad" to "good"
    (ulimit -f 1; settingsdb office undo 2)     # exits with 3
    settingsdb office undo 2

- Right: `commit 3`, with `proxy` back to `good`. No commit was made in between, README.md says "Only
  commits expire anything", and a commit is never half made (rule 6).
- Seen: it exits with 1, "that's the oldest retained commit". `history` lists only commit 2, `proxy` is
  `bad`, `rewind --to 1` is refused, and `good` is in none of the files. An injected ENOSPC does the same,
  and so did Ctrl-C in the last 15 ms or so before the commit, in an undo of 100,000 keys. Unlike bug 2,
  it takes no `--only` and no successful commit.

**6. A clock that's ahead by less than `--keep` expires history too.** With the defaults, `init` at 05:30,
`set proxy good` at 06:30, `set proxy bad` at 08:30 and `set theme dark` at 09:30. At 11:30, run
`set theme light` with the clock 23 hours ahead. Put the clock right, and run `rewind --to 1`.

- Right: it rewinds to commit 1, which is five hours old. Rule 7 promises 24 hours "unless the clock jumps
  ahead by more", and that's the only jump that the owner accepted or README.md's limits warn of.
- Seen: it exits with 1, as does `undo 2`. Commits 0 to 2 are gone for good, with no warning. A clock that
  was 12 hours ahead, as when AM and PM are mixed up, likewise lost commits that were 16 and 20 hours old.
  (The program was the committed one, with its clock shifted from outside.)

**7. A store can't be named with a path that ends in `/.`.** Run `settingsdb office/. list`.

- Right: the records, as for `office`, `office/`, `office/./` or `.`.
- Seen: exit 3, which means a failing disk or a damaged store, and "(an invalid path, such as one with a
  name that's empty, . or .., or contains a slash)". `settingsdb new/. init` makes the folder and then fails.

**8. A new reader can overtake a waiting writer.** With `p` set to `old`, suspend a large `apply` once it
has the lock. Start `get p`, `set p new` and `get p`, 0.3 s apart, and then resume the `apply`.

- Right: the second `get` prints `new`. NOTES.md says "New readers wait behind a waiting writer."
- Seen: `old`, in 5 of 5 runs. The writer does get its turn afterwards.

**9. An undo names the wrong conflict if the key has a character from U+10FE80 to U+10FEFF.** Apply
`{"a\udbff\ude80": "1"}`, then the same with `"2"`, and run `undo 1`.

- Right: `"a\udbff\ude80"`, since each conflict is named as a JSON string.
- Seen: `"a\u10fe80"`, which reads back as another key, with U+10FE and `80`. These 128 are for private
  use, and every other character came out right.

### Gaps for the owner to decide

- **Deleting many keys that sort just after a long value is slow, and holds up every reader.** With a
  200 MB `desktop/wallpaper`, undoing a rollout that added 8,000 `net/` keys of 100 bytes took 33 s. With
  the value at `ui/wallpaper` it took 0.03 s. At 10 MB it took 0.75 s.
- **A repeated target isn't refused.** `rewind --to 1 --to 2` takes the last, though a rewind can't be
  undone, and `--to` with `--ago`, or a second `--only`, exits with 2.
- **`get` exits with 1 both for a missing key and for a missing store,** so a script that falls back on a
  default can't tell an unset key from a wrong path.

### What else was tried, with no fault found

- 15,851 runs with a fault injected at one system call after another: EIO (failed syncs included), a disk
  that stays full, EINTR and kills. They covered `apply`, `rewind`, `undo` and five reading commands, in and
  at the end of an interval, at expiry, and after a killed commit or rewind. The records were always those
  from before or after, no acknowledged commit was lost, and every retained commit still read right. Bug 5
  came from these. Power cuts weren't tried, nor a failed sync that really loses its data.
- Up to 32 writers, or 16 readers and 2 writers, in a loop. No command took as long as a second.
- A 2.2 GB value overwritten and rewound, 20,000 keys of 5 KB, a million conflicts, 6,000 intervals, 6,000
  commits in one interval, and every Unicode character through `apply` and `list`.
- Odd folder names, arguments that look like options or commands, closed and full standard streams, a
  rollout from a pipe or with a byte-order mark, and root's commits to another's store under `umask 077`.
  A store's file that's a link out of its folder is refused with 3.
