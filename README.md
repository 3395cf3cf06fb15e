# settingsdb

settingsdb keeps a workstation's settings, as keys and values that are text of any length. Every change
is a numbered commit. When a bad rollout spoils the settings, you can rewind the store to a recent commit
without fetching a backup. You can also see what a commit changed, and undo that commit alone.

Build it with `stet build`, which writes tmp/main, and put that on your PATH as `settingsdb`. The examples
below run in order from an empty folder. Your times will differ, and so may the size of the logs.

## Rewinding a bad rollout

Make a store in the folder `office`, and commit two rollouts to it. A rollout is a JSON object, which
`apply` commits as one transaction, from a file or from standard input. A `null` deletes its key.

```console
$ settingsdb office init
commit 0
$ echo '{"net/proxy": "good", "sec/lock": "15m", "ui/theme": "light"}' | settingsdb office apply - -m baseline
commit 1
$ echo '{"net/proxy": "broken", "sec/lock": null}' | settingsdb office apply - -m "bad rollout"
commit 2
$ settingsdb office get net/proxy
broken
```

See how far back the store can go, and preview the rewind, which changes nothing.

```console
$ settingsdb office reach
reaches back 0s
oldest:   commit 0 at 2027-01-08T15:03:20.475585Z
latest:   commit 2 at 2027-01-08T15:03:20.495035Z "bad rollout"
logs:     1 interval in 370 bytes
interval: 5m or 1,000 commits
keep:     24h
$ settingsdb office history
commit 0 at 2027-01-08T15:03:20.475585Z
commit 1 at 2027-01-08T15:03:20.483658Z "baseline"
commit 2 at 2027-01-08T15:03:20.495035Z "bad rollout"
$ settingsdb office rewind --to 1 --preview
would rewind to commit 1 at 2027-01-08T15:03:20.483658Z "baseline"
starting from commit 0 at 2027-01-08T15:03:20.475585Z
images restored:   0
commits replayed:  1
commits discarded: 1
pages written:     1 of 2
pages removed:     0
```

Then rewind. **This discards the later commits for good,** and can't be undone.

```console
$ settingsdb office rewind --to 1
rewound to commit 1 at 2027-01-08T15:03:20.483658Z "baseline"
starting from commit 0 at 2027-01-08T15:03:20.475585Z
images restored:   0
commits replayed:  1
commits discarded: 1
pages written:     1 of 2
pages removed:     0
$ settingsdb office list
{
  "net/proxy": "good",
  "sec/lock": "15m",
  "ui/theme": "light"
}
```

In place of `--to`, you can give `--ago 1h` or `--at 2027-01-08T09:00:00Z`. A time picks the
highest-numbered retained commit that's dated at or before it. If a lower-numbered one is dated after it,
the clock has muddled that time, and it's refused, so choose a commit from `history` instead. Any other
time goes by the dates as they stand, even 1970. If the clock has been wrong, preview first.

`init` takes `--keep` (24h), which is how far back the store has to reach. It saves a page's earlier image
at most once in an interval, which ends after `--interval` (5m) or `--interval-commits` (1000). Shorter
intervals save more images and replay less.

## Finding a bad rollout

This time, someone changes a setting after the rollout, so a rewind would lose their work. The rollout is
commit 3, since a discarded commit's number is never used again.

```console
$ echo '{"net/proxy": "broken", "sec/lock": "5m", "ui/theme": "dark"}' | settingsdb office apply - -m "second try"
commit 3
$ settingsdb office set ui/theme blue
commit 4
$ settingsdb office history net/proxy
commit 1 at 2027-01-08T15:03:20.483658Z "baseline"
commit 3 at 2027-01-08T15:03:20.538177Z "second try"
$ settingsdb office show 3
{
  "net/proxy": {"from": "good", "to": "broken"},
  "sec/lock": {"from": "15m", "to": "5m"},
  "ui/theme": {"from": "light", "to": "dark"}
}
$ settingsdb office get net/proxy --commit 1
good
```

`get` and `list` take `--commit`, `--at` or `--ago`. They pick and refuse targets as a rewind does, and
answer as they would after it. `diff` prints the same form as `show`, for two commits, or for one against
the latest. An absent key is `null` there, and setting a key to the value that it had is no change.

The oldest retained commit has nothing before it, so `show` and `undo` refuse it, and `history KEY` never
lists it. Looking and previewing need no more permission or room than `get` does.

## Undoing it alone

`undo N` makes one new commit, and discards nothing. Of the keys that N changed, it puts back those that
still hold what N gave them, and leaves those that are already as they were before N. Any other key that N
changed is a conflict. Then `undo` commits nothing, and names those keys on standard error, but never
their values.

```console
$ settingsdb office undo 3
settingsdb: these keys have changed again, so it takes --keep-later to undo the rest:
"ui/theme"
```

`--only PREFIX` undoes one group of keys. The others keep today's values, never stop the undo and are
never named. A preview shows the change from today's records to what the undo would leave.

```console
$ settingsdb office undo 3 --only net/ --preview
{
  "net/proxy": {"from": "broken", "to": "good"}
}
$ settingsdb office undo 3 --only net/
commit 5
```

`--keep-later` leaves the conflicts alone, and undoes the rest. An undo never overwrites later work, so
give `diff` the commit before the rollout to see what still differs.

```console
$ settingsdb office undo 3 --keep-later
settingsdb: these keys have changed again, so the undo leaves them alone:
"ui/theme"
commit 6
$ settingsdb office diff 1
{
  "ui/theme": {"from": "light", "to": "blue"}
}
```

- An undo's commit is noted `undo N`, or `undo N only PREFIX`, unless you give `-m`. It can be undone or
  rewound like any other.
- A prefix matches as it does for `list PREFIX`, so `net` also covers `network/name`. A key that N didn't
  change keeps today's value and is no conflict, even under the prefix.
- An undo never expires history, so every group of an old rollout stays in reach until the next `set`,
  `delete` or `apply`.

## Using it in a script

- `delete KEY` removes one setting, and `--help` lists every command. What `list` prints can be given to
  `apply`.
- If a setting is wrong, `apply` commits nothing, and names its key but never its value, as in
  `"net/port": must be a string (line 3)`.
- It exits with 1 for a refusal, a missing key or a missing store, so only the message tells an unset key
  from a wrong path. It exits with 2 for bad arguments or input, and 3 for a failing disk or a damaged
  store. If only its output is lost, the work is still done, and it exits with 101, or 141 for a closed pipe.
- Put `--` before a key or a value that starts with a dash. Without it, `set flags -h` prints the help,
  commits nothing and exits with 0. For such a prefix, write `--only=-x`.
- A repeated option takes its last value, even `--to`. Only a second `--only` is refused.

## Limits

- **If the clock jumps ahead, by any amount, the reach can shrink by that much,** since that can't be
  told from time passing. Only a `set`, `delete` or `apply` expires anything, so put the clock right
  before the next one. Where clocks can't be trusted, give `init` a longer `--keep`, or copy the idle
  store's folder before a rollout. What has expired can only come back from such a copy.
- **Copy or restore only a whole store, while it's idle.** Files from different moments aren't detected,
  and can give wrong answers.
- **A rewind needs some room on the disk, and none is reserved.** On a full disk its preview can succeed
  while it exits with 3. Free enough for the rollout's pages and a copy of the newest log, and run it
  again. Don't delete the store's own logs to make room. A commit can't count on their room either, since
  it expires history only once it's made.
- **After a failed sync, what `history` says is only certain once another commit succeeds.** Until then,
  a power cut can lose a commit that it lists but that was never acknowledged. Once the disk is sound,
  make an empty commit with `echo '{}' | settingsdb office apply -`, and then read `history`.
- **A long value slows the keys beside it.** A small commit there can be slow, and can log all of that
  value. Deleting many keys just after one is slow too.

## How it works

A store is a folder:

| File | What it holds |
|-|-|
| `pages` | The records, in a B+ tree of 4 KiB pages. |
| `NUMBER.log` | One interval: each commit's redo, and a page's earlier image at its first change. |
| `control` | The policy, the retained intervals, the checkpoint, and any unfinished checkpoint or rewind. |

A commit that starts an interval is written to a new log. One save of `control` then lists that log and
drops any expired ones, so history expires only if the commit is made.

A rewind starts from the last interval that began at or before its target. For each page that changed
after the target, it takes the earliest image since that interval began, and replays the page's redo
up to the target. It then notes the target in `control`, overwrites the pages, and cuts the logs. If
it's killed after that note, the next command finishes it before reading anything.

Looking at an earlier commit rebuilds the same pages, and keeps them in memory. Comparing two commits
reads both trees' branches, and decodes only the leaves that differ. `history KEY` goes back to the
oldest commit in memory, and replays all the retained redo once. It reads a node of the tree again only
if that node has changed.

The engine is src/store.stet and its parts: `create`, `Store` for reading, and `Writer` for `commit`,
`checkpoint` and `rewind`. src/main.stet drives it.

On a million records (68 MB of pages), `get` took 1 ms, `set` 4 ms, a rollout that changed them all
1 s and 450 MB of memory, and rewinding that under half a second. A commit or a rewind holds the pages
that it changes in memory, and `list` holds its output.

There, `list` took 200 ms. With few changes since the commit, a past `get` took 2 ms, `show` and `diff`
about 5 ms, and `undo` 12 ms, with or without `--only`. A change that's only near the end of a value
longer than a page can add up to 20 ms. `show` of a rollout that changed them all took 0.6 s and
460 MB, and `history KEY` over 10,000 small commits under half a second, even beside a 10 MB value.

## What's proved

Each heading is a rule in NOTES.md, and the lines under it say which part is proved. They share these gaps:

- Each proof is about one call, and none models a crash.
- They suppose that the files in the store's folder belong together, and that nothing else changes them.
- What's proved of the stored data stops at pages. The B+ tree that keeps records in them is only tested.
- Reading the options and rollouts, and laying out what's printed, are only tested.

A checkpoint, below, is the step that writes logged commits to the page file.

**1. A rewind is exact.**
- A commit's log entry truly records each page that it changed: an image is the page that it replaced,
  and the redo turns that page into the new one.
- If the logs hold such entries, the pages that a rewind rebuilds, written over those of any later
  commit, give exactly the target's pages. It leaves out no interval, and writes every one of those
  pages to its own block before it syncs.
- A writer whose commit failed as it was being logged refuses to rewind, commit or checkpoint.
- That a log's entries read back as they were written, and that the page file holds the latest
  commit's pages from one command to the next, are only tested.

**2. A killed rewind is finished first.**
- A rewind saves its target before it overwrites pages, syncs before it records that it's done, and
  cuts the logs last. A store is never opened with a rewind still marked as unfinished.
- Given its target, finishing a rewind is exact in the sense of rule 1, and relies on no page of the
  file. That the next command finishes it with the target that was saved is only tested.

**3. Unchanged pages aren't written.**
- A rewind restores only pages that the logs list as changed after its target. That a commit lists
  only pages that really differ is only tested. If a checkpoint was left unfinished, the rewind writes
  those pages too, first.

**4. A target that's out of reach is refused, and untouched.**
- Of the commits in the retained logs, a rewind or a preview picks the last with the number asked for,
  or the last at or before the time. It says that the target is out of reach only if there's none.
- Once the store is open, a preview only reads, and a rewind writes nothing until it has found its
  target and rebuilt every page.
- These are only tested: reading the commits from the logs, refusing a future time, that opening the
  store for a preview or a refusal changes no file, and that a sound store is never reported as damaged.

**5. One image per interval.**
- Given the interval's earlier entries, a commit saves a page's image just when the page existed and
  hadn't yet changed in the interval.

**6. Commits last.**
- A commit succeeds only after its log has been added to and synced, and, if the log is new, listed in
  `control`. Reads get just the changed pages that it logged.
- After a crash, a commit that's only in the log is accepted only once that log and the folder are
  synced. The pages that are rebuilt for it are exact, in the sense of rule 1, and the log is saved afresh
  before they're written.
- A checkpoint doesn't rely on pages that a failed one added to the file, and syncs before it's recorded.
- A checkpoint saves its commit's number before it overwrites pages, and a store with that note never
  opens at an earlier commit.
- Telling a whole entry from a torn one, and that reads after a crash always get the rebuilt pages, are
  only tested.

**7. The reach is kept.**
- If a commit expires any history, the oldest commit left in `control` is at least `--keep` old, by
  the times that the clock gave. That this holds in true time across a reset is only tested.
- A rewind never changes the oldest. Clearing up removes only logs that `control` doesn't list, and
  cuts the newest only where `control` says that the checkpoint ends.

**8 and 9. A rewind to a time keeps just the commits up to it.**
- If a rewind to a time, or its preview, succeeds, every retained commit up to the one that it picks is
  dated at or before that time, and every later one after it. It says that the clock went back only if
  no choice of commit could do that.
- That supposes that the logs are in order: each starts where the last one ended, numbers rise, and
  times go back only at a log's first entry. That a commit keeps a log's times in that order is proved.
  The rest of the order is only tested. Rule 4 has what's proved of a refusal's files.

**11. What's shown of an earlier commit is what a rewind would leave.**
- Looking back picks a commit, and refuses a target as out of reach or muddled, by the same rules as a
  rewind in 4, 8 and 9. The pages that it lays over the file are exact in the sense of rule 1.
- Comparing two commits, that `show` and `undo` compare N with the commit just before it, and finding a
  key's history are only tested.

**12. An undo spares later work.**
- Given what a commit changed and what has changed since, an undo's plan puts back just the keys that
  hold what the commit gave them. Its conflicts are just those that hold neither that nor their earlier
  value, and it's refused for them only without `--keep-later`. Finding those changes is only tested.
- An undo takes the writer's lock once, and makes its plan after that. It makes at most one commit,
  of just that plan. That the lock keeps other commands out until then is only tested.

**13. Looking, previewing and being refused touch nothing.**
- Once the store is open, looking back, comparing, finding a key's history and planning an undo only
  read. An undo's preview never commits, and a real one writes nothing until its plan has been
  accepted, except to finish a killed rewind. That opening the store changes no file is only tested.

**14. An undo with `--only` stays under its prefix.**
- Every key in the transaction that it commits starts with the prefix that was typed, and so does every
  conflict. Of the changes that were found for the commit, it plans for all of those under the prefix.

**15. Its preview shows what it would change.**
- A preview and a real undo ask for a plan with the same commit, prefix and `--keep-later`. The preview
  prints that plan's changes, and any commit that the real undo makes has just those changes.
- That a store gives both the same plan, and that an undo which succeeds has made its commit, are only
  tested.

**16. Only a `set`, `delete` or `apply` that was made expires history.**
- No other command, apart from `init`, saves a `control` whose oldest commit differs from the one that
  it read. Those three save one only after their commit has been added to a log and synced.
- That history has expired after a kill or a failure only if the commit then reads back is only tested.

**17. A commit is whole in one store, even if its folder is moved.**
- A command opens the store's folder at most once. Apart from reading a rollout, it reaches files only
  through that open folder. That this keeps it in one store as the folder moves is only tested.

## What's only tested or checked

- **Tested:** that the parts add up to exactly the chosen commit's records, and every count in a
  preview. Random commits and rewinds are compared with a plain map, and with a byte-for-byte copy of
  the page file at each commit.
- **Tested:** that the proved order of writes is enough to survive kills, power cuts, torn writes and
  failing disks during commits, rewinds and recovery, singly and in long runs with a clock that jumps.
  test/killed.sh kills the real program as it rewinds a million records.
- **Tested:** what `get`, `list`, `diff`, `show`, `history KEY` and `undo` find, against a plain map of
  each commit in random histories, and undos that race other commands or meet faults. test/undo.sh
  runs them on a million records, and slow/history.sh, which the gate leaves out, on 10,000 commits.
- **Tested:** `undo --only`, against those plain maps, in races and on a million records.
- **Tested:** rule 10, that the key which `apply` names is a wrong one, and that no value is shown, on
  random rollouts with awkward keys.
- **Tested:** rule 18, that `apply` and `undo` name a key alike and that it reads back, on random keys and
  on every character that's unsafe to print.
- **Tested:** swapping the store's folder before each of a command's file operations. test/moved.sh swaps
  it under the real program, as it commits a million settings.
- **Tested:** how much `history KEY` reads, as keys come and go among long values. test/wallpaper.sh times
  it over 1,000 commits, and slow/wallpaper.sh over 10,000.
- **Tested:** damaged files, commands that run at once and take turns, the files' permissions, and
  what the commands print.
- **Checked at run time:** the checksum of each page, image, redo, index and control file that's read,
  and of a page after each step of a replay. Also that no page is waiting for a checkpoint when a
  rewind overwrites the file.
