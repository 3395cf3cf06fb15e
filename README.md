# settingsdb

settingsdb keeps a workstation's settings, as keys and values that are text of any length. Every change
is a numbered commit. When a bad rollout spoils the settings, you can rewind the store to a recent commit
without fetching a backup. You can also see what a commit changed, and undo that commit alone.

Build it with `stet build`, which writes tmp/main, and put that on your PATH as `settingsdb`. The examples
below run in order from an empty folder. Your times will differ, and so may the size of the logs.

## Rewinding a bad rollout

Make a store in the folder `office`, and commit two rollouts to it. A rollout is a JSON object, which
`apply` commits as one transaction, from a file or from standard input. A `null` deletes its key.

```console
$ settingsdb office init
commit 0
$ echo '{"net/proxy": "good", "sec/lock": "15m", "ui/theme": "light"}' | settingsdb office apply - -m baseline
commit 1
$ echo '{"net/proxy": "broken", "sec/lock": null}' | settingsdb office apply - -m "bad rollout"
commit 2
$ settingsdb office get net/proxy
broken
```

See how far back the store can go, and preview the rewind, which changes nothing.

```console
$ settingsdb office reach
reaches back 0s
oldest:   commit 0 at 2027-01-08T15:03:20.475585Z
latest:   commit 2 at 2027-01-08T15:03:20.495035Z "bad rollout"
logs:     1 interval in 370 bytes
interval: 5m or 1,000 commits
keep:     24h
$ settingsdb office history
commit 0 at 2027-01-08T15:03:20.475585Z
commit 1 at 2027-01-08T15:03:20.483658Z "baseline"
commit 2 at 2027-01-08T15:03:20.495035Z "bad rollout"
$ settingsdb office rewind --to 1 --preview
would rewind to commit 1 at 2027-01-08T15:03:20.483658Z "baseline"
starting from commit 0 at 2027-01-08T15:03:20.475585Z
images restored:   0
commits replayed:  1
commits discarded: 1
pages written:     1 of 2
pages removed:     0
```

Then rewind. **This discards the later commits for good,** and can't be undone.

```console
$ settingsdb office rewind --to 1
rewound to commit 1 at 2027-01-08T15:03:20.483658Z "baseline"
starting from commit 0 at 2027-01-08T15:03:20.475585Z
images restored:   0
commits replayed:  1
commits discarded: 1
pages written:     1 of 2
pages removed:     0
$ settingsdb office list
{
  "net/proxy": "good",
  "sec/lock": "15m",
  "ui/theme": "light"
}
```

In place of `--to`, you can give `--ago 1h` or `--at 2027-01-08T09:00:00Z`. A time picks the
highest-numbered retained commit that's dated at or before it. If a lower-numbered one is dated after it,
the clock has muddled that time, and it's refused, so choose a commit from `history` instead. Any other
time goes by the dates as they stand, even 1970. If the clock has been wrong, preview first.

`init` takes `--keep` (24h), which is how far back the store has to reach. It saves a page's earlier image
at most once in an interval, which ends after `--interval` (5m) or `--interval-commits` (1000). Shorter
intervals save more images and replay less.

## Finding a bad rollout

This time, someone changes a setting after the rollout, so a rewind would lose their work. The rollout is
commit 3, since a discarded commit's number is never used again.

```console
$ echo '{"net/proxy": "broken", "sec/lock": "5m", "ui/theme": "dark"}' | settingsdb office apply - -m "second try"
commit 3
$ settingsdb office set ui/theme blue
commit 4
$ settingsdb office history net/proxy
commit 1 at 2027-01-08T15:03:20.483658Z "baseline"
commit 3 at 2027-01-08T15:03:20.538177Z "second try"
$ settingsdb office show 3
{
  "net/proxy": {"from": "good", "to": "broken"},
  "sec/lock": {"from": "15m", "to": "5m"},
  "ui/theme": {"from": "light", "to": "dark"}
}
$ settingsdb office get net/proxy --commit 1
good
```

`get` and `list` take `--commit`, `--at` or `--ago`. They pick and refuse targets as a rewind does, and
answer as they would after it. `diff` prints the same form as `show`, for two commits, or for one against
the latest. An absent key is `null` there, and setting a key to the value that it had is no change.

The oldest retained commit has nothing before it, so `show` and `undo` refuse it, and `history KEY` never
lists it. Looking and previewing need no more permission or room than `get` does.

## Undoing it alone

`undo N` makes one new commit, and discards nothing. Of the keys that N changed, it puts back those that
still hold what N gave them, and leaves those that are already as they were before N. Any other key that N
changed is a conflict. Then `undo` commits nothing, and names those keys on standard error, one to a line,
but never their values.

```console
$ settingsdb office undo 3
settingsdb: these keys have changed again, so it takes --keep-later to undo the rest:
"ui/theme"
```

`--only PREFIX` undoes one group of keys. The others keep today's values, never stop the undo and are
never named. A preview shows the change from today's records to what the undo would leave.

```console
$ settingsdb office undo 3 --only net/ --preview
{
  "net/proxy": {"from": "broken", "to": "good"}
}
$ settingsdb office undo 3 --only net/
commit 5
```

`--keep-later` leaves the conflicts alone, and undoes the rest. An undo never overwrites later work, so
give `diff` the commit before the rollout to see what still differs.

```console
$ settingsdb office undo 3 --keep-later
settingsdb: these keys have changed again, so the undo leaves them alone:
"ui/theme"
commit 6
$ settingsdb office diff 1
{
  "ui/theme": {"from": "light", "to": "blue"}
}
```

- An undo's commit is noted `undo N`, or `undo N only PREFIX`, unless you give `-m`. It can be undone or
  rewound like any other.
- A prefix matches as it does for `list PREFIX`, so `net` also covers `network/name`. A key that N didn't
  change keeps today's value and is no conflict, even under the prefix.
- An undo never expires history, so every group of an old rollout stays in reach until the next `set`,
  `delete` or `apply`.

## Using it in a script

- `delete KEY` removes one setting, and `--help` lists every command. What `list` prints can be given to
  `apply`.
- If a setting is wrong, `apply` commits nothing, and names its key but never its value, as in
  `"net/port": must be a string (line 3)`.
- It exits with 1 for a refusal, a missing key or a missing store, so only the message tells an unset key
  from a wrong path. It exits with 2 for bad arguments or input, and 3 for a failing disk or a damaged
  store. If only its output is lost, the work is still done, and it exits with 101, or 141 for a closed pipe.
- Put `--` before a key or a value that starts with a dash. Without it, `set flags -h` prints the help,
  commits nothing and exits with 0. For such a prefix, write `--only=-x`.
- A repeated option takes its last value, even `--to`. Only a second `--only` is refused.

## Limits

- **If the clock jumps ahead, by any amount, the reach can shrink by that much,** since that can't be
  told from time passing. Only a `set`, `delete` or `apply` expires anything, so put the clock right
  before the next one. Where clocks can't be trusted, give `init` a longer `--keep`, or copy the idle
  store's folder before a rollout. What has expired can only come back from such a copy.
- **Copy or restore only a whole store, while it's idle.** Files from different moments aren't detected,
  and can give wrong answers.
- **A rewind needs some room on the disk, and none is reserved.** On a full disk its preview can succeed
  while it exits with 3. Free enough for the rollout's pages and a copy of the newest log, and run it
  again. Don't delete the store's own logs to make room. A commit can't count on their room either, since
  it expires history only once it's made.
- **After a failed sync, what `history` says is only certain once another commit succeeds.** Until then,
  a power cut can lose a commit that it lists but that was never acknowledged. Once the disk is sound,
  make an empty commit with `echo '{}' | settingsdb office apply -`, and then read `history`.
- **A long value slows the keys beside it.** A small commit there can be slow, and can log all of that
  value. Deleting many keys just after one is slow too.

## How it works

A store is a folder:

| File | What it holds |
|-|-|
| `pages` | The records, in a B+ tree of 4 KiB pages. |
| `NUMBER.log` | One interval: each commit's redo, and a page's earlier image at its first change. |
| `control` | The policy, the retained intervals, the checkpoint, and any unfinished checkpoint or rewind. |

A commit that starts an interval is written to a new log. One save of `control` then lists that log and
drops any expired ones, so history expires only if the commit is made.

A rewind starts from the last interval that began at or before its target. For each page that changed
after the target, it takes the earliest image since that interval began, and replays the page's redo
up to the target. It then notes the target in `control`, overwrites the pages, and cuts the logs. If
it's killed after that note, the next command finishes it before reading anything.

Looking at an earlier commit rebuilds the same pages, and keeps them in memory. Comparing two commits
reads both trees' branches, and decodes only the leaves that differ. `history KEY` goes back to the
oldest commit in memory, and replays all the retained redo once. It reads a node of the tree again only
if that node has changed.

On a million records (68 MB of pages), `get` took 1 ms, `set` 4 ms, a rollout that changed them all
1 s and 450 MB of memory, and rewinding that under half a second. A commit or a rewind holds the pages
that it changes in memory, and `list` holds its output.

There, `list` took 200 ms. With few changes since the commit, a past `get` took 2 ms, `show` and `diff`
about 5 ms, and `undo` 12 ms, with or without `--only`. A change that's only near the end of a value
longer than a page can add up to 20 ms. `show` of a rollout that changed them all took 0.6 s and
460 MB, and `history KEY` over 10,000 small commits under half a second, even beside a 10 MB value.

## What's proved, and what's only tested

Each proof is about one call, and none models a crash. They suppose that a store's files belong together
and that nothing else changes them, and that its logs read back as they were written, in order. What they
say of the stored data stops at pages. Within those limits, these things are proved:

- **A rewind is exact.** A commit's log entry truly records the pages that it changed. The pages that are
  rebuilt from such entries, for a rewind or a look at the past, give exactly the target's pages.
- **It's sparing.** A rewind restores only pages that the logs list as changed after its target, and a
  commit saves a page's image only at the page's first change in an interval.
- **The right commit is picked.** It's the last retained one that fits, and a target is out of reach only
  if none does. For a time, just the commits up to that one are dated at or before it, and the time is
  called muddled only if no commit divides them that way.
- **Writes come in a safe order.** A commit succeeds only after its log is synced. A rewind saves its
  target, then writes and syncs the pages, and cuts the logs last. No store is opened with a rewind still
  marked as unfinished.
- **Only `set`, `delete` and `apply` expire history,** and only once their commit is in a synced log. The
  oldest commit that an expiry leaves is at least `--keep` old, by the times that the clock gave.
- **Looking writes nothing.** Once the store is open, a preview, a past `get` or `list`, `diff`, `show` and
  `history KEY` only read. A rewind then writes nothing until it has rebuilt every page, nor an undo until
  its plan is accepted.
- **An undo spares later work.** Given what its commit changed and what has changed since, it plans to put
  back just the keys under its prefix that hold what the commit gave them. It commits nothing but that
  plan. A preview prints the plan for the same request.
- **A command opens the store's folder at most once,** and reaches the store's files only through it.

The rest is only tested, which includes:

- The B+ tree, and so that the right pages give the right records. So are the changes that `diff`, `show`,
  `history KEY` and `undo` find, and a preview's counts. Random histories are compared with plain copies.
- That the order of writes is enough to survive kills, power cuts, torn writes and failing disks, and that
  the next command finishes a killed rewind with the right target.
- That the logs read back in order, that a commit lists only pages that really differ, and that opening a
  store for a look or a refusal changes no file.
- Commands that run at once, a folder that's moved, a clock that jumps, damaged files and permissions.
- Reading options and rollouts, the keys that messages name, and all that's printed.

Checksums are checked at run time, on every page, part of a log and control file that's read.

## Finding your way in the code

src/main.stet runs the commands, and src/store.stet is the engine, with a part for each job, such as
opening.stet, choosing.stet and expiring.stet. A file's tests are beside it, and src/commands/ tests whole
commands on a simulated machine. The scripts in test/ run the built program, on these examples and on a
million records. Those in slow/ time long histories, and are run by hand. NOTES.md has the finer rules.

To check a change, run `stet prove --thorough` and then `stet test --thorough --scripts`.
