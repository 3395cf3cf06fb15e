# settingsdb

A key-value store that rewinds its own file to a recent commit, so that a bad rollout can be undone
without fetching a backup. Keys and values are text of any length.

Build it with `stet build`, which writes tmp/main, and put that on your PATH as `settingsdb`.

    settingsdb office init
    echo '{"net/proxy": "proxy.example", "ui/theme": "light"}' | settingsdb office apply - -m baseline
    settingsdb office set net/proxy broken -m "bad rollout"
    settingsdb office reach                     # how far back it can go
    settingsdb office history                   # the commits that it can go back to
    settingsdb office rewind --to 1 --preview   # the work, with nothing changed
    settingsdb office rewind --to 1
    settingsdb office get net/proxy             # proxy.example
    settingsdb office delete ui/theme
    settingsdb office list net/

- In place of `--to`, give `--ago 1h` or `--at 2027-01-08T09:00:00Z` for the latest commit at or before
  that time. **A rewind discards the later commits for good.**
- `apply` commits a JSON object as one transaction, in which `null` deletes a key. `list` prints the
  same form.
- `init` takes `--interval` (5m), `--interval-commits` (1000) and `--keep` (24h). Shorter intervals
  save more images and replay less.
- It exits with 1 for a refusal or a missing key, 2 for bad arguments or input, and 3 for a failing
  disk or a damaged store.

## How it works

A store is a folder:

| File | What it holds |
|-|-|
| `pages` | The records, in a B+ tree of 4 KiB pages. |
| `NUMBER.log` | One interval: each commit's redo, and a page's earlier image at its first change. |
| `control` | The policy, the retained intervals, the checkpoint, and any unfinished rewind. |

A rewind starts from the last interval that began at or before its target. For each page that changed
after the target, it takes the earliest image since that interval began, and replays the page's redo
up to the target. It then notes the target in `control`, overwrites the pages, and cuts the logs. If
it's killed after that note, the next command finishes it before reading anything.

The engine is src/store.stet and its parts: `create`, `Store` for reading, and `Writer` for `commit`,
`checkpoint` and `rewind`. src/main.stet drives it.

On a million records (68 MB of pages), `get` took 1 ms, `set` 4 ms, a rollout that changed them all
1 s and 450 MB of memory, and rewinding that under half a second. A commit or a rewind holds the pages
that it changes in memory, and `list` holds its output.

## What's proved

- Applying the patches that are worked out for a page's change gives exactly the changed page.
- A commit saves a page's image just when the page existed and hadn't yet changed in the interval.
- Given the history that was read from the logs, a rewind's plan has just the pages that existed at
  the target and changed after it. Each starts from its earliest saved state, and gets all its redo up
  to the target, in order, and no more.
- A rewind that succeeds names a commit with the number asked for, or no later than the time asked for.
- Once the store is open, a preview only reads, and a rewind writes nothing until it has found its
  target and rebuilt every page.
- A rewind saves its target before it overwrites pages, syncs before it records that it's done, and
  cuts the logs last. A store is never opened with a rewind still marked as unfinished.
- The rule that picks intervals to expire always leaves a commit that's at least `--keep` old.
- A commit succeeds only after its log has been added to and synced.

## What's only tested or checked

- **Tested:** that these parts add up to exactly the chosen commit's records. Random commits and
  rewinds are compared with a plain map, and with a byte-for-byte copy of the page file at each commit.
- **Tested:** the B+ tree, the file formats, which pages really get written, which logs are removed,
  and which targets are refused.
- **Tested:** kills, power cuts, torn writes and failing disks during commits, rewinds and recovery, and
  commands that run at once. test/killed.sh kills the real program as it rewinds a million records.
- **Checked at run time:** the checksum of all that's read, and of a page after each step of a replay.
