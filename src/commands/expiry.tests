// Which commands expire history, and what's left in reach.
import sim
import server/scenarios { check_all_or_nothing, main_host, power_loss, run_command, wait }
import ../main { batch, files, object_of, output_of, roll_out, timeless, with_store }

// Commit 2 spoils what commit 1 set, and then both grow older than the store keeps.
fn with_stale_rollout(scene: fn()) {
  with_store("--keep 2s --interval 1s", () => {
    _ = output_of("db apply -", `{"net/a": "good", "sec/a": "good"}`)
    _ = output_of("db apply -", `{"net/a": "bad", "sec/a": "bad"}`)
    wait(3s)
    scene()
  })
}

// The numbers of the oldest commit and the latest.
fn retained_range() -> (Int, Int) {
  numbers = output_of("db history").lines().filter_map(line => line.words().get(1)?.to_int())
  (numbers[0], numbers[numbers.size - 1])
}

table Step      | arguments: Str                    | may_expire: Bool {
  set           | "set net/a worse"                 | true
  delete        | "delete net/b"                    | true
  apply         | "apply -"                         | true
  undo          | "undo LATEST"                     | false
  undo_a_group  | "undo LATEST --only net/ -m mine" | false
  undo_the_rest | "undo 2 --keep-later"             | false
  preview       | "undo LATEST --preview"           | false
  rewind        | "rewind --to 1"                   | false
  history       | "history net/a"                   | false
}

type Steps = List<Step> where it.size <= 8

test "reach and history show what can be rewound to, as commits expire or are discarded"
    with scenarios {
  with_store("--keep 65m", () => {
    roll_out()
    expect timeless(output_of("db reach")).lines() is [
      "reaches back 1h10m",
      "oldest:   commit 1 at TIME",
      "latest:   commit 4 at TIME",
      logs,
      "interval: 5m or 1,000 commits",
      "keep:     1h5m",
    ] and logs.starts_with("logs:     2 intervals in ")
    expect run_command("db rewind --to 0").exit_code == 1

    _ = output_of("db rewind --to 2")
    _ = output_of("db set a b")
    listed = output_of("db history")
    expect timeless(listed) == "commit 1 at TIME\ncommit 2 at TIME \"good\"\ncommit 5 at TIME\n"

    time = listed.words().get(3) else panic("the fourth word is commit 1's time")
    expect output_of("db rewind --at {time}").starts_with("rewound to commit 1 ")
  })
}

test "when all of the history is too old, a set, delete or apply expires it, and nothing else does" (
  steps: Steps,
) with scenarios {
  with_stale_rollout(() => {
    for step in steps {
      (oldest, latest) = retained_range()

      // A rewind can leave the newest interval empty, and then the next commit doesn't start one.
      is_due = not files().any((name, contents) => name.ends_with(".log") and contents.is_empty())
      _ = run_command("db {step.arguments.replace("LATEST", "{latest}")}", input: "\{}")
      expect retained_range().0 == if step.may_expire and is_due { latest } else { oldest }
      wait(3s)
    }
  })
}

test "every group of a rollout can be undone, however old it is" with scenarios {
  with_stale_rollout(() => {
    expect output_of("db undo 2 --only net/") == "commit 3\n"
    expect output_of("db undo 2 --only sec/") == "commit 4\n"
    expect output_of("db diff 1") == "\{}\n"
  })
}

test "undos that start intervals leave it to the next set to expire history" with scenarios {
  with_store("--keep 1ms --interval-commits 1", () => {
    _ = output_of("db apply -", `{"net/a": "bad", "sec/a": "bad", "ui/a": "fine"}`)
    expect output_of("db undo 1 --only net/") == "commit 2\n"
    expect output_of("db undo 1 --only sec/") == "commit 3\n"
    expect output_of("db diff 0") == object_of([`"ui/a": {"from": null, "to": "fine"}`])

    expect output_of("db set ui/theme dark") == "commit 4\n"
    ran = run_command("db get sec/a --commit 1")
    expect ran.exit_code == 1 and ran.stdout == "" and ran.stderr.contains("retained")
  })
}

test "a commit that finds the disk full expires nothing" with scenarios {
  with_stale_rollout(() => {
    listed = output_of("db history")

    // This is room for the control file, but not for a page's image.
    main_host().edit_disk(disk => { disk.free_bytes = 1000 })
    expect run_command(each("db undo 2", "db set net/a worse")).exit_code == 3
    main_host().edit_disk(disk => { disk.free_bytes = 1_000_000 })

    expect output_of("db history") == listed
    expect output_of("db undo 2") == "commit 3\n" and output_of("db get net/a") == "good\n"
  })
}

test "whatever fails as an interval starts, the commit is whole and history expires, or neither"
    with scenarios {
  with_store("--keep 1h", () => {
    _ = output_of("db apply -", batch(0, 6, "a"))
    wait(2h)
    check_all_or_nothing("db apply -", input: batch(4, 10, "b"), reads: ["db list", "db diff 0 0"])
  })
}

test "wherever a commit that starts an interval is killed, what's read next survives a power cut"
    with scenarios {
  with_stale_rollout(() => {
    operation = each(1..=100)
    (_, killed) = sim.pause_at_file_operation(
      operation,
      1m,
      () => run_command("db set net/a worse"),
      process => sim.kill(process),
    )

    if operation == 100 { expect killed is none }  // So no operation was left out.

    listed = output_of("db history")
    expect listed.lines().map(line => line.words().get(1) else "").join(" ") is "0 1 2" | "2 3"
    power_loss()
    expect output_of("db history") == listed
  })
}
