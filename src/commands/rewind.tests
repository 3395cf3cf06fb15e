// `rewind` and its preview.
import tasks
import server/scenarios {
  CommandResult, check_all_or_nothing, main_host, move_clock, power_loss, run_command,
  start_command, wait,
}
import ../main { batch, complaint, files, output_of, roll_out, timeless, with_store }

fn clock_went_back() -> CommandResult {
  complaint(
    1,
    "the clock went back past that time, so choose a commit from history and give it to --to",
  )
}

// A rewind to commit 1 and a `set` queue behind another command, so the `set` gets in between the
// rewind's check and its write. It finds that the clock has jumped, and is killed after `lifetime`.
fn race_rewind(target: Str, jump: Duration, lifetime: Duration) -> CommandResult {
  _ = output_of("db set a 1")
  wait(2m)
  first = start_command("db set a 2")
  wait(10ms)
  rewinder = start_command("db rewind {target}")
  wait(10ms)
  move_clock(jump)
  killed = start_command("db set a 3")
  expect first.wait_for_exit(1m) == 0
  wait(lifetime)
  killed.signal(:kill)

  before = files()
  exit_code = rewinder.wait_for_exit(1m) else panic("nothing else holds the store")
  expect exit_code == 0 or files() == before
  CommandResult { exit_code, stdout: rewinder.stdout(), stderr: rewinder.stderr() }
}

test "an administrator previews going back an hour, and then goes" with scenarios {
  with_store(() => {
    roll_out()
    work = """
      to commit 2 at TIME "good"
      starting from commit 1 at TIME
      images restored:   3
      commits replayed:  1
      commits discarded: 2
      pages written:     3 of 5
      pages removed:     1

      """

    before = files()
    expect timeless(output_of("db rewind --ago 1h --preview")) == "would rewind {work}"
    expect files() == before

    expect timeless(output_of("db rewind --ago 1h")) == "rewound {work}"
    expect output_of("db get key00001") == "{"b".repeat(900)}\n"
    expect run_command("db get key00009") == complaint(1, "there's no such key")
    expect output_of("db set a b") == "commit 5\n"
  })
}

test "a rewind that's refused, or has nothing to do, changes no file" with scenarios {
  with_store(() => {
    roll_out()
    before = files()
    for target in ["--to 5", "--to -1", "--ago 2h", "--ago 2000000h", "--at 1999-01-01T00:00:00Z"] {
      ran = run_command("db rewind {target}")
      expect ran.exit_code == 1 and timeless(ran.stderr).contains("commits from 0 (TIME) to 4")
    }

    expect run_command("db rewind --at 9999-01-01T00:00:00Z")
      == complaint(1, "that time is in the future")
    for options in ["", "--to 1 --ago 1h", "--ago=-1h"] {
      expect run_command("db rewind {options}").exit_code == 2
    }

    for target in ["--to 4", "--ago 0s"] {
      expect output_of("db rewind {target}").contains("commits discarded: 0")
    }

    expect files() == before
  })
}

test "after a clock reset, a time that it muddled is refused, and --to still works" with scenarios {
  with_store(() => {
    wait(10m)
    _ = output_of("db set proxy good")
    since_1970 = Clock.now() - Moment.epoch()
    move_clock(0s - since_1970)
    _ = output_of("db set proxy bad")
    move_clock(since_1970 + 110m)
    expect output_of("db history").contains("commit 2 at 1970-")
    if each(true, false) { _ = output_of("db set theme dark") }

    before = files()
    for rewind in ["db rewind", "db rewind --preview"] {
      expect run_command("{rewind} --ago 115m") == clock_went_back()
      expect run_command("{rewind} --at 2020-01-01T00:00:00Z") == clock_went_back()
      expect run_command("{rewind} --at 1960-01-01T00:00:00Z").stderr.contains("retained history")
      expect run_command("{rewind} --at 9999-01-01T00:00:00Z")
        == complaint(1, "that time is in the future")
    }

    // No earlier commit is dated after this time, so it isn't muddled.
    expect output_of("db rewind --ago 1h --preview").starts_with("would rewind to commit 2 ")

    expect files() == before
    _ = output_of("db rewind --to 1")
    expect output_of("db get proxy") == "good\n"
  })
}

test "a preview or a refusal doesn't clear up after an interrupted commit" with scenarios {
  with_store(() => {
    // This is room for the log's entry, but not for two pages.
    main_host().edit_disk(disk => { disk.free_bytes = 5000 })
    ran = run_command("db set a b")
    expect ran.exit_code == 0
      and ran.stdout == "commit 1\n"
      and ran.stderr.contains("safe in the log")
    main_host().edit_disk(disk => { disk.free_bytes = 1_000_000 })

    before = files()
    expect output_of("db get a") == "b\n"
    expect run_command("db rewind --to 2").exit_code == 1
    _ = output_of("db rewind --to 0 --preview")
    expect files() == before

    _ = output_of("db rewind --to 0")
    expect output_of("db list") == "\{}\n"
  })
}

test "a time that's muddled while its rewind waits to write is refused, and changes no file"
    with scenarios {
  with_store(() => {
    expect race_rewind("--ago 1m", -1h, 50ms) == clock_went_back()
  })
}

test "wherever a commit that gets ahead of a rewind is killed, the rewind is exact or changes no file"
    with scenarios {
  (target, jump, lifetime) = (each("--ago 1m", "--to 1"), each(-1h, 48h), 5ms * each(0..16))
  with_store(() => {
    ran = race_rewind(target, jump, lifetime)
    if ran.exit_code == 0 {
      expect output_of("db get a") == "1\n"
    } else if jump < 0s {
      expect target == "--ago 1m" and ran == clock_went_back()
    } else {
      expect ran.exit_code == 1 and ran.stderr.contains("which has the commits from 2 ")
    }
  })
}

test "whatever fails, a rewind is finished before a read, or never began" with scenarios {
  with_store(() => {
    roll_out()
    check_all_or_nothing("db rewind --to 2", reads: ["db list", "db history"])
  })
}

test "whatever fails while commands run at once, an earlier commit can still be had exactly"
    with scenarios {
  with_store(() => {
    _ = output_of("db apply -", batch(0, 6, "a"))
    good = output_of("db list")
    wait(10m)
    _ = output_of("db set key00000 b")
    _ = output_of("db set key00005 c")

    commands = ["db rewind --to 2", "db set key00004 d", "db list"]
    _ = simulate(() => tasks.map(commands, command => run_command(command)))

    _ = output_of("db set key00005 e")
    power_loss()
    expect output_of("db get key00005") == "e\n"
    _ = output_of("db rewind --to 1")
    expect output_of("db list") == good
  })
}
