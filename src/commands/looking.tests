// Looking at the past: `get` and `list` with a target, `show`, `diff` and `history KEY`.
import server/scenarios { main_host, move_clock, run_command, wait }
import ../main {
  complaint, files, object_of, output_of, roll_out, spoil_the_office, timeless, with_store,
}

test "get and list answer as they would after a rewind, and change no file" with scenarios {
  with_store(() => {
    roll_out()
    (looking, rewinding) = each(
      ("--commit 0", "--to 0"),
      ("--commit 2", "--to 2"),
      ("--commit 3", "--to 3"),
      ("--commit 4", "--to 4"),
      ("--ago 1h", "--ago 1h"),
      ("--at {Clock.now() - 65m}", "--to 1"),
    )

    reads = ["db list", "db list key0001", "db get key00001", "db get key00009"]
    before = files()
    shown = reads.map(command => run_command("{command} {looking}"))
    expect files() == before

    _ = output_of("db rewind {rewinding}")
    expect reads.map(command => run_command(command)) == shown
  })
}

test "a deleted key is still in the past, even with a value that looks like an option"
    with scenarios {
  with_store(() => {
    expect output_of("db set -- ui/flags -h") == "commit 1\n"
    expect output_of("db delete ui/flags -m 'not needed'") == "commit 2\n"
    expect run_command("db get ui/flags") == complaint(1, "there's no such key")
    expect output_of("db get ui/flags --commit 1") == "-h\n"
    expect output_of("db diff 2 1") == object_of([`"ui/flags": {"from": null, "to": "-h"}`])
    expect output_of("db history ui/") == ""
    expect run_command("db show 0") == complaint(
      1,
      "that's the oldest retained commit, so there's no earlier one to compare it with",
    )
  })
}

test "get and list refuse the targets that a rewind does" with scenarios {
  with_store("--keep 65m", () => {
    roll_out()
    _ = output_of("db rewind --to 2")
    _ = output_of("db set a b")
    before = files()
    for command in ["db list", "db get a"] {
      for target in ["0", "3", "6", "-1"] {
        ran = run_command("{command} --commit {target}")
        expect ran.exit_code == 1 and ran == run_command("db rewind --to {target}")
      }

      for time in ["--ago 2h", "--at 9999-01-01T00:00:00Z"] {
        ran = run_command("{command} {time}")
        expect ran.exit_code == 1 and ran == run_command("db rewind {time}")
      }

      for options in ["--commit 1 --ago 1h", "--commit x", "--ago=-1h", "--to 1"] {
        expect run_command("{command} {options}").exit_code == 2
      }
    }

    expect files() == before

    move_clock(-10m)
    _ = output_of("db set a c")
    expect run_command(each("db list --ago 0s", "db get a --ago 0s")) == complaint(
      1,
      "the clock went back past that time, so choose a commit from history and give it to --commit",
    )
  })
}

test "show and diff print the keys that differ, and change no file" with scenarios {
  with_store(each("", "--interval-commits 1"), () => {
    spoil_the_office()
    before = files()
    expect output_of("db show 2") == object_of([
      `"net/dns": {"from": "10.0.0.1", "to": null}`,
      `"net/proxy": {"from": "good", "to": "bad"}`,
      `"net/vpn": {"from": null, "to": ""}`,
      `"ui/scale": {"from": "100", "to": "300"}`,
      `"ui/theme": {"from": "light", "to": "dark"}`,
    ])

    expect output_of("db diff 3 2") == object_of([
      `"sec/lock": {"from": "5m", "to": null}`,
      `"ui/font": {"from": "serif", "to": "sans"}`,
      `"ui/scale": {"from": "100", "to": "300"}`,
      `"ui/theme": {"from": "blue", "to": "dark"}`,
    ])

    expect output_of("db diff 2") == output_of("db show 3")
    expect output_of("db diff 0 1") == output_of("db show 1")
    for same in ["0 0", "2 2", "3"] { expect output_of("db diff {same}") == "\{}\n" }
    expect files() == before

    _ = output_of("db rewind --to 1")
    expect output_of("db set net/proxy good") == "commit 4\n"
    expect output_of("db show 4") == "\{}\n"
  })
}

test "a commit that isn't retained is refused, and so is showing or undoing the oldest"
    with scenarios {
  with_store("--keep 65m", () => {
    roll_out()
    _ = output_of("db rewind --to 2")
    _ = output_of("db set a b")
    before = files()
    for command in [
      "db show", "db diff", "db diff 2", "db undo", "db undo --preview", "db undo --only key",
    ] {
      for number in [0, 3, 6, -1] {
        ran = run_command("{command} {number}")
        expect ran.exit_code == 1 and ran == run_command("db rewind --to {number}")
      }
    }

    expect run_command(
      each("db show 1", "db undo 1", "db undo 1 --preview", "db undo 1 --only key")
    )
      == complaint(
        1,
        "that's the oldest retained commit, so there's no earlier one to compare it with",
      )
    for command in [
      "show", "show x", "show 2 5", "diff", "diff 1 x", "diff 1 2 5", "undo", "undo x",
    ] {
      expect run_command("db {command}").exit_code == 2
    }

    expect files() == before
  })
}

test "a key's history has the lines of the commits that changed it" with scenarios {
  with_store("--keep 1h", () => {
    spoil_the_office()
    lines = output_of("db history").lines().map(line => "{line}\n")
    before = files()
    expect output_of("db history ui/theme") == lines[1] + lines[2] + lines[3]
    expect output_of("db history ui/font") == lines[1] + lines[3]
    expect output_of("db history net/dns") == lines[1] + lines[2]
    expect output_of("db history net/vpn") == lines[2]
    for key in ["old", "ui/"] { expect output_of("db history {key}") == "" }
    expect files() == before

    // This makes commit 3 the oldest.
    wait(2h)
    _ = output_of("db delete ui/font")
    expect timeless(output_of("db history ui/font")) == "commit 4 at TIME\n"
    expect output_of("db history ui/theme") == ""
  })
}

test "looking, previewing or a refused undo works on a full disk, and clears nothing up"
    with scenarios {
  with_store(() => {
    _ = output_of("db set a 1")
    _ = output_of("db set a 2")

    // This is room for the log's entry, but not for the new pages too.
    main_host().edit_disk(disk => { disk.free_bytes = 12_000 })
    expect run_command("db set b {"v".repeat(9000)}").stderr.contains("safe in the log")
    main_host().edit_disk(disk => { disk.free_bytes = 0 })

    before = files()
    for look in [
      "get a --commit 1", "list --ago 0s", "diff 0", "show 3", "history b", "undo 3 --preview",
    ] {
      expect not output_of("db {look}").is_empty()
    }

    for number in [0, 1, 4] { expect run_command("db undo {number}").exit_code == 1 }
    expect files() == before
  })
}
