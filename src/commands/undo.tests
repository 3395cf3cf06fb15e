// `undo`, of a whole commit and of one group. expiry.tests has undos of commits that are too old.
import system
import server/scenarios { CommandResult, check_all_or_nothing, check_concurrent, run_command }
import ../main {
  complaint, files, object_of, output_of, refusing, roll_out, spoil_the_office, timeless,
  with_store,
}

const keeping = "settingsdb: these keys have changed again, so the undo leaves them alone:\n"

// Commit 2 changes several groups, and commit 3 changes one of its keys again.
fn roll_out_groups() {
  baseline = """
    \{"net/dns": "10.0.0.1", "net/proxy": "good", "network/name": "office", "sec/lock": "15m",
    "ui/theme": "light"}
    """
  mixed = """
    \{"net/dns": null, "net/proxy": "bad", "net/vpn": "", "network/name": "floor2",
    "sec/lock": "5m", "ui/theme": "dark"}
    """
  expect output_of("db apply - -m baseline", baseline) == "commit 1\n"
  expect output_of("db apply - -m mixed", mixed) == "commit 2\n"
  expect output_of("db set ui/theme blue") == "commit 3\n"
}

test "a bad rollout is undone alone, once its conflicts are left to the later commit"
    with scenarios {
  with_store(() => {
    spoil_the_office()
    before = files()
    for command in ["db undo 2", "db undo 2 --preview"] {
      expect run_command(command)
        == CommandResult { exit_code: 1, stderr: refusing + "\"ui/theme\"\n" }
    }

    reverts = object_of([
      `"net/dns": {"from": null, "to": "10.0.0.1"}`,
      `"net/proxy": {"from": "bad", "to": "good"}`,
      `"net/vpn": {"from": "", "to": null}`,
    ])

    kept = CommandResult { exit_code: 0, stdout: reverts, stderr: keeping + "\"ui/theme\"\n" }
    expect run_command("db undo 2 --keep-later --preview") == kept
    expect files() == before

    expect run_command("db undo 2 --keep-later") == CommandResult { ..kept, stdout: "commit 4\n" }
    expect output_of("db show 4") == reverts
    expect output_of("db diff 1") == object_of([
      `"sec/lock": {"from": null, "to": "5m"}`,
      `"ui/font": {"from": "sans", "to": "serif"}`,
      `"ui/theme": {"from": "light", "to": "blue"}`,
    ])
  })
}

test "an undo is an ordinary commit, even if it changes nothing" with scenarios {
  with_store(() => {
    for value in ["good", "bad", "other", "bad"] { _ = output_of("db set a {value}") }
    expect output_of("db undo 2") == "commit 5\n" and output_of("db get a") == "good\n"
    expect output_of("db undo 2 --preview") == "\{}\n"
    expect output_of("db undo 2 -m again") == "commit 6\n"
    expect output_of("db undo 5") == "commit 7\n" and output_of("db get a") == "bad\n"
    expect timeless(output_of("db history")).lines()[4..] == [
      "commit 4 at TIME",
      `commit 5 at TIME "undo 2"`,
      `commit 6 at TIME "again"`,
      `commit 7 at TIME "undo 5"`,
    ]

    _ = output_of("db rewind --to 5")
    expect output_of("db get a") == "good\n"
    expect run_command("db undo 5 --preview -m {system.decode_file_name([0xff])}").exit_code == 2
  })
}

test "one group of a rollout is undone, and a conflict outside it is never named" with scenarios {
  with_store(() => {
    roll_out_groups()
    reverts: List<Text> = [
      `"net/dns": {"from": null, "to": "10.0.0.1"}`,
      `"net/proxy": {"from": "bad", "to": "good"}`,
      `"net/vpn": {"from": "", "to": null}`,
      `"network/name": {"from": "floor2", "to": "office"}`,
    ]

    before = files()
    expect output_of("db undo 2 --only net --preview") == object_of(reverts)
    expect output_of("db undo 2 --only net/ --preview") == object_of(reverts[..3])
    expect files() == before

    expect output_of("db undo 2 --only net/ {each("", "--keep-later")}") == "commit 4\n"
    expect output_of("db show 4") == object_of(reverts[..3])
    expect output_of("db list net/") == output_of("db list net/ --commit 1")
    expect output_of("db list") == object_of([
      `"net/dns": "10.0.0.1"`,
      `"net/proxy": "good"`,
      `"network/name": "floor2"`,
      `"sec/lock": "5m"`,
      `"ui/theme": "blue"`,
    ])
  })
}

test "a rollout is undone a group at a time and then whole, each in an ordinary commit"
    with scenarios {
  with_store(() => {
    roll_out_groups()
    _ = output_of("db set ui/theme dark")
    for options in ["--only net/", "--only net/", "--only=-é/", "--only sec/lock -m mine", ""] {
      _ = output_of("db undo 2 {options}")
    }

    expect timeless(output_of("db history")).lines()[5..] == [
      `commit 5 at TIME "undo 2 only net/"`,
      `commit 6 at TIME "undo 2 only net/"`,
      `commit 7 at TIME "undo 2 only -é/"`,
      `commit 8 at TIME "mine"`,
      `commit 9 at TIME "undo 2"`,
    ]

    expect output_of("db diff 5 7") == "\{}\n"
    expect output_of("db show 8") == object_of([`"sec/lock": {"from": "5m", "to": "15m"}`])
    expect output_of("db diff 1") == "\{}\n"
  })
}

test "a conflict under the prefix stops an undo, unless it's left to the later commit"
    with scenarios {
  with_store(() => {
    roll_out_groups()
    _ = output_of("db apply -", `{"net/proxy": "mine", "net/vpn": null}`)
    before = files()
    for options in ["", "--preview"] {
      expect run_command("db undo 2 --only net/ {options}")
        == CommandResult { exit_code: 1, stderr: refusing + "\"net/proxy\"\n" }
    }

    reverts = object_of([`"net/dns": {"from": null, "to": "10.0.0.1"}`])
    kept = CommandResult { exit_code: 0, stdout: reverts, stderr: keeping + "\"net/proxy\"\n" }
    expect run_command("db undo 2 --only net/ --keep-later --preview") == kept
    expect files() == before

    expect run_command("db undo 2 --only net/ --keep-later")
      == CommandResult { ..kept, stdout: "commit 5\n" }
    expect output_of("db show 5") == reverts
  })
}

test "keys under the prefix that only a later commit changed keep today's values" with scenarios {
  with_store(() => {
    _ = output_of("db apply -", `{"net/dns": "old", "net/proxy": "good", "net/wins": "on"}`)
    _ = output_of("db apply -", `{"net/dns": "old", "net/proxy": "bad"}`)
    _ = output_of("db apply -", `{"net/dns": "new", "net/vpn": "on", "net/wins": null}`)
    reverts = object_of([`"net/proxy": {"from": "bad", "to": "good"}`])
    expect output_of("db undo 2 --only net/ --preview") == reverts
    expect output_of("db undo 2 --only net/") == "commit 4\n"
    expect output_of("db show 4") == reverts
  })
}

test "a prefix that's empty, isn't UTF-8 or is given twice is a bad argument" with scenarios {
  with_store(() => {
    roll_out_groups()
    before = files()
    undo = "db undo 2 {each("", "--preview", "--keep-later -m mine")}"
    for only in ["--only", "--only ''", "--only=", "--only a --only b", "--only a --only a"] {
      ran = run_command("{undo} {only}")
      expect ran.exit_code == 2 and ran.stdout == "" and ran.stderr.contains("--only")
    }

    expect run_command("{undo} --only {system.decode_file_name([0xc3])}")
      == complaint(2, "an argument isn't UTF-8")
    expect files() == before
  })
}

test "the help offers one prefix, and other options can still be repeated" with scenarios {
  with_store(() => {
    expect output_of("db undo --help")
      .lines()
      .has("  --only PREFIX    undo just the keys that start with this")

    _ = output_of("db set a b")
    _ = output_of("db undo 1 --only a -m first -m last")
    expect timeless(output_of("db history")).ends_with("commit 2 at TIME \"last\"\n")
  })
}

test "whatever fails, an undo is whole or isn't made" with scenarios {
  with_store(() => {
    roll_out()
    check_all_or_nothing("db undo 3", reads: ["db list"])
  })
}

test "an undo and another command at once act as if one ran after the other" with scenarios {
  set_time_limit(120s)
  with_store(() => {
    _ = output_of("db apply -", `{"a": "good", "b": "good"}`)
    _ = output_of("db apply -", `{"a": "bad", "b": "bad"}`)
    options = each("", "--keep-later", "--only a")
    other = if options == "--only a" {
      each("set a mine", "set b mine", "undo 2 --only b")
    } else {
      each("set a mine", "delete b", "rewind --to 1", "undo 2", "diff 1")
    }

    check_concurrent("db undo 2 {options}", "db {other}", reads: ["db list"])
  })
}
