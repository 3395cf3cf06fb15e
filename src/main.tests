// These tests run the real main on a simulated machine.
import file_details
import random
import sim
import tasks
import server/scenarios {
  power_loss, write_file, CommandResult, check_all_or_nothing, check_concurrent, main_host,
  move_clock, run_command, start_command, wait,
}
import ./workload { numbered }

pub fn with_store(options: Str = "", scene: fn()) {
  scenarios.run(main, autostart: false, () => {
    expect output_of("db init {options}") == "commit 0\n"
    scene()
  })
}

pub fn output_of(arguments: Str, input: Str = "") -> Text {
  ran = run_command(arguments, input: input)
  expect ran.exit_code == 0 and ran.stderr == ""
  ran.stdout
}

pub fn complaint(exit_code: Int, message: Str) -> CommandResult {
  CommandResult { exit_code, stderr: "settingsdb: {message}\n" }
}

// Replaces each time with TIME.
pub fn timeless(text: Str) -> Text {
  var out = "", rest = text
  while rest.cut_text("2027-") is (before, some(after)) {
    out.add("{before}TIME")
    rest = after.cut('Z').1 else panic("a time ends with Z")
  }

  out + rest
}

pub fn object_of(members: [Text]) -> Text { "\{\n  {members.join(",\n  ")}\n}\n" }

// The machine's files whose paths start with the prefix, by the rest of their paths.
pub fn files(prefix: Str = "") -> Map<Text, List<u8>> {
  var found = Map<Text, List<u8>>()
  for path, contents in main_host().edit_disk(disk => copy disk.files) {
    if path.strip_prefix(prefix) is some(rest) { found[rest] = contents }
  }

  found
}

// Enough records for several pages.
pub fn batch(first: Int, end: Int, letter: Str) -> Text {
  json.encode(numbered(first, end, letter.repeat(900)))
}

// Each is in a different interval from the one before, except for commit 3.
pub fn roll_out() {
  _ = output_of("db apply -", batch(0, 9, "a"))
  wait(10m)
  _ = output_of("db apply - -m good", batch(0, 2, "b"))
  wait(1m)
  _ = output_of("db apply - -m bad", batch(1, 3, "c"))
  wait(59m)
  _ = output_of("db apply -", batch(8, 14, "d"))
}

// Commit 2 is a bad rollout, and commit 3 changes some of the same keys.
pub fn spoil_the_office() {
  baseline = """
    \{"net/dns": "10.0.0.1", "net/proxy": "good", "ui/font": "sans", "ui/scale": "100",
    "ui/theme": "light"}
    """
  bad = """
    \{"ui/theme": "dark", "net/proxy": "bad", "net/dns": null, "net/vpn": "", "ui/font": "sans",
    "ui/scale": "300", "old": null}
    """
  later = `{"ui/theme": "blue", "ui/scale": "100", "ui/font": "serif", "sec/lock": "5m"}`
  expect output_of("db apply - -m baseline", baseline) == "commit 1\n"
  expect output_of("db apply - -m bad", bad) == "commit 2\n"
  expect output_of("db apply - -m later", later) == "commit 3\n"
}

pub const refusing =
  "settingsdb: these keys have changed again, so it takes --keep-later to undo the rest:\n"

test "records can be set, read, listed and deleted" with scenarios {
  with_store(() => {
    expect output_of("db list") == "\{}\n"
    expect output_of("db set ui/theme dark") == "commit 1\n"
    expect output_of("db apply -", `{"net/proxy": "a\nb", "net/dns": "é"}`) == "commit 2\n"
    expect output_of("db get net/proxy") == "a\nb\n"
    expect output_of("db list net/") == "\{\n  \"net/dns\": \"é\",\n  \"net/proxy\": \"a\\nb\"\n}\n"

    expect output_of("db delete net/dns") == "commit 3\n"
    expect output_of("db apply -", `{"net/proxy": null}`) == "commit 4\n"
    expect output_of("db list") == "\{\n  \"ui/theme\": \"dark\"\n}\n"
    expect run_command("db get net/dns") == complaint(1, "there's no such key")
  })
}

test "mistakes are refused, and commit nothing" with scenarios {
  with_store(() => {
    expect run_command("db init") == complaint(1, "there's already a store in that folder")
    expect run_command("other set a b") == complaint(1, "there's no store in that folder")
    expect run_command("db apply x") == complaint(2, "\"x\": no such file or folder")
    for input in [`{"a": "b"`, `{"a": 1}`, `{"a": "b", "a": "c"}`, ""] {
      expect run_command("db apply -", input: input).exit_code == 2
    }

    expect run_command("db set a {system.decode_file_name([0xff])}")
      == complaint(2, "an argument isn't UTF-8")
    for option in ["--interval 0s", "--interval-commits 0", "--keep 0s"] {
      expect run_command("other init {option}").exit_code == 2
    }

    expect output_of("db set a b") == "commit 1\n"
    expect output_of("--help").contains("usage")
  })
}

test "half a surrogate pair is refused, and doesn't overwrite another key" with scenarios {
  with_store(() => {
    _ = output_of("db apply -", `{"a\ufffd": "mine", "whole": "\ud83d\ude00"}`)
    for input in [`{"a\ud83d": "theirs"}`, `{"a\ude00": null}`, `{"cut": "\ud83d"}`] {
      expect run_command("db apply -", input: input).exit_code == 2
    }

    expect output_of("db list") == "\{\n  \"a\u{fffd}\": \"mine\",\n  \"whole\": \"😀\"\n}\n"
  })
}

test "a rollout's bad key is named, with its line, and nothing is committed" with scenarios {
  with_store(() => {
    good = `{"net/proxy": "proxy.example", "ui/theme": "light", "old": null}`
    expect output_of("db apply -", good) == "commit 1\n"
    write_file(
      "twice.json",
      "\{\n\"ui/theme\": \"dark\",\n\"net/proxy\": \"p\",\n\"ui/theme\": null\n}\n",
    )

    // A repeat's line is that of the comma or brace after it.
    before = files()
    expect run_command("db apply twice.json") == complaint(2, `"ui/theme": appears twice (line 5)`)
    for (input, message) in [
      (`{"net/proxy": "p", "net/port": 8080}`, `"net/port": must be a string`),
      (`{"printers": {"floor2": "on"}, "ui/theme": null}`, `"printers": must be a string`),
      (
        `{"net/proxy": "p", "desk/banner": "a\ud83d", "z": "ok"}`,
        `"desk/banner": has half of a surrogate pair`,
      ),
      // These have no key to name.
      (`{"a\ufffd": "p", "a\ud83d": "q"}`, "has half of a surrogate pair"),
      (`{"a": "p" "b": "q"}`, "must be JSON, but has a syntax error at byte 10"),
      (`[{"a": 1}]`, "must be an object"),
    ] {
      expect run_command("db apply -", input: input) == complaint(2, message)
    }

    expect files() == before
    expect output_of("db list")
      == "\{\n  \"net/proxy\": \"proxy.example\",\n  \"ui/theme\": \"light\"\n}\n"
  })
}

// Text that's easily taken for JSON's own punctuation, and is sometimes empty or long.
fn awkward_text(edit rng: random.Rng) -> Text {
  pieces: List<Text> = [
    "a",
    "\"",
    "\\",
    ":",
    ",",
    "\{",
    ".",
    "*",
    "\n",
    "é",
    "😀",
    "k".repeat(1200),
  ]
  List.filled_by(rng.below(4), _ => pieces[rng.below(pieces.size)]).join("")
}

// A JSON string, in one of two spellings.
fn spelled(text: Str, edit rng: random.Rng) -> Text {
  json.quote(text).replace("é", ["é", `\u00e9`][rng.below(2)])
}

table Mistake  | value: Str                   | reason: Str {
  number       | "8080"                       | "must be a string"
  list         | `["secret"]`                 | "must be a string"
  object       | `{"secret": 1, "secret": 2}` | "must be a string"
  half_a_pair  | `"secret\": \", \ud83d"`     | "has half of a surrogate pair"
  repeated_key | `"secret"`                   | "appears twice"
}

test "however a rollout is written, the key that's named is the wrong one, and no value is shown" (
  seed: u32,
  mistake: Mistake,
) with scenarios {
  var rng = random.new(seed)
  keys = Set.of(List.filled_by(5, _ => awkward_text(edit rng))).keys()
  var members = keys.map(key => {
    (key, if rng.below(4) > 0 { spelled(awkward_text(edit rng), edit rng) } else { "null" })
  })

  var bad = rng.below(keys.size)
  wrong_key = keys[bad]
  if mistake is :repeated_key {
    bad += 1 + rng.below(keys.size - bad)
  } else {
    _ = members.remove(bad)
  }

  members.insert(bad, (wrong_key, mistake.value))
  var input = "{["", "\u{feff}"][rng.below(2)]}\{", line = 0
  for index, (key, value) in members {
    gap = ["", " ", "\n", "\r\n"][rng.below(4)]
    input.add("{if index > 0 { "," } else { "" }}{gap}{spelled(key, edit rng)}{gap}:{gap}{value}")
    if index == bad { line = input.lines().size }
  }

  has_line = line > 1 and mistake is not :half_a_pair and not wrong_key.is_empty()
  place = if has_line { " (line {line})" } else { "" }
  with_store(() => {
    expect run_command("db apply -", input: "{input}}")
      == complaint(2, "{json.quote(wrong_key)}: {mistake.reason}{place}")
  })
}

test "whatever fails, a store is made or it isn't" with scenarios {
  scenarios.run(main, autostart: false, () => check_all_or_nothing("db init", reads: ["db list"]))
}

test "whatever fails, a commit is whole or isn't made" with scenarios {
  with_store(() => {
    _ = output_of("db apply -", batch(0, 6, "a"))
    check_all_or_nothing("db apply -", input: batch(4, 10, "b"), reads: ["db list"])
  })
}

test "damage is reported with its place" with scenarios {
  with_store(() => {
    _ = output_of("db set a b")
    write_file("db/pages", "")
    expect run_command("db get a") == complaint(3, "db/pages is damaged at byte 4096")
  })
}

table Concurrent | arguments: Str {
  list           | "db list"
  set            | "db set b 2"
  delete         | "db delete a"
  rewind         | "db rewind --to 0"
}

test "two commands at once act as if one ran after the other" (
  first: Concurrent,
  second: Concurrent,
) with scenarios {
  with_store(() => {
    _ = output_of("db set a 1")
    check_concurrent(first.arguments, second.arguments, reads: ["db list"])
  })
}

test "of two commands that make a store at once, one is refused" with scenarios {
  scenarios.run(main, autostart: false, () => {
    check_concurrent("db init", "db init --keep 1h", reads: ["db list"])
  })
}

test "a reader that goes away ends the tool with 141" with scenarios {
  with_store(() => {
    process = start_command("db list")
    process.close_output()
    expect process.wait_for_exit(1m) == 141
  })
}

test "get and list answer as they would after a rewind, and change no file" with scenarios {
  with_store(() => {
    roll_out()
    (looking, rewinding) = each(
      ("--commit 0", "--to 0"),
      ("--commit 2", "--to 2"),
      ("--commit 3", "--to 3"),
      ("--commit 4", "--to 4"),
      ("--ago 1h", "--ago 1h"),
      ("--at {Clock.now() - 65m}", "--to 1"),
    )

    reads = ["db list", "db list key0001", "db get key00001", "db get key00009"]
    before = files()
    shown = reads.map(command => run_command("{command} {looking}"))
    expect files() == before

    _ = output_of("db rewind {rewinding}")
    expect reads.map(command => run_command(command)) == shown
  })
}

test "get and list refuse the targets that a rewind does" with scenarios {
  with_store("--keep 65m", () => {
    roll_out()
    _ = output_of("db rewind --to 2")
    _ = output_of("db set a b")
    before = files()
    for command in ["db list", "db get a"] {
      for target in ["0", "3", "6", "-1"] {
        ran = run_command("{command} --commit {target}")
        expect ran.exit_code == 1 and ran == run_command("db rewind --to {target}")
      }

      for time in ["--ago 2h", "--at 9999-01-01T00:00:00Z"] {
        ran = run_command("{command} {time}")
        expect ran.exit_code == 1 and ran == run_command("db rewind {time}")
      }

      for options in ["--commit 1 --ago 1h", "--commit x", "--ago=-1h", "--to 1"] {
        expect run_command("{command} {options}").exit_code == 2
      }
    }

    expect files() == before

    move_clock(-10m)
    _ = output_of("db set a c")
    expect run_command(each("db list --ago 0s", "db get a --ago 0s")) == complaint(
      1,
      "the clock went back past that time, so choose a commit from history and give it to --commit",
    )
  })
}

test "show and diff print the keys that differ, and change no file" with scenarios {
  with_store(each("", "--interval-commits 1"), () => {
    spoil_the_office()
    before = files()
    expect output_of("db show 2") == object_of([
      `"net/dns": {"from": "10.0.0.1", "to": null}`,
      `"net/proxy": {"from": "good", "to": "bad"}`,
      `"net/vpn": {"from": null, "to": ""}`,
      `"ui/scale": {"from": "100", "to": "300"}`,
      `"ui/theme": {"from": "light", "to": "dark"}`,
    ])

    expect output_of("db diff 3 2") == object_of([
      `"sec/lock": {"from": "5m", "to": null}`,
      `"ui/font": {"from": "serif", "to": "sans"}`,
      `"ui/scale": {"from": "100", "to": "300"}`,
      `"ui/theme": {"from": "blue", "to": "dark"}`,
    ])

    expect output_of("db diff 2") == output_of("db show 3")
    expect output_of("db diff 0 1") == output_of("db show 1")
    for same in ["0 0", "2 2", "3"] { expect output_of("db diff {same}") == "\{}\n" }
    expect files() == before

    _ = output_of("db rewind --to 1")
    expect output_of("db set net/proxy good") == "commit 4\n"
    expect output_of("db show 4") == "\{}\n"
  })
}

test "a commit that isn't retained is refused, and so is showing or undoing the oldest"
    with scenarios {
  with_store("--keep 65m", () => {
    roll_out()
    _ = output_of("db rewind --to 2")
    _ = output_of("db set a b")
    before = files()
    for command in [
      "db show", "db diff", "db diff 2", "db undo", "db undo --preview", "db undo --only key",
    ] {
      for number in [0, 3, 6, -1] {
        ran = run_command("{command} {number}")
        expect ran.exit_code == 1 and ran == run_command("db rewind --to {number}")
      }
    }

    expect run_command(
      each("db show 1", "db undo 1", "db undo 1 --preview", "db undo 1 --only key")
    )
      == complaint(
        1,
        "that's the oldest retained commit, so there's no earlier one to compare it with",
      )
    for command in [
      "show", "show x", "show 2 5", "diff", "diff 1 x", "diff 1 2 5", "undo", "undo x",
    ] {
      expect run_command("db {command}").exit_code == 2
    }

    expect files() == before
  })
}

test "a key's history has the lines of the commits that changed it" with scenarios {
  with_store("--keep 1h", () => {
    spoil_the_office()
    lines = output_of("db history").lines().map(line => "{line}\n")
    before = files()
    expect output_of("db history ui/theme") == lines[1] + lines[2] + lines[3]
    expect output_of("db history ui/font") == lines[1] + lines[3]
    expect output_of("db history net/dns") == lines[1] + lines[2]
    expect output_of("db history net/vpn") == lines[2]
    for key in ["old", "ui/"] { expect output_of("db history {key}") == "" }
    expect files() == before

    // This makes commit 3 the oldest.
    wait(2h)
    _ = output_of("db delete ui/font")
    expect timeless(output_of("db history ui/font")) == "commit 4 at TIME\n"
    expect output_of("db history ui/theme") == ""
  })
}

test "every conflict is named as a JSON string on its own line, in order" (drawn: List<Text>)
    with scenarios {
  awkward: List<Text> = ["", "a\nb", "\"\\", "\u{7f}\u{9b}\u{2028}\u{202e}", "k".repeat(9000)]
  keys = Set.of(awkward + drawn).keys()
  with_store(() => {
    for value in ["first", "second"] {
      _ = output_of("db apply -", json.encode(Map.of(keys, key => (key, value))))
    }

    ran = run_command("db undo 1")
    named = ran.stderr.strip_prefix(refusing) else panic("the refusal comes first")
    expect ran.exit_code == 1 and ran.stdout == ""
    expect named.lines().map(line => json.decode<Text>(line)) == keys.sorted()
  })
}

test "looking, previewing or a refused undo works on a full disk, and clears nothing up"
    with scenarios {
  with_store(() => {
    _ = output_of("db set a 1")
    _ = output_of("db set a 2")

    // This is room for the log's entry, but not for the new pages too.
    main_host().edit_disk(disk => { disk.free_bytes = 12_000 })
    expect run_command("db set b {"v".repeat(9000)}").stderr.contains("safe in the log")
    main_host().edit_disk(disk => { disk.free_bytes = 0 })

    before = files()
    for look in [
      "get a --commit 1", "list --ago 0s", "diff 0", "show 3", "history b", "undo 3 --preview",
    ] {
      expect not output_of("db {look}").is_empty()
    }

    for number in [0, 1, 4] { expect run_command("db undo {number}").exit_code == 1 }
    expect files() == before
  })
}

fn copy_store(from: Str, to: Str) {
  io.make_folders("./{to}")
  for name, contents in files("{from}/") { write_file("{to}/{name}", contents) }
}

// What a command printed, and then what its store shows.
fn outcome(ran: CommandResult, folder: Str) -> List<Text> {
  [ran, run_command("{folder} history"), run_command("{folder} list --commit 2")].map(
    each => timeless("{each.exit_code} {each.stdout}{each.stderr}")
  ) + [run_command("{folder} list").stdout]
}

// Swaps a copy of one store for a copy of the other, before each of a command's file operations.
fn check_swaps(command: Str, first: Str, second: Str) {
  [on_first, on_second] = [first, second].map(store => {
    copy_store(store, "{store}-alone")
    outcome(run_command("{store}-alone {command}"), "{store}-alone")
  }) else panic("there are two")

  var operation = 0
  loop {
    operation += 1
    copy_store(first, "office")
    copy_store(second, "spare")
    (ran, swap) = sim.pause_at_file_operation(
      operation,
      1m,
      () => run_command("office {command}"),
      _ => {
        io.rename("office", "old")
        io.rename("spare", "office")
      },
    )

    if swap is none { return }

    // The files are compared first, since even a look can finish a killed rewind.
    kept_first = files("old/") == files("{first}/")
    kept_second = files("office/") == files("{second}/")
    expect (kept_second and outcome(ran, "old") == on_first)
      or (kept_first and outcome(ran, "office") == on_second)
    for folder in ["office", "old"] { io.remove_tree("./{folder}") }
  }
}

test "wherever its folder is swapped, a command works on one store and leaves the other untouched"
    with scenarios {
  sim.set_max_delay(0ms)  // `reach` prints the store's age, so that has to stay the same.
  scenarios.run(main, autostart: false, () => {
    for (store, values) in [("db", ["good", "bad", "bad"]), ("other", ["1", "22", "333"])] {
      _ = output_of("{store} init --keep 1h")
      for value in values { _ = output_of("{store} set a {value}") }
    }

    (circumstance, command) = each(
      ("", "set a new"),
      ("", "undo 2"),
      ("", "rewind --to 1"),
      ("", "get a --commit 1"),
      ("", "diff 1"),
      ("", "history"),
      ("", "history a"),
      ("", "reach"),
      ("interval is over", "delete a"),
      ("rewind was killed", "list"),
      ("rewind was killed", "undo 2"),
    )

    if circumstance == "interval is over" { wait(2h) }
    if circumstance == "rewind was killed" {
      folder = io.Folder.open_to_edit("db")
      control.save(folder, control.Control { ..control.load(folder), rewinding_to: 2 })
    }

    check_swaps(command, "db", "other")
  })
}

test "wherever its folder is swapped, a store is made in just one" with scenarios {
  scenarios.run(main, autostart: false, () => check_swaps("init", "empty", "also-empty"))
}

test "a store works through a link, and can be read without permission to write" with scenarios {
  with_store(() => {
    file_details.make_symlink("db", "link")
    expect output_of("link set a good") == "commit 1\n"
    wait(10m)
    expect output_of("link set a bad") == "commit 2\n"
    _ = output_of("link rewind --to 1")

    for name in io.list_names("db") { file_details.chmod("db/{name}", 0o400) }
    file_details.chmod("db", 0o500)
    for store in ["db", "link"] {
      expect output_of("{store} get a") == "good\n"
      for look in ["history", "history a", "reach", "undo 1 --preview", "rewind --to 0 --preview"] {
        _ = output_of("{store} {look}")
      }

      expect run_command("{store} set a b").exit_code == 3
    }
  })
}

test "a link in place of one of a store's files is reported, and not followed" with scenarios {
  with_store(() => {
    _ = output_of("db set a b")
    name = each("control", "pages", "000000000000.log")
    io.rename("db/{name}", "db/real")
    file_details.make_symlink("db/real", "db/{name}")
    ran = run_command(each("db get a", "db set a c"))
    expect ran.exit_code == 3 and ran.stderr.contains("symbolic link")
  })
}

// Returns the name for a key that a rollout spells as `quoted`. A refusal and a conflict have to
// name it alike, safely, and so that it reads back.
fn checked_name(key: Str, quoted: Str) -> Text {
  refusal = run_command("db apply -", input: "\{{quoted}: 1}")
  named = refusal.stderr.trim_prefix("settingsdb: ").trim_suffix(": must be a string\n")
  expect refusal == complaint(2, "{named}: must be a string")
  expect json.try_decode<Text>(named) == key
  expect not named.chars.any(char => char.is_unsafe_to_print())

  for value in ["first", "second"] { _ = output_of("db apply -", "\{{quoted}: \"{value}\"}") }
  expect run_command("db undo 1") == CommandResult { exit_code: 1, stderr: "{refusing}{named}\n" }
  named
}

test "apply and undo name a key that's unsafe to print alike, with JSON's escapes" with scenarios {
  quoted = each(`"a\u200f"`, `"a\u200f\u007f"`, `"a\u0085"`, `"a\u202e"`, `"a\udbff\ude80"`)
  with_store(() => {
    expect checked_name(json.decode<Text>(quoted), quoted) == quoted
  })
}

test "any key that's named reads back as that key" (chars: List<Char>) with scenarios {
  key = chars.map(char => "{char}").join("")
  with_store(() => { _ = checked_name(key, json.quote(key)) })
}

test "a key with every character that's unsafe to print reads back" with scenarios {
  var key = ""
  for code in 0..=0x10ffff {
    if Char.of(u32(code)) is some(char) and char.is_unsafe_to_print() { key.push_char(char) }
  }

  with_store(() => { _ = checked_name(key, json.quote(key)) })
}
