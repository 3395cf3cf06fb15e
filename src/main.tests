// These tests run the real main on a simulated machine.
import random
import sim
import tasks
import server/scenarios {
  power_loss, write_file, CommandResult, check_all_or_nothing, check_concurrent, main_host,
  move_clock, run_command, start_command, wait,
}
import ./workload { numbered }

pub fn with_machine(scene: fn()) { scenarios.run(main, autostart: false, scene) }

pub fn with_store(options: Str = "", scene: fn()) {
  with_machine(() => {
    expect output_of("db init {options}") == "commit 0\n"
    scene()
  })
}

pub fn output_of(arguments: Str, input: Str = "") -> Text {
  ran = run_command(arguments, input: input)
  expect ran.exit_code == 0 and ran.stderr == ""
  ran.stdout
}

pub fn complaint(exit_code: Int, message: Str) -> CommandResult {
  CommandResult { exit_code, stderr: "settingsdb: {message}\n" }
}

// Replaces each time with TIME.
pub fn timeless(text: Str) -> Text {
  var out = "", rest = text
  while rest.cut_text("2027-") is (before, some(after)) {
    out.add("{before}TIME")
    rest = after.cut('Z').1 else panic("a time ends with Z")
  }

  out + rest
}

pub fn object_of(members: [Text]) -> Text { "\{\n  {members.join(",\n  ")}\n}\n" }

// The machine's files whose paths start with the prefix, by the rest of their paths.
pub fn files(prefix: Str = "") -> Map<Text, List<u8>> {
  var found = Map<Text, List<u8>>()
  for path, contents in main_host().edit_disk(disk => copy disk.files) {
    if path.strip_prefix(prefix) is some(rest) { found[rest] = contents }
  }

  found
}

// Enough records for several pages.
pub fn batch(first: Int, end: Int, letter: Str) -> Text {
  json.encode(numbered(first, end, letter.repeat(900)))
}

// Each is in a different interval from the one before, except for commit 3.
pub fn roll_out() {
  _ = output_of("db apply -", batch(0, 9, "a"))
  wait(10m)
  _ = output_of("db apply - -m good", batch(0, 2, "b"))
  wait(1m)
  _ = output_of("db apply - -m bad", batch(1, 3, "c"))
  wait(59m)
  _ = output_of("db apply -", batch(8, 14, "d"))
}

// Commit 2 is a bad rollout, and commit 3 changes some of the same keys.
pub fn spoil_the_office() {
  baseline = """
    \{"net/dns": "10.0.0.1", "net/proxy": "good", "ui/font": "sans", "ui/scale": "100",
    "ui/theme": "light"}
    """
  bad = """
    \{"ui/theme": "dark", "net/proxy": "bad", "net/dns": null, "net/vpn": "", "ui/font": "sans",
    "ui/scale": "300", "old": null}
    """
  later = `{"ui/theme": "blue", "ui/scale": "100", "ui/font": "serif", "sec/lock": "5m"}`
  expect output_of("db apply - -m baseline", baseline) == "commit 1\n"
  expect output_of("db apply - -m bad", bad) == "commit 2\n"
  expect output_of("db apply - -m later", later) == "commit 3\n"
}

pub const refusing =
  "settingsdb: these keys have changed again, so it takes --keep-later to undo the rest:\n"

test "records can be set, read, listed and deleted" with scenarios {
  with_store(() => {
    expect output_of("db list") == "\{}\n"
    expect output_of("db set ui/theme dark") == "commit 1\n"
    expect output_of("db apply -", `{"net/proxy": "a\nb", "net/dns": "é"}`) == "commit 2\n"
    expect output_of("db get net/proxy") == "a\nb\n"
    expect output_of("db list net/") == "\{\n  \"net/dns\": \"é\",\n  \"net/proxy\": \"a\\nb\"\n}\n"

    expect output_of("db delete net/dns") == "commit 3\n"
    expect output_of("db apply -", `{"net/proxy": null}`) == "commit 4\n"
    expect output_of("db list") == "\{\n  \"ui/theme\": \"dark\"\n}\n"
    expect run_command("db get net/dns") == complaint(1, "there's no such key")
  })
}

test "mistakes are refused, and commit nothing" with scenarios {
  with_store(() => {
    expect run_command("db init") == complaint(1, "there's already a store in that folder")
    expect run_command("other set a b") == complaint(1, "there's no store in that folder")
    expect run_command("db apply x") == complaint(2, "\"x\": no such file or folder")
    for input in [`{"a": "b"`, `{"a": 1}`, `{"a": "b", "a": "c"}`, ""] {
      expect run_command("db apply -", input: input).exit_code == 2
    }

    expect run_command("db set a {system.decode_file_name([0xff])}")
      == complaint(2, "an argument isn't UTF-8")
    for option in ["--interval 0s", "--interval-commits 0", "--keep 0s"] {
      expect run_command("other init {option}").exit_code == 2
    }

    expect output_of("db set a b") == "commit 1\n"
    expect output_of("--help").contains("usage")
  })
}

test "half a surrogate pair is refused, and doesn't overwrite another key" with scenarios {
  with_store(() => {
    _ = output_of("db apply -", `{"a\ufffd": "mine", "whole": "\ud83d\ude00"}`)
    for input in [`{"a\ud83d": "theirs"}`, `{"a\ude00": null}`, `{"cut": "\ud83d"}`] {
      expect run_command("db apply -", input: input).exit_code == 2
    }

    expect output_of("db list") == "\{\n  \"a\u{fffd}\": \"mine\",\n  \"whole\": \"😀\"\n}\n"
  })
}

test "a rollout's bad key is named, with its line, and nothing is committed" with scenarios {
  with_store(() => {
    good = `{"net/proxy": "proxy.example", "ui/theme": "light", "old": null}`
    expect output_of("db apply -", good) == "commit 1\n"
    write_file(
      "twice.json",
      "\{\n\"ui/theme\": \"dark\",\n\"net/proxy\": \"p\",\n\"ui/theme\": null\n}\n",
    )

    // A repeat's line is that of the comma or brace after it.
    before = files()
    expect run_command("db apply twice.json") == complaint(2, `"ui/theme": appears twice (line 5)`)
    for (input, message) in [
      (`{"net/proxy": "p", "net/port": 8080}`, `"net/port": must be a string`),
      (`{"printers": {"floor2": "on"}, "ui/theme": null}`, `"printers": must be a string`),
      (
        `{"net/proxy": "p", "desk/banner": "a\ud83d", "z": "ok"}`,
        `"desk/banner": has half of a surrogate pair`,
      ),
      // These have no key to name.
      (`{"a\ufffd": "p", "a\ud83d": "q"}`, "has half of a surrogate pair"),
      (`{"a": "p" "b": "q"}`, "must be JSON, but has a syntax error at byte 10"),
      (`[{"a": 1}]`, "must be an object"),
    ] {
      expect run_command("db apply -", input: input) == complaint(2, message)
    }

    expect files() == before
    expect output_of("db list")
      == "\{\n  \"net/proxy\": \"proxy.example\",\n  \"ui/theme\": \"light\"\n}\n"
  })
}

// Text that's easily taken for JSON's own punctuation, and is sometimes empty or long.
fn awkward_text(edit rng: random.Rng) -> Text {
  pieces: List<Text> = [
    "a",
    "\"",
    "\\",
    ":",
    ",",
    "\{",
    ".",
    "*",
    "\n",
    "é",
    "😀",
    "k".repeat(1200),
  ]
  List.filled_by(rng.below(4), _ => pieces[rng.below(pieces.size)]).join("")
}

// A JSON string, in one of two spellings.
fn spelled(text: Str, edit rng: random.Rng) -> Text {
  json.quote(text).replace("é", ["é", `\u00e9`][rng.below(2)])
}

table Mistake  | value: Str                   | reason: Str {
  number       | "8080"                       | "must be a string"
  list         | `["secret"]`                 | "must be a string"
  object       | `{"secret": 1, "secret": 2}` | "must be a string"
  half_a_pair  | `"secret\": \", \ud83d"`     | "has half of a surrogate pair"
  repeated_key | `"secret"`                   | "appears twice"
}

test "however a rollout is written, the key that's named is the wrong one, and no value is shown" (
  seed: u32,
  mistake: Mistake,
) with scenarios {
  var rng = random.new(seed)
  keys = Set.of(List.filled_by(5, _ => awkward_text(edit rng))).keys()
  var members = keys.map(key => {
    (key, if rng.below(4) > 0 { spelled(awkward_text(edit rng), edit rng) } else { "null" })
  })

  var bad = rng.below(keys.size)
  wrong_key = keys[bad]
  if mistake is :repeated_key {
    bad += 1 + rng.below(keys.size - bad)
  } else {
    _ = members.remove(bad)
  }

  members.insert(bad, (wrong_key, mistake.value))
  var input = "{["", "\u{feff}"][rng.below(2)]}\{", line = 0
  for index, (key, value) in members {
    gap = ["", " ", "\n", "\r\n"][rng.below(4)]
    input.add("{if index > 0 { "," } else { "" }}{gap}{spelled(key, edit rng)}{gap}:{gap}{value}")
    if index == bad { line = input.lines().size }
  }

  has_line = line > 1 and mistake is not :half_a_pair and not wrong_key.is_empty()
  place = if has_line { " (line {line})" } else { "" }
  with_store(() => {
    expect run_command("db apply -", input: "{input}}")
      == complaint(2, "{json.quote(wrong_key)}: {mistake.reason}{place}")
  })
}

test "whatever fails, a store is made or it isn't" with scenarios {
  with_machine(() => check_all_or_nothing("db init", reads: ["db list"]))
}

test "whatever fails, a commit is whole or isn't made" with scenarios {
  with_store(() => {
    _ = output_of("db apply -", batch(0, 6, "a"))
    check_all_or_nothing("db apply -", input: batch(4, 10, "b"), reads: ["db list"])
  })
}

test "damage is reported with its place" with scenarios {
  with_store(() => {
    _ = output_of("db set a b")
    write_file("db/pages", "")
    expect run_command("db get a") == complaint(3, "db/pages is damaged at byte 4096")
  })
}

table Concurrent | arguments: Str {
  list           | "db list"
  set            | "db set b 2"
  delete         | "db delete a"
  rewind         | "db rewind --to 0"
}

test "two commands at once act as if one ran after the other" (
  first: Concurrent,
  second: Concurrent,
) with scenarios {
  with_store(() => {
    _ = output_of("db set a 1")
    check_concurrent(first.arguments, second.arguments, reads: ["db list"])
  })
}

test "of two commands that make a store at once, one is refused" with scenarios {
  with_machine(() => {
    check_concurrent("db init", "db init --keep 1h", reads: ["db list"])
  })
}

test "a reader that goes away ends the tool with 141" with scenarios {
  with_store(() => {
    process = start_command("db list")
    process.close_output()
    expect process.wait_for_exit(1m) == 141
  })
}

test "every conflict is named as a JSON string on its own line, in order" (drawn: List<Text>)
    with scenarios {
  awkward: List<Text> = ["", "a\nb", "\"\\", "\u{7f}\u{9b}\u{2028}\u{202e}", "k".repeat(9000)]
  keys = Set.of(awkward + drawn).keys()
  with_store(() => {
    for value in ["first", "second"] {
      _ = output_of("db apply -", json.encode(Map.of(keys, key => (key, value))))
    }

    ran = run_command("db undo 1")
    named = ran.stderr.strip_prefix(refusing) else panic("the refusal comes first")
    expect ran.exit_code == 1 and ran.stdout == ""
    expect named.lines().map(line => json.decode<Text>(line)) == keys.sorted()
  })
}

// Returns the name for a key that a rollout spells as `quoted`. A refusal and a conflict have to
// name it alike, safely, and so that it reads back.
fn checked_name(key: Str, quoted: Str) -> Text {
  refusal = run_command("db apply -", input: "\{{quoted}: 1}")
  named = refusal.stderr.trim_prefix("settingsdb: ").trim_suffix(": must be a string\n")
  expect refusal == complaint(2, "{named}: must be a string")
  expect json.try_decode<Text>(named) == key
  expect not named.chars.any(char => char.is_unsafe_to_print())

  for value in ["first", "second"] { _ = output_of("db apply -", "\{{quoted}: \"{value}\"}") }
  expect run_command("db undo 1") == CommandResult { exit_code: 1, stderr: "{refusing}{named}\n" }
  named
}

test "apply and undo name a key that's unsafe to print alike, with JSON's escapes" with scenarios {
  quoted = each(`"a\u200f"`, `"a\u200f\u007f"`, `"a\u0085"`, `"a\u202e"`, `"a\udbff\ude80"`)
  with_store(() => {
    expect checked_name(json.decode<Text>(quoted), quoted) == quoted
  })
}

test "any key that's named reads back as that key" (chars: List<Char>) with scenarios {
  key = chars.map(char => "{char}").join("")
  with_store(() => { _ = checked_name(key, json.quote(key)) })
}

test "a key with every character that's unsafe to print reads back" with scenarios {
  var key = ""
  for code in 0..=0x10ffff {
    if Char.of(u32(code)) is some(char) and char.is_unsafe_to_print() { key.push_char(char) }
  }

  with_store(() => { _ = checked_name(key, json.quote(key)) })
}
