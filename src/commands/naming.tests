// How `apply` names a rollout's bad key, and `undo` its conflicts.
import json
import random
import server/scenarios { CommandResult, run_command, write_file }
import ../main { complaint, files, output_of, refusing, with_store }

// Text that's easily taken for JSON's own punctuation, and is sometimes empty or long.
fn awkward_text(edit rng: random.Rng) -> Text {
  pieces: List<Text> = [
    "a",
    "\"",
    "\\",
    ":",
    ",",
    "\{",
    ".",
    "*",
    "\n",
    "é",
    "😀",
    "k".repeat(1200),
  ]
  List.filled_by(rng.below(4), _ => pieces[rng.below(pieces.size)]).join("")
}

// A JSON string, in one of two spellings.
fn spelled(text: Str, edit rng: random.Rng) -> Text {
  json.quote(text).replace("é", ["é", `\u00e9`][rng.below(2)])
}

table Mistake  | value: Str                   | reason: Str {
  number       | "8080"                       | "must be a string"
  list         | `["secret"]`                 | "must be a string"
  object       | `{"secret": 1, "secret": 2}` | "must be a string"
  half_a_pair  | `"secret\": \", \ud83d"`     | "has half of a surrogate pair"
  repeated_key | `"secret"`                   | "appears twice"
}

// Returns the name for a key that a rollout spells as `quoted`. A refusal and a conflict have to
// name it alike, safely, and so that it reads back.
fn checked_name(key: Str, quoted: Str) -> Text {
  refusal = run_command("db apply -", input: "\{{quoted}: 1}")
  named = refusal.stderr.trim_prefix("settingsdb: ").trim_suffix(": must be a string\n")
  expect refusal == complaint(2, "{named}: must be a string")
  expect json.try_decode<Text>(named) == key
  expect not named.chars.any(char => char.is_unsafe_to_print())

  for value in ["first", "second"] { _ = output_of("db apply -", "\{{quoted}: \"{value}\"}") }
  expect run_command("db undo 1") == CommandResult { exit_code: 1, stderr: "{refusing}{named}\n" }
  named
}

test "half a surrogate pair is refused, and doesn't overwrite another key" with scenarios {
  with_store(() => {
    _ = output_of("db apply -", `{"a\ufffd": "mine", "whole": "\ud83d\ude00"}`)
    for input in [`{"a\ud83d": "theirs"}`, `{"a\ude00": null}`, `{"cut": "\ud83d"}`] {
      expect run_command("db apply -", input: input).exit_code == 2
    }

    expect output_of("db list") == "\{\n  \"a\u{fffd}\": \"mine\",\n  \"whole\": \"😀\"\n}\n"
  })
}

test "a rollout's bad key is named, with its line, and nothing is committed" with scenarios {
  with_store(() => {
    good = `{"net/proxy": "proxy.example", "ui/theme": "light", "old": null}`
    expect output_of("db apply -", good) == "commit 1\n"
    write_file(
      "twice.json",
      "\{\n\"ui/theme\": \"dark\",\n\"net/proxy\": \"p\",\n\"ui/theme\": null\n}\n",
    )

    // A repeat's line is that of the comma or brace after it.
    before = files()
    expect run_command("db apply twice.json") == complaint(2, `"ui/theme": appears twice (line 5)`)
    for (input, message) in [
      (`{"net/proxy": "p", "net/port": 8080}`, `"net/port": must be a string`),
      (`{"printers": {"floor2": "on"}, "ui/theme": null}`, `"printers": must be a string`),
      (
        `{"net/proxy": "p", "desk/banner": "a\ud83d", "z": "ok"}`,
        `"desk/banner": has half of a surrogate pair`,
      ),
      // These have no key to name.
      (`{"a\ufffd": "p", "a\ud83d": "q"}`, "has half of a surrogate pair"),
      (`{"a": "p" "b": "q"}`, "must be JSON, but has a syntax error at byte 10"),
      (`[{"a": 1}]`, "must be an object"),
    ] {
      expect run_command("db apply -", input: input) == complaint(2, message)
    }

    expect files() == before
    expect output_of("db list")
      == "\{\n  \"net/proxy\": \"proxy.example\",\n  \"ui/theme\": \"light\"\n}\n"
  })
}

test "however a rollout is written, the key that's named is the wrong one, and no value is shown" (
  seed: u32,
  mistake: Mistake,
) with scenarios {
  var rng = random.new(seed)
  keys = Set.of(List.filled_by(5, _ => awkward_text(edit rng))).keys()
  var members = keys.map(key => {
    (key, if rng.below(4) > 0 { spelled(awkward_text(edit rng), edit rng) } else { "null" })
  })

  var bad = rng.below(keys.size)
  wrong_key = keys[bad]
  if mistake is :repeated_key {
    bad += 1 + rng.below(keys.size - bad)
  } else {
    _ = members.remove(bad)
  }

  members.insert(bad, (wrong_key, mistake.value))
  var input = "{["", "\u{feff}"][rng.below(2)]}\{", line = 0
  for index, (key, value) in members {
    gap = ["", " ", "\n", "\r\n"][rng.below(4)]
    input.add("{if index > 0 { "," } else { "" }}{gap}{spelled(key, edit rng)}{gap}:{gap}{value}")
    if index == bad { line = input.lines().size }
  }

  has_line = line > 1 and mistake is not :half_a_pair and not wrong_key.is_empty()
  place = if has_line { " (line {line})" } else { "" }
  with_store(() => {
    expect run_command("db apply -", input: "{input}}")
      == complaint(2, "{json.quote(wrong_key)}: {mistake.reason}{place}")
  })
}

test "every conflict is named as a JSON string on its own line, in order" (drawn: List<Text>)
    with scenarios {
  awkward: List<Text> = ["", "a\nb", "\"\\", "\u{7f}\u{9b}\u{2028}\u{202e}", "k".repeat(9000)]
  keys = Set.of(awkward + drawn).keys()
  with_store(() => {
    for value in ["first", "second"] {
      _ = output_of("db apply -", json.encode(Map.of(keys, key => (key, value))))
    }

    ran = run_command("db undo 1")
    named = ran.stderr.strip_prefix(refusing) else panic("the refusal comes first")
    expect ran.exit_code == 1 and ran.stdout == ""
    expect named.lines().map(line => json.decode<Text>(line)) == keys.sorted()
  })
}

test "apply and undo name a key that's unsafe to print alike, with JSON's escapes" with scenarios {
  quoted = each(`"a\u200f"`, `"a\u200f\u007f"`, `"a\u0085"`, `"a\u202e"`, `"a\udbff\ude80"`)
  with_store(() => {
    expect checked_name(json.decode<Text>(quoted), quoted) == quoted
  })
}

test "any key that's named reads back as that key" (chars: List<Char>) with scenarios {
  key = chars.map(char => "{char}").join("")
  with_store(() => { _ = checked_name(key, json.quote(key)) })
}

test "a key with every character that's unsafe to print reads back" with scenarios {
  var key = ""
  for code in 0..=0x10ffff {
    if Char.of(u32(code)) is some(char) and char.is_unsafe_to_print() { key.push_char(char) }
  }

  with_store(() => { _ = checked_name(key, json.quote(key)) })
}
