// What the commands print.
import json
import ./history { Commit }
import ./node { Record }
import ./store { OutOfReach, Reach, Work }
import ./tree { Difference }

// A JSON object with a line for each record, which `apply` can read back.
pub fn records(found: [Record]) -> Text {
  object(found, record => "  {json.quote(record.key)}: {json.quote(record.value)}")
}

pub fn differences(found: [Difference]) -> Text {
  object(found, each => {
    "  {json.quote(each.key)}: \{\"from\": {value(each.from)}, \"to\": {value(each.to)}}"
  })
}

fn value(held: Str?) -> Text { held.map(json.quote) else "null" }

// It makes the lines itself, since a list of them that's passed in takes more memory.
fn object<T>(items: [T], line_for: fn(T) -> Text) -> Text {
  if items.is_empty() { return "\{}" }

  lines = items.map(line_for)
  "\{\n{lines.join(",\n")}\n}"
}

pub fn keys(named: [Text]) -> Text { named.map(key_name).join("\n") }

// A key in a message, as a JSON string. Standard error has its own escapes for what's unsafe to
// print, which aren't JSON, so this leaves it none to make.
fn key_name(key: Str) -> Text {
  var name = ""
  for char in json.quote(key).chars {
    if char.is_unsafe_to_print() {
      for unit in "{char}".to_utf16() { name.add(`\u` + unit.hex(4)) }
    } else {
      name.push_char(char)
    }
  }

  name
}

// The time is in full, so that this commit fits it if it's given to --at.
fn commit(made: Commit) -> Text {
  line = "commit {made.number} at {made.time}"
  if made.note.is_empty() { line } else { "{line} {json.quote(made.note)}" }
}

pub fn rewind(work: Work, is_preview: Bool) -> Text {
  """
    {if is_preview { "would rewind" } else { "rewound" }} to {commit(work.target)}
    starting from {commit(work.start)}
    images restored:   {work.images_restored}
    commits replayed:  {work.commits_replayed}
    commits discarded: {work.commits_discarded}
    pages written:     {work.pages_written} of {work.target.page_count}
    pages removed:     {work.pages_removed}
    """
}

pub fn out_of_reach(refusal: OutOfReach) -> Text {
  "that isn't in the retained history, which has the commits from {refusal.oldest.number} "
    + "({refusal.oldest.time}) to {refusal.latest.number}, less any that a rewind discarded"
}

// The key comes from the rollout, since the error's own path is cut short and keeps its escapes, so
// it could be the name of another key.
pub fn bad_rollout(rollout: [u8], error: json.Error) -> Text {
  if error.cause is :invalid | :duplicate_name
      and error.offset is some(offset)
      and open_key(rollout[..offset]) is some(key) {
    place = error.logged_path().cut_text(", line ").1.map(line => " (line {line})") else ""
    return "{key_name(key)}: {error.reason}{place}"
  }

  "{error}"
}

// Given the start of a flat JSON object, returns the key whose value it stops at or in, if any.
fn open_key(start: [u8]) -> Text? {
  var member_at = 0, colon_at: Int? = none, is_quoted = false, is_escaped = false
  for at, byte in start {
    if is_escaped {
      is_escaped = false
      continue
    }

    match byte {
      '"' => is_quoted = not is_quoted
      '\\' => is_escaped = true
      '{' | ',' if not is_quoted => (member_at, colon_at) = (at + 1, none)
      ':' if not is_quoted => colon_at = at
      else => {}
    }
  }

  json.unquote(try start[member_at..try colon_at].trim().utf8())
}

// Returns none if there are no lines.
pub fn commits(found: [Commit]) -> Text? {
  if found.is_empty() { none } else { found.map(commit).join("\n") }
}

pub fn reach(found: Reach, now: Moment) -> Text {
  policy = found.policy
  age = Duration.from_seconds((now - found.oldest.time).seconds())
  intervals = found.intervals.with_noun("interval", "intervals")
  """
    reaches back {duration(age)}
    oldest:   {commit(found.oldest)}
    latest:   {commit(found.latest)}
    logs:     {intervals} in {found.log_bytes.with_commas()} bytes
    interval: {duration(policy.interval)} or {policy.interval_commits.with_noun("commit", "commits")}
    keep:     {duration(policy.keep)}
    """
}

// In the form that --ago takes.
fn duration(length: Duration) -> Text {
  if length < 1m { return "{length}" }

  minutes = length.seconds() / 60
  var text = ""
  if minutes >= 60 { text.add("{minutes / 60}h") }
  if minutes % 60 > 0 { text.add("{minutes % 60}m") }
  if length > 1m * minutes { text.add("{length - 1m * minutes}") }
  text
}

test duration {
  0s    => "0s"
  90.5s => "1m30.5s"
  1m    => "1m"
  1h    => "1h"
  24h   => "24h"
  3661s => "1h1m1s"
}
