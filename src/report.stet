// What the commands print on standard output. messages.stet has standard error.
import json
import ./history { Commit, CommitNumber }
import ./node { Record }
import ./store { Reach, Work }
import ./tree { Difference }

// A JSON object with a line for each record, which `apply` can read back.
pub fn records(found: [Record]) -> Text {
  object(found, record => "  {json.quote(record.key)}: {json.quote(record.value)}")
}

pub fn differences(found: [Difference]) -> Text {
  object(found, each => {
    "  {json.quote(each.key)}: \{\"from\": {value(each.from)}, \"to\": {value(each.to)}}"
  })
}

fn value(held: Str?) -> Text { held.map(json.quote) else "null" }

// It makes the lines itself, since a list of them that's passed in takes more memory.
fn object<T>(items: [T], line_for: fn(T) -> Text) -> Text {
  if items.is_empty() { return "\{}" }

  lines = items.map(line_for)
  "\{\n{lines.join(",\n")}\n}"
}

pub fn committed(number: CommitNumber) -> Text { "commit {number}" }

// The time is in full, so that this commit fits it if it's given to --at.
fn commit(made: Commit) -> Text {
  line = "commit {made.number} at {made.time}"
  if made.note.is_empty() { line } else { "{line} {json.quote(made.note)}" }
}

pub fn rewind(work: Work, is_preview: Bool) -> Text {
  """
    {if is_preview { "would rewind" } else { "rewound" }} to {commit(work.target)}
    starting from {commit(work.start)}
    images restored:   {work.images_restored}
    commits replayed:  {work.commits_replayed}
    commits discarded: {work.commits_discarded}
    pages written:     {work.pages_written} of {work.target.page_count}
    pages removed:     {work.pages_removed}
    """
}

// Returns none if there are no lines.
pub fn commits(found: [Commit]) -> Text? {
  if found.is_empty() { none } else { found.map(commit).join("\n") }
}

pub fn reach(found: Reach, now: Moment) -> Text {
  policy = found.policy
  age = Duration.from_seconds((now - found.oldest.time).seconds())
  intervals = found.intervals.with_noun("interval", "intervals")
  """
    reaches back {duration(age)}
    oldest:   {commit(found.oldest)}
    latest:   {commit(found.latest)}
    logs:     {intervals} in {found.log_bytes.with_commas()} bytes
    interval: {duration(policy.interval)} or {policy.interval_commits.with_noun("commit", "commits")}
    keep:     {duration(policy.keep)}
    """
}

// In the form that --ago takes.
fn duration(length: Duration) -> Text {
  if length < 1m { return "{length}" }

  minutes = length.seconds() / 60
  var text = ""
  if minutes >= 60 { text.add("{minutes / 60}h") }
  if minutes % 60 > 0 { text.add("{minutes % 60}m") }
  if length > 1m * minutes { text.add("{length - 1m * minutes}") }
  text
}

test duration {
  0s    => "0s"
  90.5s => "1m30.5s"
  1m    => "1m"
  1h    => "1h"
  24h   => "24h"
  3661s => "1h1m1s"
}
