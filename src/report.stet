// What the commands print.
import json
import ./history { Commit }
import ./node { Record }
import ./store { OutOfReach, Work }

// A JSON object with a line for each record, which `apply` can read back.
pub fn records(found: [Record]) -> Text {
  if found.is_empty() { return "\{}" }

  lines = found.map(record => "  {json.quote(record.key)}: {json.quote(record.value)}")
  "\{\n{lines.join(",\n")}\n}"
}

// The time is in full, so that it picks this commit if it's given to --at.
fn commit(made: Commit) -> Text {
  line = "commit {made.number} at {made.time}"
  if made.note.is_empty() { line } else { "{line} {json.quote(made.note)}" }
}

pub fn rewind(work: Work, is_preview: Bool) -> Text {
  """
    {if is_preview { "would rewind" } else { "rewound" }} to {commit(work.target)}
    starting from {commit(work.start)}
    images restored:   {work.images_restored}
    commits replayed:  {work.commits_replayed}
    commits discarded: {work.commits_discarded}
    pages written:     {work.pages_written} of {work.target.page_count}
    pages removed:     {work.pages_removed}
    """
}

pub fn out_of_reach(refusal: OutOfReach) -> Text {
  "that isn't in the retained history, which has the commits from {refusal.oldest.number} "
    + "({refusal.oldest.time}) to {refusal.latest.number}, less any that a rewind discarded"
}
