// What the commands print.
import json
import ./node { Record }

// A JSON object with a line for each record, which `apply` can read back.
pub fn records(found: [Record]) -> Text {
  if found.is_empty() { return "\{}" }

  lines = found.map(record => "  {json.quote(record.key)}: {json.quote(record.value)}")
  "\{\n{lines.join(",\n")}\n}"
}
