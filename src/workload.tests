// Random transactions, and a plain model of the records, for the tests of several modules.
import random
import ./node { Record }

pub type Model = Map<Text, Text>

// Most keys are long, so that a few dozen make a deep tree. Some need more than a page.
pub fn key_for(number: Int) -> Text {
  "{number % 7}/{number}" + "k".repeat([0, 300, 900, 900, 1200, 5000][number % 6])
}

pub const key_count = 90

pub fn random_changes(edit rng: random.Rng) -> Map<Text, Text?> {
  var changes = Map<Text, Text?>()
  deletes_in_four = rng.below(5)
  for _ in 0..[0, 1, 1, 3, 10, 120][rng.below(6)] {
    value = "{rng.below(10)}".repeat([0, 1, 10, 200, 2000, 9000][rng.below(6)])
    key = key_for(rng.below(key_count))
    changes[key] = if rng.below(4) < deletes_in_four { none } else { value }
  }

  changes
}

pub fn apply_to_model(edit model: Model, changes: Map<Text, Text?>) {
  for key, change in changes {
    if change is some(value) { model[key] = value } else { _ = model.swap_remove(key) }
  }
}

pub fn records_of(model: Model, prefix: Str = "") -> List<Record> {
  keys = model.keys().filter(key => key.starts_with(prefix)).sorted()
  keys.map(key => Record { key, value: model[key] })
}

// Gives one value to a range of short keys.
pub fn numbered(first: Int, end: Int, value: Str?) -> Map<Text, Text?> {
  var changes = Map<Text, Text?>()
  for number in first..end { changes["key{number.zero_pad(5)}"] = value }
  changes
}
