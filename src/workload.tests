// Random transactions, and a plain model of the records, for the tests of several modules.
import random
import ./node { Record }
import ./tree { Difference }

pub type Model = Map<Text, Text>

// Most keys are long, so that a few dozen make a deep tree. Some need more than a page.
pub fn key_for(number: Int) -> Text {
  "{number % 7}/{number}" + "k".repeat([0, 300, 900, 900, 1200, 5000][number % 6])
}

pub const key_count = 90

pub fn random_changes(edit rng: random.Rng) -> Map<Text, Text?> {
  var changes = Map<Text, Text?>()
  deletes_in_four = rng.below(5)
  for _ in 0..[0, 1, 1, 3, 10, 120][rng.below(6)] {
    value = "{rng.below(10)}".repeat([0, 1, 10, 200, 2000, 9000][rng.below(6)])
    key = key_for(rng.below(key_count))
    changes[key] = if rng.below(4) < deletes_in_four { none } else { value }
  }

  changes
}

// Changes to keys that are already there. Some alter only a value's last byte, which in a long
// record leaves the first page of its leaf as it was.
pub fn random_edits(edit rng: random.Rng, model: Model) -> Map<Text, Text?> {
  var changes = Map<Text, Text?>()
  for key, value in model {
    match rng.below(12) {
      0 => changes[key] = none
      1 | 2 | 3 => changes[key] = "{value.first_bytes(max(value.size - 1, 0))}{rng.below(2)}"
      else => {}
    }
  }

  changes
}

pub fn random_commit(edit rng: random.Rng, model: Model) -> Map<Text, Text?> {
  if rng.below(3) == 0 { random_edits(edit rng, model) } else { random_changes(edit rng) }
}

pub fn apply_to_model(edit model: Model, changes: Map<Text, Text?>) {
  for key, change in changes {
    if change is some(value) { model[key] = value } else { _ = model.swap_remove(key) }
  }
}

pub fn records_of(model: Model, prefix: Str = "") -> List<Record> {
  keys = model.keys().filter(key => key.starts_with(prefix)).sorted()
  keys.map(key => Record { key, value: model[key] })
}

pub fn differences_of(from: Model, to: Model) -> List<Difference> {
  keys = Set.of(from.keys() + to.keys()).keys().sorted()
  keys
    .map(key => Difference { key, from: from.get(key), to: to.get(key) })
    .filter(difference => difference.from != difference.to)
}

// Gives one value to a range of short keys.
pub fn numbered(first: Int, end: Int, value: Str?) -> Map<Text, Text?> {
  var changes = Map<Text, Text?>()
  for number in first..end { changes["key{number.zero_pad(5)}"] = value }
  changes
}
