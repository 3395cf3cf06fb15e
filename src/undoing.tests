// Undos, against plain copies of the records.
import random
import system { FakeDisk }
import ./workload { differences_of, key_count, key_for, records_of }

with Fs, Disk, FileInfo, FileControl = FakeDisk.new()

// Makes a few undos in a random history, and compares each with what the plain copies call for.
fn check_undos(edit rng: random.Rng, prefix: Str) {
  past = random_history(edit rng)
  var today = copy past[past.size - 1].model
  for _ in 0..min(past.size - 1, 3) {
    index = 1 + rng.below(past.size - 1)
    (before, given) = (past[index - 1].model, past[index].model)
    var conflicts = List<Text>(), expected = copy today
    for key in List.filled_by(key_count, key_for).sorted() {
      if not key.starts_with(prefix) { continue }
      if before.get(key) == given.get(key) or today.get(key) == before.get(key) { continue }
      if today.get(key) != given.get(key) {
        conflicts.push(key)
      } else if before.get(key) is some(value) {
        expected[key] = value
      } else {
        _ = expected.swap_remove(key)
      }
    }

    request = UndoRequest { commit: past[index].number, prefix }
    if not conflicts.is_empty() {
      files = copy Fs.files
      expect Writer.open_to_undo("db", request) fails Conflicts(refusal)
        and refusal.keys == conflicts
      expect Fs.files == files
    }

    allowed = UndoRequest { ..request, keeps_later: not conflicts.is_empty() }
    previewed = Store.open("db").plan_undo(allowed)
    (opened, planned) = Writer.open_to_undo("db", allowed)
    expect previewed == planned
    expect planned == UndoPlan { reverts: differences_of(today, expected), conflicts }

    var writer = opened
    _ = writer.commit_undo(planned, minute(0))
    expect writer.store.list() == records_of(expected)
    today = expected
  }
}

test "an undo puts back just the keys that hold what its commit gave them" (seed: u32) {
  var rng = random.new(seed)
  check_undos(edit rng, "")
}

test "an undo of one group neither alters nor names a key outside it" (seed: u32) {
  var rng = random.new(seed)
  prefix = key_for(rng.below(key_count)).first_bytes([1, 2, 3, 9000][rng.below(4)])
  check_undos(edit rng, prefix)
}
