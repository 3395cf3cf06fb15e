// Looking at earlier commits, against plain copies of the records.
import random
import system { FakeDisk }
import ./workload { differences_of, key_count, key_for, records_of }

with Fs, Disk, FileInfo, FileControl = FakeDisk.new()

test "looking back shows just a retained commit's records, and refuses any other" (seed: u32) {
  var rng = random.new(seed)
  past = random_history(edit rng)
  store = Store.open("db")
  changes = Fs.changes_tried
  for number in -1..16 {
    if past.first_where(made => made.number == number) is some(made) {
      shown = store.look_back(:commit(number))
      key = key_for(rng.below(key_count))
      expect shown.list() == records_of(made.model) and shown.get(key) == made.model.get(key)
    } else {
      expect store.look_back(:commit(number)) fails OutOfReach { .. }
    }
  }

  expect Fs.changes_tried == changes
}

test "commits differ just as their plain copies do" (seed: u32) {
  var rng = random.new(seed)
  past = random_history(edit rng)
  store = Store.open("db")
  for index, made in past {
    other = past[rng.below(past.size)]
    expect store.differences(made.number, other.number) == differences_of(made.model, other.model)
    expect store.differences(made.number) == differences_of(made.model, past[past.size - 1].model)
    if index == 0 {
      expect store.changed_by(made.number) fails Refusal.oldest_commit
    } else {
      expect store.changed_by(made.number) == differences_of(past[index - 1].model, made.model)
    }
  }
}

test "a key's history has just the commits whose plain copies differ at that key" (seed: u32) {
  var rng = random.new(seed)
  past = random_history(edit rng)
  store = Store.open("db")
  for _ in 0..8 {
    key = key_for(rng.below(key_count))
    var expected = List<CommitNumber>()
    for index, made in past[1..] {
      if made.model.get(key) != past[index].model.get(key) { expected.push(made.number) }
    }

    expect store.commits_changing(key).map(commit => commit.number) == expected
  }
}

test "a key's history takes no more reading than the logs and the pages, whatever comes and goes" (
  seed: u32,
) {
  // Some of the even keys have long values. The first commit expires, so those are in the page
  // file.
  var rng = random.new(seed), writer = new_writer(Policy { keep: 1m }), changes = Changes()
  for number in 0..8 by 2 {
    changes["{number}"] = "v".repeat([1, 1, 200_000][rng.below(3)])
  }

  _ = writer.commit_at(0, changes)
  busy = List.filled_by(2, _ => "{2 * rng.below(5) - 1}")
  for _ in 0..40 {
    value: Text? = if rng.below(2) == 0 { "1" } else { none }
    _ = writer.commit_at(10, Map.of_pairs([(busy[rng.below(2)], value)]))
  }

  writer.checkpoint()
  logged = writer.interval.entries.sum(entry => 1 + entry.pages.size)
  _ = take writer

  store = Store.open("db")
  key = "{rng.below(9)}x".first_bytes(1 + rng.below(2))
  reads_before = Disk.read_at.calls.size
  _ = store.commits_changing(key)
  expect Disk.read_at.calls.size - reads_before <= 2 * (logged + store.latest.page_count)
}
