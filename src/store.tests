// What the tests of the store's parts share, and then the tests of the whole engine.
import random
import system { FakeDisk }
import ./workload { Model, apply_to_model, numbered, random_changes, random_commit, records_of }

with Fs, Disk, FileInfo, FileControl = FakeDisk.new()

fn db() -> io.Folder { io.Folder.open_to_edit("db") }

fn log_path(log: LogNumber) -> Path { "db/{logs.file_name(log)}" }

fn minute(number: Int) -> Moment { Moment.epoch() + 1m * number }

fn new_writer(policy: Policy = Policy {}) -> Writer {
  create("db", policy, minute(0))
  Writer.open("db")
}

// Commits as `set` does, but with no checkpoint.
fn Writer.commit_at(edit self, minutes: Int, changes: Changes) -> Commit {
  @commit(changes, minute(minutes), :expire_old)
}

fn commit_at(minutes: Int, changes: Changes) -> CommitNumber {
  var writer = Writer.open("db")
  commit = writer.commit_at(minutes, changes)
  writer.checkpoint()
  commit.number
}

fn records() -> List<Record> { Store.open("db").list() }

fn has_only(count: Int, value: Str) -> Bool {
  found = records()
  found.size == count and found.all(record => record.value == value)
}

fn flip_byte(path: Path, at: Int) { io.open_to_write(path).write_at(at, [~io.read(path)[at]]) }

fn rewind_to(number: Int) -> Work { Writer.open("db").rewind(:commit(number)) }

// Commit 1 fills the store. Commits 2 and 3 are in the next interval, and 4 is in a third.
fn three_intervals() {
  _ = new_writer()
  _ = commit_at(0, numbered(0, 400, "first"))
  _ = commit_at(10, numbered(0, 600, "good"))
  _ = commit_at(11, numbered(0, 300, "bad"))
  _ = commit_at(20, numbered(0, 900, "worse"))
}

// One of the next few changes to the disk goes wrong, or none does. Returns true for a power cut.
fn arm_fault(edit rng: random.Rng) -> Bool {
  kind = rng.below(5)
  match kind {
    0 => Disk.power_loss_after = rng.below(40)
    1 => Fs.failing_changes = [rng.below(40)]
    2 => Fs.syncs_before_failure = rng.below(16)
    else => {}
  }

  kind == 0
}

fn disarm_faults() {
  Disk.power_loss_after = -1
  Fs.failing_changes = []
  Fs.syncs_before_failure = none
}

data Made { number: CommitNumber, model: Model }

fn shows(past: [Made]) -> Bool {
  store = Store.open("db")
  store.commits().map(commit => commit.number)
      == past.map(made => made.number).filter(number => number >= store.oldest().number)
    and store.list() == records_of(past[past.size - 1].model)
}

// Makes random commits and rewinds, and returns a plain copy of each commit that's retained.
// The last few commits may have had no checkpoint.
fn random_history(edit rng: random.Rng) -> List<Made> {
  var writer = new_writer(Policy { keep: 20m }), now = 0
  var past: List<Made> = [Made { number: 0, model: Map() }]
  for _ in 0..14 {
    now += [0, 0, 1, 2, 9][rng.below(5)]
    if rng.below(6) == 0 {
      past.truncate(past.size - rng.below(min(past.size, 3)))
      _ = writer.rewind(:commit(past[past.size - 1].number))
      writer = Writer.open("db")
      continue
    }

    changes = random_commit(edit rng, past[past.size - 1].model)
    past.push(Made { ..past[past.size - 1], number: writer.commit_at(now, changes).number })
    apply_to_model(edit past[past.size - 1].model, changes)
    past.retain(made => made.number >= writer.store.oldest().number)
    if rng.below(2) == 0 { writer.checkpoint() }
  }

  past
}

test "a store is never made over other files, even a store that has lost its control file" {
  expect records() fails Refusal.no_store
  _ = new_writer()
  _ = commit_at(1, numbered(0, 5, "old"))
  expect new_writer() fails Refusal.already_a_store

  io.remove("db/control")
  expect new_writer() fails Refusal.folder_in_use
}

test "after fault upon fault, every retained commit can still be had exactly" (seed: u32) {
  _ = new_writer(Policy { keep: 30m })
  Fs.garbles_torn_writes = true
  var rng = random.new(seed), now = 0
  var past: List<Made> = [Made { number: 0, model: Map() }]
  for _ in 0..20 {
    now += [-7, 0, 1, 2, 9, 9][rng.below(6)]
    reachable = Store.open("db").commits().size
    oldest = Store.open("db").oldest().number
    changes = random_changes(edit rng)
    is_commit = rng.below(4) > 0
    var wanted = copy past
    if is_commit {
      wanted.push(Made { ..past[past.size - 1], number: Store.open("db").next_number() })
      apply_to_model(edit wanted[past.size].model, changes)
    } else {
      wanted.truncate(past.size - rng.below(min(reachable, 4)))
    }

    loses_power = arm_fault(edit rng)
    var was_acknowledged = false
    {
      var writer = Writer.open("db")
      if is_commit {
        _ = writer.commit_at(now, changes)
        was_acknowledged = true
        if rng.below(3) > 0 { writer.checkpoint() }
      } else {
        _ = writer.rewind(:commit(wanted[wanted.size - 1].number))
        was_acknowledged = true
      }
    } catch io.Error(_) {}

    disarm_faults()
    if loses_power or rng.below(4) == 0 { Disk.restart(rng.below(1000)) }
    was_made = was_acknowledged or shows(wanted)
    if was_made { past = wanted }
    expect shows(past)
    expect (is_commit and was_made) or Store.open("db").oldest().number == oldest
  }

  Disk.restart(rng.below(1000))
  expect shows(past)
  for _ in 1..Store.open("db").commits().size {
    _ = past.pop()
    _ = rewind_to(past[past.size - 1].number)
    expect shows(past)
  }
}
