// What a store opens as after a crash or damage, and who waits for whom.
import random
import system { FakeDisk }
import tasks
import ./damage { Damaged }
import ./workload { numbered }

with Fs, Disk, FileInfo, FileControl = FakeDisk.new()

// Leaves a commit in the log as a writer would that was killed just before it synced.
fn commit_without_sync(changes: Changes) -> io.File {
  var writer = Writer.open("db")
  start = writer.interval.end()
  _ = writer.commit(changes, writer.store.latest.time, :expire_old)

  log = io.open_to_write(log_path(writer.store.newest_log()))
  written = log.read_all()
  log.resize(start)
  log.sync()
  log.add(written[start..])
  log
}

type LogDamage = flipped | cut | removed

fn damage_log(log: Path, kind: LogDamage, edit rng: random.Rng) {
  at = rng.below(io.read(log).size)
  match kind {
    :flipped => flip_byte(log, at)
    :cut => io.open_to_write(log).resize(at)
    :removed => io.remove(log)
  }
}

// Keeps the store open as a long `list` does, and returns the commit that the files then have.
fn read_slowly(arrival: Duration, length: Duration) -> CommitNumber {
  _ = tasks.sleep(arrival)
  store = Store.open("db")
  _ = tasks.sleep(length)
  control.load(store.folder).checkpoint.number
}

test "once a reader has seen a killed writer's commit, it survives a power cut" {
  _ = new_writer()
  _ = commit_at(1, numbered(0, 300, "old"))
  _ = commit_without_sync(numbered(0, 600, "new"))
  expect has_only(600, "new")

  Disk.restart(each(0..5))
  expect has_only(600, "new")
}

test "a writer doesn't build on a log entry that a failed sync left unsaved" {
  _ = new_writer()
  _ = commit_at(1, numbered(0, 300, "old"))
  log = commit_without_sync(numbered(0, 600, "new"))
  Fs.failing_syncs = 1
  expect log.sync() fails io.Error { .. }
  _ = take log
  expect commit_at(2, numbered(0, 700, "newer")) == 3

  Disk.restart(each(0..5))
  expect has_only(700, "newer")
  expect rewind_to(2).target.number == 2 and has_only(600, "new")
}

test "nothing is read or committed while a killed rewind can't be finished" {
  three_intervals()
  control.save(db(), Control { ..control.load(db()), rewinding_to: 2 })
  Fs.denied = ["db/000000000001.log"]
  expect records() fails io.Error { reason: :denied, .. }
  expect commit_at(21, Changes()) fails io.Error { reason: :denied, .. }

  Fs.denied = []
  expect commit_at(21, Changes()) == 5 and has_only(600, "good")

  control.save(db(), Control { ..control.load(db()), rewinding_to: 3 })
  expect records() fails Damaged { .. }
}

test "a killed rewind is finished before the past is read, or an undo is planned" {
  three_intervals()
  control.save(db(), Control { ..control.load(db()), rewinding_to: 2 })
  flip_byte("db/pages", 8300)
  match each(0..4) {
    0 => expect Store.open("db").look_back(:commit(3)) fails OutOfReach { .. }
    1 => expect Writer.open_to_undo("db", UndoRequest {
      commit: 3,
      keeps_later: true,
    }) fails OutOfReach { .. }
    2 => expect Writer.open_to_undo("db", UndoRequest { commit: 2 }).1.reverts.size == 600
    else => expect Store.open("db").commits_changing("key00000").size == 2
  }

  expect control.load(db()).rewinding_to is none and has_only(600, "good")
}

test "damage to the pages or the control file is reported" {
  _ = new_writer()
  _ = commit_at(1, numbered(0, 5, "old"))
  if each(true, false) { flip_byte("db/pages", 4200) } else { flip_byte("db/control", 9) }
  expect records() fails Damaged { .. }
}

test "a commit that reached the pages, and was then lost from the log, is reported as damage" {
  var writer = new_writer()
  _ = writer.commit_at(1, numbered(0, 300, "good"))
  writer.checkpoint()
  end = writer.interval.end()
  _ = writer.commit_at(2, numbered(0, 3000, "evil"))

  // This is room to overwrite the first pages, but not to add the rest.
  Fs.free_bytes = 5000
  expect writer.checkpoint() fails io.Error { reason: :full, .. }
  _ = take writer
  Fs.free_bytes = 1_000_000

  flip_byte(log_path(0), end + 100)
  expect rewind_to(1) fails Damaged(damage) and damage.offset == end
  expect records() fails Damaged { .. }
}

test "after a crash and then damage to the log, what's read is exactly one commit" (
  seed: u32,
  kind: LogDamage,
) {
  var rng = random.new(seed), writer = new_writer()
  for number in 1..=2 + rng.below(2) {
    _ = writer.commit_at(1, numbered(0, 600, "{number}"))
    if number == 1 { writer.checkpoint() }
  }

  // The checkpoint that's interrupted is this writer's, or the next one's.
  Disk.power_loss_after = rng.below(25)
  {
    if rng.below(2) == 0 { writer.checkpoint() }
    _ = take writer
    _ = Writer.open("db")
  } catch io.Error(_) {}

  disarm_faults()
  Disk.restart(rng.below(1000))
  damage_log(log_path(0), kind, edit rng)

  latest = Store.open("db").latest.number catch failure {
    expect failure is Damaged(_) | io.Error(io.Error { reason: :missing, .. })
    return
  }

  expect has_only(600, "{latest}")
}

test "the records can be copied out when a damaged log also has a torn end" {
  _ = new_writer()
  _ = commit_at(1, numbered(0, 5, "old"))
  flip_byte(log_path(0), 17)
  io.open_to_write(log_path(0)).add("torn")
  expect has_only(5, "old")
}

test "no damage to a log stops a read, once every whole commit has had its checkpoint" (
  seed: u32,
  kind: LogDamage,
  torn_end: List<u8>,
) {
  // These commits are small, so that the damage is often in an index.
  _ = new_writer()
  for number in 1..=3 { _ = commit_at(1, numbered(0, 2, "{number}")) }
  io.open_to_write(log_path(0)).add(torn_end)

  var rng = random.new(seed)
  damage_log(log_path(0), kind, edit rng)
  expect has_only(2, "3")
}

test "readers that keep overlapping don't hold a rewind up" {
  _ = new_writer()
  _ = commit_at(1, numbered(0, 1, "bad"))
  began = Clock.monotonic()
  _ = tasks.all(
    () => {
      _ = tasks.sleep(50ms)
      _ = rewind_to(0)
      expect Clock.monotonic() - began < 1s
    },
    () => tasks.map_index(30, index => read_slowly(100ms * index, 250ms)),
  )
}

test "a writer waits for the readers that came before it, and for no others" (seed: u32) {
  _ = new_writer()
  _ = commit_at(1, Changes())

  var rng = random.new(seed)
  readers = List.filled_by(8, _ => (10ms * rng.below(40), 10ms * rng.below(40)))
  is_rewind = each(true, false)
  (written, seen) = tasks.all(
    () => {
      _ = tasks.sleep(205ms)
      if is_rewind { rewind_to(0).target.number } else { commit_at(2, Changes()) }
    },
    () => tasks.map(readers, ((arrival, length)) => read_slowly(arrival, length)),
  )

  expect seen == readers.map(((arrival, _)) => if arrival > 205ms { written } else { 1 })
}
