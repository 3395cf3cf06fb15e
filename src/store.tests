import file_details
import random
import system { FakeDisk }
import tasks
import ./workload {
  Model, apply_to_model, differences_of, key_count, key_for, numbered, random_changes,
  random_commit, records_of,
}

with Fs, Disk, FileInfo, FileControl = FakeDisk.new()

fn db() -> io.Folder { io.Folder.open_to_edit("db") }

fn log_path(log: LogNumber) -> Path { "db/{logs.file_name(log)}" }

fn minute(number: Int) -> Moment { Moment.epoch() + 1m * number }

fn new_writer(policy: Policy = Policy {}) -> Writer {
  create("db", policy, minute(0))
  Writer.open("db")
}

// Commits as `set` does, but with no checkpoint.
fn Writer.commit_at(edit self, minutes: Int, changes: Changes) -> Commit {
  @commit(changes, minute(minutes), :expire_old)
}

fn commit_at(minutes: Int, changes: Changes) -> CommitNumber {
  var writer = Writer.open("db")
  commit = writer.commit_at(minutes, changes)
  writer.checkpoint()
  commit.number
}

fn records() -> List<Record> { Store.open("db").list() }

fn has_only(count: Int, value: Str) -> Bool {
  found = records()
  found.size == count and found.all(record => record.value == value)
}

fn flip_byte(path: Path, at: Int) { io.open_to_write(path).write_at(at, [~io.read(path)[at]]) }

fn rewind_to(number: Int) -> Work { Writer.open("db").rewind(:commit(number)) }

// Commit 1 fills the store. Commits 2 and 3 are in the next interval, and 4 is in a third.
fn three_intervals() {
  _ = new_writer()
  _ = commit_at(0, numbered(0, 400, "first"))
  _ = commit_at(10, numbered(0, 600, "good"))
  _ = commit_at(11, numbered(0, 300, "bad"))
  _ = commit_at(20, numbered(0, 900, "worse"))
}

fn disarm_faults() {
  Disk.power_loss_after = -1
  Fs.failing_changes = []
  Fs.syncs_before_failure = none
}

data Made { number: CommitNumber, model: Model }

// Makes random commits and rewinds, and returns a plain copy of each commit that's retained.
// The last few commits may have had no checkpoint.
fn random_history(edit rng: random.Rng) -> List<Made> {
  var writer = new_writer(Policy { keep: 20m }), now = 0
  var past: List<Made> = [Made { number: 0, model: Map() }]
  for _ in 0..14 {
    now += [0, 0, 1, 2, 9][rng.below(5)]
    if rng.below(6) == 0 {
      past.truncate(past.size - rng.below(min(past.size, 3)))
      _ = writer.rewind(:commit(past[past.size - 1].number))
      writer = Writer.open("db")
      continue
    }

    changes = random_commit(edit rng, past[past.size - 1].model)
    past.push(Made { ..past[past.size - 1], number: writer.commit_at(now, changes).number })
    apply_to_model(edit past[past.size - 1].model, changes)
    past.retain(made => made.number >= writer.store.oldest().number)
    if rng.below(2) == 0 { writer.checkpoint() }
  }

  past
}

test "a commit survives a power cut, with or without a checkpoint" {
  var writer = new_writer()
  _ = writer.commit_at(1, numbered(0, 500, "old"))
  if each(true, false) { writer.checkpoint() }
  _ = writer.commit_at(2, numbered(0, 900, "new"))
  if each(true, false) { writer.checkpoint() }
  _ = take writer

  Disk.restart(each(0..3))
  expect has_only(900, "new")
  expect commit_at(3, Changes()) == 3 and has_only(900, "new")
}

test "a power cut that tears pages leaves a commit whole or not made" {
  _ = new_writer()
  _ = commit_at(1, numbered(0, 300, "old"))

  Fs.garbles_torn_writes = true
  Disk.power_loss_after = each(0..40)
  var was_acknowledged = false
  {
    var writer = Writer.open("db")
    _ = writer.commit_at(each(2, 20), numbered(0, 600, "new"))
    was_acknowledged = true
    writer.checkpoint()
  } catch io.Error(_) {}

  Disk.restart(each(0..5))
  expect has_only(600, "new") or (not was_acknowledged and has_only(300, "old"))

  // The history is still good.
  _ = commit_at(3, numbered(0, 700, "newer"))
  expect rewind_to(1).target.number == 1 and has_only(300, "old")
}

// Leaves a commit in the log as a writer would that was killed just before it synced.
fn commit_without_sync(changes: Changes) -> io.File {
  var writer = Writer.open("db")
  start = writer.interval.end()
  _ = writer.commit(changes, writer.store.latest.time, :expire_old)

  log = io.open_to_write(log_path(writer.store.newest_log()))
  written = log.read_all()
  log.resize(start)
  log.sync()
  log.add(written[start..])
  log
}

test "once a reader has seen a killed writer's commit, it survives a power cut" {
  _ = new_writer()
  _ = commit_at(1, numbered(0, 300, "old"))
  _ = commit_without_sync(numbered(0, 600, "new"))
  expect has_only(600, "new")

  Disk.restart(each(0..5))
  expect has_only(600, "new")
}

test "a failed commit that the history left out, or a rewind went back past, doesn't come back" {
  var writer = new_writer()
  _ = writer.commit_at(1, numbered(0, 1, "old"))
  writer.checkpoint()

  // The entry reaches the disk though its sync fails, and cutting it off again doesn't.
  Fs.failing_syncs = 2
  Fs.false_sync_failures = 1
  expect writer.commit_at(2, numbered(0, 1, "bad")) fails io.Error { .. }
  _ = take writer

  if each(true, false) {
    expect Store.open("db").commits().size == 2
  } else {
    expect rewind_to(1).commits_discarded == 0
  }

  Disk.restart(each(0..20))
  expect has_only(1, "old")
}

test "a writer whose commit failed doesn't take the one before for the latest" {
  var writer = new_writer()
  _ = writer.commit_at(1, numbered(0, 1, "old"))
  writer.checkpoint()

  // The entry is written, but syncing it and cutting it off both fail.
  Fs.failing_changes = [1, 0]
  expect writer.commit_at(2, numbered(0, 1, "bad")) fails io.Error { .. }
  disarm_faults()

  _ = writer.rewind(:commit(1)) catch Refusal(_) { rewind_to(1) }
  expect has_only(1, "old")
}

test "a writer doesn't build on a log entry that a failed sync left unsaved" {
  _ = new_writer()
  _ = commit_at(1, numbered(0, 300, "old"))
  log = commit_without_sync(numbered(0, 600, "new"))
  Fs.failing_syncs = 1
  expect log.sync() fails io.Error { .. }
  _ = take log
  expect commit_at(2, numbered(0, 700, "newer")) == 3

  Disk.restart(each(0..5))
  expect has_only(700, "newer")
  expect rewind_to(2).target.number == 2 and has_only(600, "new")
}

test "pages that a failed checkpoint added to the file are really saved by the next one" {
  _ = new_writer()
  _ = commit_at(1, numbered(0, 300, "old"))
  var writer = Writer.open("db")
  _ = writer.commit_at(2, numbered(0, 900, "new"))
  Fs.failing_syncs = 1
  expect writer.checkpoint() fails io.Error { .. }
  _ = take writer

  _ = Writer.open("db")
  expect control.load(db()).checkpoint.number == 2
  Disk.restart(each(0..5))
  expect has_only(900, "new")
}

test "a commit whose pages find the disk full can still be read" {
  var writer = new_writer()
  _ = writer.commit_at(1, numbered(0, 500, "new"))
  Fs.free_bytes = 0
  expect writer.checkpoint() fails io.Error { reason: :full, .. }
  expect writer.commit_at(2, Changes()) fails Refusal.must_reopen
  _ = take writer
  expect has_only(500, "new")
}

test "damage to the pages or the control file is reported" {
  _ = new_writer()
  _ = commit_at(1, numbered(0, 5, "old"))
  if each(true, false) { flip_byte("db/pages", 4200) } else { flip_byte("db/control", 9) }
  expect records() fails Damaged { .. }
}

test "a store is never made over other files, even a store that has lost its control file" {
  expect records() fails Refusal.no_store
  _ = new_writer()
  _ = commit_at(1, numbered(0, 5, "old"))
  expect new_writer() fails Refusal.already_a_store

  io.remove("db/control")
  expect new_writer() fails Refusal.folder_in_use
}

fn image_count(entries: [Entry]) -> Int {
  entries.sum(entry => entry.pages.count((_, change) => change.earlier is :image(_)))
}

test "a page that changes at every commit has one image in each interval" {
  _ = new_writer()
  for minutes in 0..15 { _ = commit_at(minutes, numbered(0, 1, "{minutes}")) }

  bases = control.load(db()).bases
  expect bases.map(base => Int(base.number)) == [0, 5, 10]

  // The page is new in the first interval, so it has no earlier image there.
  expect bases.map(base => image_count(logs.read_entries(db(), base.number, base.number + 5)))
    == [0, 1, 1]
}

test "nothing is read or committed while a killed rewind can't be finished" {
  three_intervals()
  control.save(db(), Control { ..control.load(db()), rewinding_to: 2 })
  Fs.denied = ["db/000000000001.log"]
  expect records() fails io.Error { reason: :denied, .. }
  expect commit_at(21, Changes()) fails io.Error { reason: :denied, .. }

  Fs.denied = []
  expect commit_at(21, Changes()) == 5 and has_only(600, "good")

  control.save(db(), Control { ..control.load(db()), rewinding_to: 3 })
  expect records() fails Damaged { .. }
}

// One of the next few changes to the disk goes wrong, or none does. Returns true for a power cut.
fn arm_fault(edit rng: random.Rng) -> Bool {
  kind = rng.below(5)
  match kind {
    0 => Disk.power_loss_after = rng.below(40)
    1 => Fs.failing_changes = [rng.below(40)]
    2 => Fs.syncs_before_failure = rng.below(16)
    else => {}
  }

  kind == 0
}

fn shows(past: [Made]) -> Bool {
  store = Store.open("db")
  store.commits().map(commit => commit.number)
      == past.map(made => made.number).filter(number => number >= store.oldest().number)
    and store.list() == records_of(past[past.size - 1].model)
}

test "after fault upon fault, every retained commit can still be had exactly" (seed: u32) {
  _ = new_writer(Policy { keep: 30m })
  Fs.garbles_torn_writes = true
  var rng = random.new(seed), now = 0
  var past: List<Made> = [Made { number: 0, model: Map() }]
  for _ in 0..20 {
    now += [-7, 0, 1, 2, 9, 9][rng.below(6)]
    reachable = Store.open("db").commits().size
    oldest = Store.open("db").oldest().number
    changes = random_changes(edit rng)
    is_commit = rng.below(4) > 0
    var wanted = copy past
    if is_commit {
      wanted.push(Made { ..past[past.size - 1], number: Store.open("db").next_number() })
      apply_to_model(edit wanted[past.size].model, changes)
    } else {
      wanted.truncate(past.size - rng.below(min(reachable, 4)))
    }

    loses_power = arm_fault(edit rng)
    var was_acknowledged = false
    {
      var writer = Writer.open("db")
      if is_commit {
        _ = writer.commit_at(now, changes)
        was_acknowledged = true
        if rng.below(3) > 0 { writer.checkpoint() }
      } else {
        _ = writer.rewind(:commit(wanted[wanted.size - 1].number))
        was_acknowledged = true
      }
    } catch io.Error(_) {}

    disarm_faults()
    if loses_power or rng.below(4) == 0 { Disk.restart(rng.below(1000)) }
    was_made = was_acknowledged or shows(wanted)
    if was_made { past = wanted }
    expect shows(past)
    expect (is_commit and was_made) or Store.open("db").oldest().number == oldest
  }

  Disk.restart(rng.below(1000))
  expect shows(past)
  for _ in 1..Store.open("db").commits().size {
    _ = past.pop()
    _ = rewind_to(past[past.size - 1].number)
    expect shows(past)
  }
}

test "a commit that reached the pages, and was then lost from the log, is reported as damage" {
  var writer = new_writer()
  _ = writer.commit_at(1, numbered(0, 300, "good"))
  writer.checkpoint()
  end = writer.interval.end()
  _ = writer.commit_at(2, numbered(0, 3000, "evil"))

  // This is room to overwrite the first pages, but not to add the rest.
  Fs.free_bytes = 5000
  expect writer.checkpoint() fails io.Error { reason: :full, .. }
  _ = take writer
  Fs.free_bytes = 1_000_000

  flip_byte(log_path(0), end + 100)
  expect rewind_to(1) fails Damaged(damage) and damage.offset == end
  expect records() fails Damaged { .. }
}

type LogDamage = flipped | cut | removed

fn damage_log(log: Path, kind: LogDamage, edit rng: random.Rng) {
  at = rng.below(io.read(log).size)
  match kind {
    :flipped => flip_byte(log, at)
    :cut => io.open_to_write(log).resize(at)
    :removed => io.remove(log)
  }
}

test "after a crash and then damage to the log, what's read is exactly one commit" (
  seed: u32,
  kind: LogDamage,
) {
  var rng = random.new(seed), writer = new_writer()
  for number in 1..=2 + rng.below(2) {
    _ = writer.commit_at(1, numbered(0, 600, "{number}"))
    if number == 1 { writer.checkpoint() }
  }

  // The checkpoint that's interrupted is this writer's, or the next one's.
  Disk.power_loss_after = rng.below(25)
  {
    if rng.below(2) == 0 { writer.checkpoint() }
    _ = take writer
    _ = Writer.open("db")
  } catch io.Error(_) {}

  disarm_faults()
  Disk.restart(rng.below(1000))
  damage_log(log_path(0), kind, edit rng)

  latest = Store.open("db").latest.number catch failure {
    expect failure is Damaged(_) | io.Error(io.Error { reason: :missing, .. })
    return
  }

  expect has_only(600, "{latest}")
}

test "the records can be copied out when a damaged log also has a torn end" {
  _ = new_writer()
  _ = commit_at(1, numbered(0, 5, "old"))
  flip_byte(log_path(0), 17)
  io.open_to_write(log_path(0)).add("torn")
  expect has_only(5, "old")
}

test "no damage to a log stops a read, once every whole commit has had its checkpoint" (
  seed: u32,
  kind: LogDamage,
  torn_end: List<u8>,
) {
  // These commits are small, so that the damage is often in an index.
  _ = new_writer()
  for number in 1..=3 { _ = commit_at(1, numbered(0, 2, "{number}")) }
  io.open_to_write(log_path(0)).add(torn_end)

  var rng = random.new(seed)
  damage_log(log_path(0), kind, edit rng)
  expect has_only(2, "3")
}

// Keeps the store open as a long `list` does, and returns the commit that the files then have.
fn read_slowly(arrival: Duration, length: Duration) -> CommitNumber {
  _ = tasks.sleep(arrival)
  store = Store.open("db")
  _ = tasks.sleep(length)
  control.load(store.folder).checkpoint.number
}

test "readers that keep overlapping don't hold a rewind up" {
  _ = new_writer()
  _ = commit_at(1, numbered(0, 1, "bad"))
  began = Clock.monotonic()
  _ = tasks.all(
    () => {
      _ = tasks.sleep(50ms)
      _ = rewind_to(0)
      expect Clock.monotonic() - began < 1s
    },
    () => tasks.map_index(30, index => read_slowly(100ms * index, 250ms)),
  )
}

test "a writer waits for the readers that came before it, and for no others" (seed: u32) {
  _ = new_writer()
  _ = commit_at(1, Changes())

  var rng = random.new(seed)
  readers = List.filled_by(8, _ => (10ms * rng.below(40), 10ms * rng.below(40)))
  is_rewind = each(true, false)
  (written, seen) = tasks.all(
    () => {
      _ = tasks.sleep(205ms)
      if is_rewind { rewind_to(0).target.number } else { commit_at(2, Changes()) }
    },
    () => tasks.map(readers, ((arrival, length)) => read_slowly(arrival, length)),
  )

  expect seen == readers.map(((arrival, _)) => if arrival > 205ms { written } else { 1 })
}

// The mode, owner and group.
fn access_to(name: Str) -> (Int, Int, Int) {
  found = file_details.metadata("db/{name}", follow: false) else panic("the file was just listed")
  (found.mode, found.user, found.group)
}

test "a private store's pages aren't copied into a log that anyone can read" {
  _ = new_writer()
  for name in io.list_names("db") { file_details.chmod("db/{name}", 0o600) }
  _ = commit_at(1, numbered(0, 1, "secret"))
  _ = commit_at(10, numbered(1, 2, "other"))
  expect io.list_names("db").map(name => access_to(name).0) == [0o600; 4]
}

test "whoever commits, recovers or rewinds, every file keeps the store's permissions and owner" (
  seed: u32,
) {
  _ = new_writer(Policy { keep: 20m })
  var rng = random.new(seed), now = 0
  (mode, user, group) = (0o600 + rng.below(0o100), rng.below(3), rng.below(3))
  for name in io.list_names("db") {
    file_details.chown("db/{name}", user, group)
    file_details.chmod("db/{name}", mode)
  }

  for _ in 0..8 {
    now += rng.below(10)
    var writer = Writer.open("db")
    if rng.below(4) > 0 {
      _ = writer.commit_at(now, numbered(0, 1, "{now}"))
      if rng.below(2) == 0 { writer.checkpoint() }
    } else {
      oldest = writer.store.oldest().number
      _ = writer.rewind(:commit(oldest))
    }

    for name in io.list_names("db") { expect access_to(name) == (mode, user, group) }
  }
}

test "a killed rewind is finished before the past is read, or an undo is planned" {
  three_intervals()
  control.save(db(), Control { ..control.load(db()), rewinding_to: 2 })
  flip_byte("db/pages", 8300)
  match each(0..4) {
    0 => expect Store.open("db").look_back(:commit(3)) fails OutOfReach { .. }
    1 => expect Writer.open_to_undo("db", UndoRequest {
      commit: 3,
      keeps_later: true,
    }) fails OutOfReach { .. }
    2 => expect Writer.open_to_undo("db", UndoRequest { commit: 2 }).1.reverts.size == 600
    else => expect Store.open("db").commits_changing("key00000").size == 2
  }

  expect control.load(db()).rewinding_to is none and has_only(600, "good")
}
