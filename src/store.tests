import system { FakeDisk }
import ./damage { Damaged }
import ./workload { numbered }

with Fs, Disk, FileInfo, FileControl = FakeDisk.new()

fn minute(number: Int) -> Moment { Moment.epoch() + 1m * number }

fn new_writer(policy: Policy = Policy {}) -> Writer {
  create("db", policy, minute(0))
  Writer.open("db")
}

fn commit_at(minutes: Int, changes: Changes) -> CommitNumber {
  var writer = Writer.open("db")
  commit = writer.commit(changes, minute(minutes))
  writer.checkpoint()
  commit.number
}

fn records() -> List<Record> { Store.open("db").list() }

fn has_only(count: Int, value: Str) -> Bool {
  found = records()
  found.size == count and found.all(record => record.value == value)
}

fn flip_byte(path: Path, at: Int) { io.open_to_write(path).write_at(at, [~io.read(path)[at]]) }

test "a commit survives a power cut, with or without a checkpoint" {
  var writer = new_writer()
  _ = writer.commit(numbered(0, 500, "old"), minute(1))
  if each(true, false) { writer.checkpoint() }
  _ = writer.commit(numbered(0, 900, "new"), minute(2))
  if each(true, false) { writer.checkpoint() }
  _ = take writer

  Disk.restart(each(0..3))
  expect has_only(900, "new")
  expect commit_at(3, Changes()) == 3 and has_only(900, "new")
}

test "a power cut that tears pages leaves a commit whole or not made" {
  _ = new_writer()
  _ = commit_at(1, numbered(0, 300, "old"))

  Fs.garbles_torn_writes = true
  Disk.power_loss_after = each(0..30)
  var was_acknowledged = false
  {
    var writer = Writer.open("db")
    _ = writer.commit(numbered(0, 600, "new"), minute(each(2, 20)))
    was_acknowledged = true
    writer.checkpoint()
  } catch io.Error(_) {}

  Disk.restart(each(0..5))
  expect has_only(600, "new") or (not was_acknowledged and has_only(300, "old"))
}

test "a commit whose pages find the disk full can still be read" {
  var writer = new_writer()
  _ = writer.commit(numbered(0, 500, "new"), minute(1))
  Fs.free_bytes = 0
  expect writer.checkpoint() fails io.Error { reason: :full, .. }
  expect writer.commit(Changes(), minute(2)) fails Refusal.must_reopen
  _ = take writer
  expect has_only(500, "new")
}

test "damage to the pages or the control file is reported" {
  _ = new_writer()
  _ = commit_at(1, numbered(0, 5, "old"))
  if each(true, false) { flip_byte("db/pages", 4200) } else { flip_byte("db/control", 9) }
  expect records() fails Damaged { .. }
}

test "a store is never made over other files, even a store that has lost its control file" {
  expect records() fails Refusal.no_store
  _ = new_writer()
  _ = commit_at(1, numbered(0, 5, "old"))
  expect new_writer() fails Refusal.already_a_store

  io.remove("db/control")
  expect new_writer() fails Refusal.folder_in_use
}

fn image_count(interval: History) -> Int {
  interval.entries.sum(entry => entry.pages.count((_, change) => change.earlier is :image(_)))
}

test "a page that changes at every commit has one image in each interval" {
  _ = new_writer()
  for minutes in 0..15 { _ = commit_at(minutes, numbered(0, 1, "{minutes}")) }

  bases = control.load("db").bases
  expect bases.map(base => Int(base.number)) == [0, 5, 10]

  // The page is new in the first interval, so it has no earlier image there.
  expect bases.map(base => image_count(logs.read_interval("db", base, base.number + 5)))
    == [0, 1, 1]
}

test "expired logs are removed, and other people's files aren't" {
  _ = new_writer(Policy { keep: 25m })
  io.save("db/1.log", "mine")
  for step in 1..=9 { _ = commit_at(10 * step, numbered(0, 1, "{step}")) }

  expect io.list_names("db").join(" ")
    == "000000000006.log 000000000007.log 000000000008.log 1.log control pages"
}
