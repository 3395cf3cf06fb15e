// What commits and checkpoints write, and that it lasts.
import file_details
import random
import system { FakeDisk }
import ./workload { numbered }

with Fs, Disk, FileInfo, FileControl = FakeDisk.new()

fn image_count(entries: [Entry]) -> Int {
  entries.sum(entry => entry.pages.count((_, change) => change.earlier is :image(_)))
}

// The mode, owner and group.
fn access_to(name: Str) -> (Int, Int, Int) {
  found = file_details.metadata("db/{name}", follow: false) else panic("the file was just listed")
  (found.mode, found.user, found.group)
}

test "a commit survives a power cut, with or without a checkpoint" {
  var writer = new_writer()
  _ = writer.commit_at(1, numbered(0, 500, "old"))
  if each(true, false) { writer.checkpoint() }
  _ = writer.commit_at(2, numbered(0, 900, "new"))
  if each(true, false) { writer.checkpoint() }
  _ = take writer

  Disk.restart(each(0..3))
  expect has_only(900, "new")
  expect commit_at(3, Changes()) == 3 and has_only(900, "new")
}

test "a power cut that tears pages leaves a commit whole or not made" {
  _ = new_writer()
  _ = commit_at(1, numbered(0, 300, "old"))

  Fs.garbles_torn_writes = true
  Disk.power_loss_after = each(0..40)
  var was_acknowledged = false
  {
    var writer = Writer.open("db")
    _ = writer.commit_at(each(2, 20), numbered(0, 600, "new"))
    was_acknowledged = true
    writer.checkpoint()
  } catch io.Error(_) {}

  Disk.restart(each(0..5))
  expect has_only(600, "new") or (not was_acknowledged and has_only(300, "old"))

  // The history is still good.
  _ = commit_at(3, numbered(0, 700, "newer"))
  expect rewind_to(1).target.number == 1 and has_only(300, "old")
}

test "a failed commit that the history left out, or a rewind went back past, doesn't come back" {
  var writer = new_writer()
  _ = writer.commit_at(1, numbered(0, 1, "old"))
  writer.checkpoint()

  // The entry reaches the disk though its sync fails, and cutting it off again doesn't.
  Fs.failing_syncs = 2
  Fs.false_sync_failures = 1
  expect writer.commit_at(2, numbered(0, 1, "bad")) fails io.Error { .. }
  _ = take writer

  if each(true, false) {
    expect Store.open("db").commits().size == 2
  } else {
    expect rewind_to(1).commits_discarded == 0
  }

  Disk.restart(each(0..20))
  expect has_only(1, "old")
}

test "a writer whose commit failed doesn't take the one before for the latest" {
  var writer = new_writer()
  _ = writer.commit_at(1, numbered(0, 1, "old"))
  writer.checkpoint()

  // The entry is written, but syncing it and cutting it off both fail.
  Fs.failing_changes = [1, 0]
  expect writer.commit_at(2, numbered(0, 1, "bad")) fails io.Error { .. }
  disarm_faults()

  _ = writer.rewind(:commit(1)) catch Refusal(_) { rewind_to(1) }
  expect has_only(1, "old")
}

test "pages that a failed checkpoint added to the file are really saved by the next one" {
  _ = new_writer()
  _ = commit_at(1, numbered(0, 300, "old"))
  var writer = Writer.open("db")
  _ = writer.commit_at(2, numbered(0, 900, "new"))
  Fs.failing_syncs = 1
  expect writer.checkpoint() fails io.Error { .. }
  _ = take writer

  _ = Writer.open("db")
  expect control.load(db()).checkpoint.number == 2
  Disk.restart(each(0..5))
  expect has_only(900, "new")
}

test "a commit whose pages find the disk full can still be read" {
  var writer = new_writer()
  _ = writer.commit_at(1, numbered(0, 500, "new"))
  Fs.free_bytes = 0
  expect writer.checkpoint() fails io.Error { reason: :full, .. }
  expect writer.commit_at(2, Changes()) fails Refusal.must_reopen
  _ = take writer
  expect has_only(500, "new")
}

test "a page that changes at every commit has one image in each interval" {
  _ = new_writer()
  for minutes in 0..15 { _ = commit_at(minutes, numbered(0, 1, "{minutes}")) }

  bases = control.load(db()).bases
  expect bases.map(base => Int(base.number)) == [0, 5, 10]

  // The page is new in the first interval, so it has no earlier image there.
  expect bases.map(base => image_count(logs.read_entries(db(), base.number, base.number + 5)))
    == [0, 1, 1]
}

test "a private store's pages aren't copied into a log that anyone can read" {
  _ = new_writer()
  for name in io.list_names("db") { file_details.chmod("db/{name}", 0o600) }
  _ = commit_at(1, numbered(0, 1, "secret"))
  _ = commit_at(10, numbered(1, 2, "other"))
  expect io.list_names("db").map(name => access_to(name).0) == [0o600; 4]
}

test "whoever commits, recovers or rewinds, every file keeps the store's permissions and owner" (
  seed: u32,
) {
  _ = new_writer(Policy { keep: 20m })
  var rng = random.new(seed), now = 0
  (mode, user, group) = (0o600 + rng.below(0o100), rng.below(3), rng.below(3))
  for name in io.list_names("db") {
    file_details.chown("db/{name}", user, group)
    file_details.chmod("db/{name}", mode)
  }

  for _ in 0..8 {
    now += rng.below(10)
    var writer = Writer.open("db")
    if rng.below(4) > 0 {
      _ = writer.commit_at(now, numbered(0, 1, "{now}"))
      if rng.below(2) == 0 { writer.checkpoint() }
    } else {
      oldest = writer.store.oldest().number
      _ = writer.rewind(:commit(oldest))
    }

    for name in io.list_names("db") { expect access_to(name) == (mode, user, group) }
  }
}
