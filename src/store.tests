import file_details
import random
import system { FakeDisk }
import tasks
import ./workload {
  Model, apply_to_model, differences_of, key_count, key_for, numbered, random_changes,
  random_commit, records_of,
}

with Fs, Disk, FileInfo, FileControl = FakeDisk.new()

fn db() -> io.Folder { io.Folder.open_to_edit("db") }

fn log_path(log: LogNumber) -> Path { "db/{logs.file_name(log)}" }

fn minute(number: Int) -> Moment { Moment.epoch() + 1m * number }

fn new_writer(policy: Policy = Policy {}) -> Writer {
  create("db", policy, minute(0))
  Writer.open("db")
}

// Commits as `set` does, but with no checkpoint.
fn Writer.commit_at(edit self, minutes: Int, changes: Changes) -> Commit {
  @commit(changes, minute(minutes), :expire_old)
}

fn commit_at(minutes: Int, changes: Changes) -> CommitNumber {
  var writer = Writer.open("db")
  commit = writer.commit_at(minutes, changes)
  writer.checkpoint()
  commit.number
}

fn records() -> List<Record> { Store.open("db").list() }

fn has_only(count: Int, value: Str) -> Bool {
  found = records()
  found.size == count and found.all(record => record.value == value)
}

fn flip_byte(path: Path, at: Int) { io.open_to_write(path).write_at(at, [~io.read(path)[at]]) }

fn rewind_to(number: Int) -> Work { Writer.open("db").rewind(:commit(number)) }

// Commit 1 fills the store. Commits 2 and 3 are in the next interval, and 4 is in a third.
fn three_intervals() {
  _ = new_writer()
  _ = commit_at(0, numbered(0, 400, "first"))
  _ = commit_at(10, numbered(0, 600, "good"))
  _ = commit_at(11, numbered(0, 300, "bad"))
  _ = commit_at(20, numbered(0, 900, "worse"))
}

fn disarm_faults() {
  Disk.power_loss_after = -1
  Fs.failing_changes = []
  Fs.syncs_before_failure = none
}

data Made { number: CommitNumber, model: Model }

// Makes random commits and rewinds, and returns a plain copy of each commit that's retained.
// The last few commits may have had no checkpoint.
fn random_history(edit rng: random.Rng) -> List<Made> {
  var writer = new_writer(Policy { keep: 20m }), now = 0
  var past: List<Made> = [Made { number: 0, model: Map() }]
  for _ in 0..14 {
    now += [0, 0, 1, 2, 9][rng.below(5)]
    if rng.below(6) == 0 {
      past.truncate(past.size - rng.below(min(past.size, 3)))
      _ = writer.rewind(:commit(past[past.size - 1].number))
      writer = Writer.open("db")
      continue
    }

    changes = random_commit(edit rng, past[past.size - 1].model)
    past.push(Made { ..past[past.size - 1], number: writer.commit_at(now, changes).number })
    apply_to_model(edit past[past.size - 1].model, changes)
    past.retain(made => made.number >= writer.store.oldest().number)
    if rng.below(2) == 0 { writer.checkpoint() }
  }

  past
}

test "a commit survives a power cut, with or without a checkpoint" {
  var writer = new_writer()
  _ = writer.commit_at(1, numbered(0, 500, "old"))
  if each(true, false) { writer.checkpoint() }
  _ = writer.commit_at(2, numbered(0, 900, "new"))
  if each(true, false) { writer.checkpoint() }
  _ = take writer

  Disk.restart(each(0..3))
  expect has_only(900, "new")
  expect commit_at(3, Changes()) == 3 and has_only(900, "new")
}

test "a power cut that tears pages leaves a commit whole or not made" {
  _ = new_writer()
  _ = commit_at(1, numbered(0, 300, "old"))

  Fs.garbles_torn_writes = true
  Disk.power_loss_after = each(0..40)
  var was_acknowledged = false
  {
    var writer = Writer.open("db")
    _ = writer.commit_at(each(2, 20), numbered(0, 600, "new"))
    was_acknowledged = true
    writer.checkpoint()
  } catch io.Error(_) {}

  Disk.restart(each(0..5))
  expect has_only(600, "new") or (not was_acknowledged and has_only(300, "old"))

  // The history is still good.
  _ = commit_at(3, numbered(0, 700, "newer"))
  expect rewind_to(1).target.number == 1 and has_only(300, "old")
}

// Leaves a commit in the log as a writer would that was killed just before it synced.
fn commit_without_sync(changes: Changes) -> io.File {
  var writer = Writer.open("db")
  start = writer.interval.end()
  _ = writer.commit(changes, writer.store.latest.time, :expire_old)

  log = io.open_to_write(log_path(writer.store.newest_log()))
  written = log.read_all()
  log.resize(start)
  log.sync()
  log.add(written[start..])
  log
}

test "once a reader has seen a killed writer's commit, it survives a power cut" {
  _ = new_writer()
  _ = commit_at(1, numbered(0, 300, "old"))
  _ = commit_without_sync(numbered(0, 600, "new"))
  expect has_only(600, "new")

  Disk.restart(each(0..5))
  expect has_only(600, "new")
}

test "a failed commit that the history left out, or a rewind went back past, doesn't come back" {
  var writer = new_writer()
  _ = writer.commit_at(1, numbered(0, 1, "old"))
  writer.checkpoint()

  // The entry reaches the disk though its sync fails, and cutting it off again doesn't.
  Fs.failing_syncs = 2
  Fs.false_sync_failures = 1
  expect writer.commit_at(2, numbered(0, 1, "bad")) fails io.Error { .. }
  _ = take writer

  if each(true, false) {
    expect Store.open("db").commits().size == 2
  } else {
    expect rewind_to(1).commits_discarded == 0
  }

  Disk.restart(each(0..20))
  expect has_only(1, "old")
}

test "a writer whose commit failed doesn't take the one before for the latest" {
  var writer = new_writer()
  _ = writer.commit_at(1, numbered(0, 1, "old"))
  writer.checkpoint()

  // The entry is written, but syncing it and cutting it off both fail.
  Fs.failing_changes = [1, 0]
  expect writer.commit_at(2, numbered(0, 1, "bad")) fails io.Error { .. }
  disarm_faults()

  _ = writer.rewind(:commit(1)) catch Refusal(_) { rewind_to(1) }
  expect has_only(1, "old")
}

test "a writer doesn't build on a log entry that a failed sync left unsaved" {
  _ = new_writer()
  _ = commit_at(1, numbered(0, 300, "old"))
  log = commit_without_sync(numbered(0, 600, "new"))
  Fs.failing_syncs = 1
  expect log.sync() fails io.Error { .. }
  _ = take log
  expect commit_at(2, numbered(0, 700, "newer")) == 3

  Disk.restart(each(0..5))
  expect has_only(700, "newer")
  expect rewind_to(2).target.number == 2 and has_only(600, "new")
}

test "pages that a failed checkpoint added to the file are really saved by the next one" {
  _ = new_writer()
  _ = commit_at(1, numbered(0, 300, "old"))
  var writer = Writer.open("db")
  _ = writer.commit_at(2, numbered(0, 900, "new"))
  Fs.failing_syncs = 1
  expect writer.checkpoint() fails io.Error { .. }
  _ = take writer

  _ = Writer.open("db")
  expect control.load(db()).checkpoint.number == 2
  Disk.restart(each(0..5))
  expect has_only(900, "new")
}

test "a commit whose pages find the disk full can still be read" {
  var writer = new_writer()
  _ = writer.commit_at(1, numbered(0, 500, "new"))
  Fs.free_bytes = 0
  expect writer.checkpoint() fails io.Error { reason: :full, .. }
  expect writer.commit_at(2, Changes()) fails Refusal.must_reopen
  _ = take writer
  expect has_only(500, "new")
}

test "damage to the pages or the control file is reported" {
  _ = new_writer()
  _ = commit_at(1, numbered(0, 5, "old"))
  if each(true, false) { flip_byte("db/pages", 4200) } else { flip_byte("db/control", 9) }
  expect records() fails Damaged { .. }
}

test "a store is never made over other files, even a store that has lost its control file" {
  expect records() fails Refusal.no_store
  _ = new_writer()
  _ = commit_at(1, numbered(0, 5, "old"))
  expect new_writer() fails Refusal.already_a_store

  io.remove("db/control")
  expect new_writer() fails Refusal.folder_in_use
}

fn image_count(entries: [Entry]) -> Int {
  entries.sum(entry => entry.pages.count((_, change) => change.earlier is :image(_)))
}

test "a page that changes at every commit has one image in each interval" {
  _ = new_writer()
  for minutes in 0..15 { _ = commit_at(minutes, numbered(0, 1, "{minutes}")) }

  bases = control.load(db()).bases
  expect bases.map(base => Int(base.number)) == [0, 5, 10]

  // The page is new in the first interval, so it has no earlier image there.
  expect bases.map(base => image_count(logs.read_entries(db(), base.number, base.number + 5)))
    == [0, 1, 1]
}

// A full copy of the store at one commit.
data Snapshot { number: Int, minutes: Int, model: Model, page_file: List<u8> }

fn Snapshot.page_count(self) -> Int { @page_file.size / 4096 }

fn Snapshot.page(self, number: Int) -> [u8]? {
  @page_file.slice(4096 * number, 4096 * (number + 1))
}

fn Snapshot.commit(self) -> Commit {
  Commit { number: @number, time: minute(@minutes), page_count: u32(@page_count()), note: "" }
}

// Works out a rewind by comparing the copies, with no help from the logs.
fn work_to(past: [Snapshot], start: Size, target: Size) -> Work {
  changed = List.filled_by(past.size - 1, index => {
    every_page = List.filled_by(past[index + 1].page_count(), page => page)
    every_page.filter(page => past[index].page(page) != past[index + 1].page(page))
  })

  written = Set.of(changed[target..].flat_map(pages => pages))
    .filter(page => page < past[target].page_count())
  Work {
    target: past[target].commit(),
    start: past[start].commit(),
    pages_written: written.size,
    images_restored: written.count(page => page < past[start].page_count()),
    pages_removed: past[past.size - 1].page_count() - past[target].page_count(),
    commits_replayed: changed[start..target].count(pages => pages.any(page => written.has(page))),
    commits_discarded: past.size - 1 - target,
  }
}

// Rewinds the store and its copies, and compares what's previewed and done, or refused.
fn rewind_both(edit past: List<Snapshot>, target: Target) {
  chosen = match target {
    :commit(number) => past.find_where(each => each.number == number)
    :before(number) => past.find_last_where(each => each.number < number)
    :time(moment) => past.find_last_where(each => minute(each.minutes) <= moment)
  }

  bases = control.load(db()).bases
  if chosen is some(index)
      and past[..=index].find_last_where(each => bases.has(each.commit())) is some(start) {
    work = work_to(past, start, index)
    expect Store.open("db").preview(target) == work
    expect Writer.open("db").rewind(target) == work
    past.truncate(index + 1)
  } else {
    expect Store.open("db").preview(target) fails OutOfReach { .. }
    expect Writer.open("db").rewind(target) fails OutOfReach { .. }
  }
}

test "commits and rewinds agree with a full copy of every commit" (seed: u32) {
  _ = new_writer(Policy { keep: 20m })
  var rng = random.new(seed), now = 0, issued = 0
  var past: List<Snapshot> = [Snapshot { number: 0, minutes: 0, model: Map(), page_file: [] }]
  for _ in 0..25 {
    now += [0, 0, 1, 2, 9][rng.below(5)]
    if rng.below(4) > 0 {
      changes = random_changes(edit rng)
      var model = copy past[past.size - 1].model
      apply_to_model(edit model, changes)
      issued += 1
      expect commit_at(now, changes) == issued
      past.push(Snapshot { number: issued, minutes: now, model, page_file: io.read("db/pages") })
    } else {
      rewind_both(edit past, match rng.below(4) {
        0 => :time(minute(now - rng.below(30)))
        1 => :commit(rng.below(issued + 2))
        else => :commit(past[rng.below(past.size)].number)
      })
    }

    oldest = Store.open("db").oldest().number
    expect oldest <= (past.last_where(each => each.minutes <= now - 20)?.number else 0)
    expect Store.open("db").commits()
      == past.map(each => each.commit()).filter(commit => commit.number >= oldest)
    expect records() == records_of(past[past.size - 1].model)
    expect io.read("db/pages") == past[past.size - 1].page_file
  }
}

test "a preview counts only the images and commits that the rewind uses" {
  _ = new_writer()
  _ = commit_at(0, numbered(0, 1000, "old"))
  _ = commit_at(10, numbered(1000, 2000, "old"))  // This adds leaves, which need no image.
  _ = commit_at(11, numbered(500, 501, "new"))    // This leaf doesn't change again.
  _ = commit_at(12, numbered(0, 1, "bad"))
  _ = commit_at(13, numbered(1999, 2000, "bad"))

  expect Store.open("db").preview(:commit(3))
    is Work { pages_written: 2, images_restored: 1, commits_replayed: 1, commits_discarded: 2, .. }
}

test "a rewind that loses power, and loses it again as it resumes, is never seen half done" {
  three_intervals()
  Fs.garbles_torn_writes = true
  Disk.power_loss_after = each(0..22)
  was_acknowledged = {
    _ = rewind_to(2)
    true
  } catch io.Error(_) {
    false
  }

  Disk.restart(each(0..3))
  saved = control.load(db())
  had_begun = saved.rewinding_to == 2 or saved.checkpoint.number == 2

  Disk.power_loss_after = each(3, 7, 10)
  _ = records() catch io.Error(_) {}
  Disk.restart(4)
  expect if was_acknowledged or had_begun { has_only(600, "good") } else { has_only(900, "worse") }
  expect rewind_to(1).target.number == 1 and has_only(400, "first")
}

test "a rewind that was killed before its note was durable is never seen half done" {
  three_intervals()
  control.save(io.Folder.open_or_create("other"), Control { ..control.load(db()), rewinding_to: 2 })
  io.copy_file("other/control", "db/next")
  io.rename("db/next", "db/control", durable: false)

  Disk.power_loss_after = each(0..16)
  _ = records() catch io.Error(_) {}
  Disk.restart(each(0..4))
  expect has_only(600, "good") or has_only(900, "worse")
}

test "a rewind writes only the pages that changed after its target" {
  _ = new_writer()
  _ = commit_at(0, numbered(0, 3000, "old"))
  _ = commit_at(10, numbered(0, 1, "new"))
  at_target = io.read("db/pages")
  _ = commit_at(11, numbered(1500, 1501, "bad"))
  _ = commit_at(20, numbered(2999, 3000, "bad"))
  spoiled = io.read("db/pages")

  // With the file blanked, any page that the rewind writes shows, even one written as it was.
  io.save("db/pages", List.filled(spoiled.size, u8(0)))
  expect rewind_to(2).pages_written == 2
  rewound = io.read("db/pages")
  for at in 0..spoiled.size by 4096 {
    end = at + 4096
    if spoiled[at..end] == at_target[at..end] {
      expect rewound[at..end].all(byte => byte == 0)
    } else {
      expect rewound[at..end] == at_target[at..end]
    }
  }
}

test "a rewind can follow commits that have had no checkpoint" {
  var writer = new_writer(Policy { interval_commits: each(2, 1000) })
  for number in 1..=5 {
    _ = writer.commit_at(0, numbered(0, 200 * number, "{number}"))
  }

  target = each(0..5)
  _ = writer.rewind(:commit(target))
  expect has_only(200 * target, "{target}")
  expect commit_at(1, Changes()) == 6
}

test "a rewind leaves nothing of the discarded commits in the logs" {
  three_intervals()
  end = logs.read_entries(db(), 1, 2)[0].end
  _ = rewind_to(2)
  expect io.list_names("db").join(" ") == "000000000000.log 000000000001.log control pages"

  Disk.restart(each(0..5))
  expect io.read(log_path(1)).size == end
}

test "a rewind to the latest commit writes nothing, not even the same bytes" {
  three_intervals()
  writer = Writer.open("db")
  changes = Fs.changes_tried
  _ = writer.rewind(:commit(4))
  expect Fs.changes_tried == changes
}

test "nothing is read or committed while a killed rewind can't be finished" {
  three_intervals()
  control.save(db(), Control { ..control.load(db()), rewinding_to: 2 })
  Fs.denied = ["db/000000000001.log"]
  expect records() fails io.Error { reason: :denied, .. }
  expect commit_at(21, Changes()) fails io.Error { reason: :denied, .. }

  Fs.denied = []
  expect commit_at(21, Changes()) == 5 and has_only(600, "good")

  control.save(db(), Control { ..control.load(db()), rewinding_to: 3 })
  expect records() fails Damaged { .. }
}

test "an expired, discarded or unmade target is refused, and the files are untouched" {
  _ = new_writer(Policy { keep: 25m })
  for step in 1..=9 { _ = commit_at(10 * step, numbered(0, 1, "{step}")) }
  _ = rewind_to(8)
  expect commit_at(81, Changes()) == 10

  files = copy Fs.files
  target = each(Target.commit(-1), :commit(5), :commit(9), :commit(11), :time(minute(59)))
  expect Writer.open("db").rewind(target) fails OutOfReach { .. }
  expect Fs.files == files
  expect Writer.open("db").rewind(:time(minute(60))).target.number == 6
}

test "a time picks the latest commit at or before it, with ties or a clock that went back" {
  _ = new_writer()
  for minutes in [10, 10, 30, 20, 40] { _ = commit_at(minutes, Changes()) }
  store = Store.open("db")
  expect [9, 10, 15, 19, 30, 35, 40].map(at => Int(store.preview(:time(minute(at))).target.number))
    == [0, 2, 2, 2, 4, 4, 5]
  expect store.preview(:time(minute(each(20, 29)))) fails Refusal.muddled_time
  expect store.preview(:commit(4)).target.number == 4
}

test "a time is picked or refused without the logs before its starting interval" {
  _ = new_writer()
  for minutes in [10, 30, 20, 40] { _ = commit_at(minutes, Changes()) }
  for log in 0..2 { io.save(log_path(log), "damaged") }
  expect Writer.open("db").rewind(:time(minute(29))) fails Refusal.muddled_time
  expect Writer.open("db").rewind(:time(minute(30))).target.number == 3
}

// Whether keeping this many commits would keep just those that are dated at or before the moment.
fn keeps_up_to(commits: [Commit], count: Size, moment: Moment) -> Bool {
  commits[..count].all(kept => kept.time <= moment)
    and commits[count..].all(discarded => discarded.time > moment)
}

test "however the clock jumps, a rewind keeps just the commits up to its time, unless none could" (
  seed: u32,
) {
  var rng = random.new(seed), now = minute(0)
  tick = [1us, 1m][rng.below(2)]
  _ = new_writer(Policy { interval: tick * 5, interval_commits: 1 + rng.below(5), keep: tick * 15 })
  for _ in 0..40 {
    if rng.below(3) > 0 {
      now += tick * [-20, -3, -1, 0, 0, 1, 1, 2, 4, 20][rng.below(10)]
      var writer = Writer.open("db")
      _ = writer.commit(Changes(), now, :expire_old)
      if rng.below(2) == 0 { writer.checkpoint() }
      continue
    }

    before = Store.open("db").commits()
    moment = before[rng.below(before.size)].time + tick * (rng.below(3) - 1)
    target = Target.time(moment)
    counts = List.filled_by(before.size + 1, count => count)
    match counts.find_where(count => keeps_up_to(before, count, moment)) {
      none => {
        expect Store.open("db").preview(target) fails Refusal.muddled_time
        writer = Writer.open("db")
        changes = Fs.changes_tried
        expect writer.rewind(target) fails Refusal.muddled_time
        expect Fs.changes_tried == changes
      }
      some(0) => expect Writer.open("db").rewind(target) fails OutOfReach { .. }
      some(count) => {
        expect Store.open("db").preview(target).target == before[count - 1]
        _ = Writer.open("db").rewind(target)
        expect Store.open("db").commits() == before[..count]
      }
    }
  }
}

test "a damaged image, redo or index stops a rewind before it writes" {
  three_intervals()
  entry = logs.read_entries(db(), 1, 2)[0]
  :image(image) = entry.pages[2].earlier else panic("page 2 is a leaf from commit 1")
  flip_byte(log_path(1), each(image.at, entry.pages[2].redo.at, entry.end - 1))

  files = copy Fs.files
  expect Store.open("db").preview(:commit(2)) fails Damaged { .. }
  expect rewind_to(2) fails Damaged { .. }
  expect Fs.files == files and has_only(900, "worse")
}

// One of the next few changes to the disk goes wrong, or none does. Returns true for a power cut.
fn arm_fault(edit rng: random.Rng) -> Bool {
  kind = rng.below(5)
  match kind {
    0 => Disk.power_loss_after = rng.below(40)
    1 => Fs.failing_changes = [rng.below(40)]
    2 => Fs.syncs_before_failure = rng.below(16)
    else => {}
  }

  kind == 0
}

fn shows(past: [Made]) -> Bool {
  store = Store.open("db")
  store.commits().map(commit => commit.number)
      == past.map(made => made.number).filter(number => number >= store.oldest().number)
    and store.list() == records_of(past[past.size - 1].model)
}

test "after fault upon fault, every retained commit can still be had exactly" (seed: u32) {
  _ = new_writer(Policy { keep: 30m })
  Fs.garbles_torn_writes = true
  var rng = random.new(seed), now = 0
  var past: List<Made> = [Made { number: 0, model: Map() }]
  for _ in 0..20 {
    now += [-7, 0, 1, 2, 9, 9][rng.below(6)]
    reachable = Store.open("db").commits().size
    oldest = Store.open("db").oldest().number
    changes = random_changes(edit rng)
    is_commit = rng.below(4) > 0
    var wanted = copy past
    if is_commit {
      wanted.push(Made { ..past[past.size - 1], number: Store.open("db").next_number() })
      apply_to_model(edit wanted[past.size].model, changes)
    } else {
      wanted.truncate(past.size - rng.below(min(reachable, 4)))
    }

    loses_power = arm_fault(edit rng)
    var was_acknowledged = false
    {
      var writer = Writer.open("db")
      if is_commit {
        _ = writer.commit_at(now, changes)
        was_acknowledged = true
        if rng.below(3) > 0 { writer.checkpoint() }
      } else {
        _ = writer.rewind(:commit(wanted[wanted.size - 1].number))
        was_acknowledged = true
      }
    } catch io.Error(_) {}

    disarm_faults()
    if loses_power or rng.below(4) == 0 { Disk.restart(rng.below(1000)) }
    was_made = was_acknowledged or shows(wanted)
    if was_made { past = wanted }
    expect shows(past)
    expect (is_commit and was_made) or Store.open("db").oldest().number == oldest
  }

  Disk.restart(rng.below(1000))
  expect shows(past)
  for _ in 1..Store.open("db").commits().size {
    _ = past.pop()
    _ = rewind_to(past[past.size - 1].number)
    expect shows(past)
  }
}

test "whichever byte of a log is damaged, a rewind is exact or writes nothing" {
  _ = new_writer()
  for minutes in [0, 10, 11, 20] { _ = commit_at(minutes, numbered(0, 1, "{minutes}")) }

  // This leaves out most of the image, in which one byte is like another.
  log = log_path(1)
  at = each(0..io.read(log).size - 4000)
  flip_byte(log, if at < 40 { at } else { at + 4000 })

  files = copy Fs.files
  _ = rewind_to(2) catch Damaged(_) {
    expect Fs.files == files and has_only(1, "20")
    return
  }

  expect has_only(1, "10")
}

test "a commit that reached the pages, and was then lost from the log, is reported as damage" {
  var writer = new_writer()
  _ = writer.commit_at(1, numbered(0, 300, "good"))
  writer.checkpoint()
  end = writer.interval.end()
  _ = writer.commit_at(2, numbered(0, 3000, "evil"))

  // This is room to overwrite the first pages, but not to add the rest.
  Fs.free_bytes = 5000
  expect writer.checkpoint() fails io.Error { reason: :full, .. }
  _ = take writer
  Fs.free_bytes = 1_000_000

  flip_byte(log_path(0), end + 100)
  expect rewind_to(1) fails Damaged(damage) and damage.offset == end
  expect records() fails Damaged { .. }
}

type LogDamage = flipped | cut | removed

fn damage_log(log: Path, kind: LogDamage, edit rng: random.Rng) {
  at = rng.below(io.read(log).size)
  match kind {
    :flipped => flip_byte(log, at)
    :cut => io.open_to_write(log).resize(at)
    :removed => io.remove(log)
  }
}

test "after a crash and then damage to the log, what's read is exactly one commit" (
  seed: u32,
  kind: LogDamage,
) {
  var rng = random.new(seed), writer = new_writer()
  for number in 1..=2 + rng.below(2) {
    _ = writer.commit_at(1, numbered(0, 600, "{number}"))
    if number == 1 { writer.checkpoint() }
  }

  // The checkpoint that's interrupted is this writer's, or the next one's.
  Disk.power_loss_after = rng.below(25)
  {
    if rng.below(2) == 0 { writer.checkpoint() }
    _ = take writer
    _ = Writer.open("db")
  } catch io.Error(_) {}

  disarm_faults()
  Disk.restart(rng.below(1000))
  damage_log(log_path(0), kind, edit rng)

  latest = Store.open("db").latest.number catch failure {
    expect failure is Damaged(_) | io.Error(io.Error { reason: :missing, .. })
    return
  }

  expect has_only(600, "{latest}")
}

test "the records can be copied out when a damaged log also has a torn end" {
  _ = new_writer()
  _ = commit_at(1, numbered(0, 5, "old"))
  flip_byte(log_path(0), 17)
  io.open_to_write(log_path(0)).add("torn")
  expect has_only(5, "old")
}

test "no damage to a log stops a read, once every whole commit has had its checkpoint" (
  seed: u32,
  kind: LogDamage,
  torn_end: List<u8>,
) {
  // These commits are small, so that the damage is often in an index.
  _ = new_writer()
  for number in 1..=3 { _ = commit_at(1, numbered(0, 2, "{number}")) }
  io.open_to_write(log_path(0)).add(torn_end)

  var rng = random.new(seed)
  damage_log(log_path(0), kind, edit rng)
  expect has_only(2, "3")
}

// Keeps the store open as a long `list` does, and returns the commit that the files then have.
fn read_slowly(arrival: Duration, length: Duration) -> CommitNumber {
  _ = tasks.sleep(arrival)
  store = Store.open("db")
  _ = tasks.sleep(length)
  control.load(store.folder).checkpoint.number
}

test "readers that keep overlapping don't hold a rewind up" {
  _ = new_writer()
  _ = commit_at(1, numbered(0, 1, "bad"))
  began = Clock.monotonic()
  _ = tasks.all(
    () => {
      _ = tasks.sleep(50ms)
      _ = rewind_to(0)
      expect Clock.monotonic() - began < 1s
    },
    () => tasks.map_index(30, index => read_slowly(100ms * index, 250ms)),
  )
}

test "a writer waits for the readers that came before it, and for no others" (seed: u32) {
  _ = new_writer()
  _ = commit_at(1, Changes())

  var rng = random.new(seed)
  readers = List.filled_by(8, _ => (10ms * rng.below(40), 10ms * rng.below(40)))
  is_rewind = each(true, false)
  (written, seen) = tasks.all(
    () => {
      _ = tasks.sleep(205ms)
      if is_rewind { rewind_to(0).target.number } else { commit_at(2, Changes()) }
    },
    () => tasks.map(readers, ((arrival, length)) => read_slowly(arrival, length)),
  )

  expect seen == readers.map(((arrival, _)) => if arrival > 205ms { written } else { 1 })
}

// The mode, owner and group.
fn access_to(name: Str) -> (Int, Int, Int) {
  found = file_details.metadata("db/{name}", follow: false) else panic("the file was just listed")
  (found.mode, found.user, found.group)
}

test "a private store's pages aren't copied into a log that anyone can read" {
  _ = new_writer()
  for name in io.list_names("db") { file_details.chmod("db/{name}", 0o600) }
  _ = commit_at(1, numbered(0, 1, "secret"))
  _ = commit_at(10, numbered(1, 2, "other"))
  expect io.list_names("db").map(name => access_to(name).0) == [0o600; 4]
}

test "whoever commits, recovers or rewinds, every file keeps the store's permissions and owner" (
  seed: u32,
) {
  _ = new_writer(Policy { keep: 20m })
  var rng = random.new(seed), now = 0
  (mode, user, group) = (0o600 + rng.below(0o100), rng.below(3), rng.below(3))
  for name in io.list_names("db") {
    file_details.chown("db/{name}", user, group)
    file_details.chmod("db/{name}", mode)
  }

  for _ in 0..8 {
    now += rng.below(10)
    var writer = Writer.open("db")
    if rng.below(4) > 0 {
      _ = writer.commit_at(now, numbered(0, 1, "{now}"))
      if rng.below(2) == 0 { writer.checkpoint() }
    } else {
      oldest = writer.store.oldest().number
      _ = writer.rewind(:commit(oldest))
    }

    for name in io.list_names("db") { expect access_to(name) == (mode, user, group) }
  }
}

test "a killed rewind is finished before the past is read, or an undo is planned" {
  three_intervals()
  control.save(db(), Control { ..control.load(db()), rewinding_to: 2 })
  flip_byte("db/pages", 8300)
  match each(0..4) {
    0 => expect Store.open("db").look_back(:commit(3)) fails OutOfReach { .. }
    1 => expect Writer.open_to_undo("db", UndoRequest {
      commit: 3,
      keeps_later: true,
    }) fails OutOfReach { .. }
    2 => expect Writer.open_to_undo("db", UndoRequest { commit: 2 }).1.reverts.size == 600
    else => expect Store.open("db").commits_changing("key00000").size == 2
  }

  expect control.load(db()).rewinding_to is none and has_only(600, "good")
}
