// What a rewind writes, and what's left if it's interrupted.
import random
import system { FakeDisk }
import ./damage { Damaged }
import ./workload { Model, apply_to_model, numbered, random_changes, records_of }

with Fs, Disk, FileInfo, FileControl = FakeDisk.new()

// A full copy of the store at one commit.
data Snapshot { number: Int, minutes: Int, model: Model, page_file: List<u8> }

fn Snapshot.page_count(self) -> Int { @page_file.size / 4096 }

fn Snapshot.page(self, number: Int) -> [u8]? {
  @page_file.slice(4096 * number, 4096 * (number + 1))
}

fn Snapshot.commit(self) -> Commit {
  Commit { number: @number, time: minute(@minutes), page_count: u32(@page_count()), note: "" }
}

// Works out a rewind by comparing the copies, with no help from the logs.
fn work_to(past: [Snapshot], start: Size, target: Size) -> Work {
  changed = List.filled_by(past.size - 1, index => {
    every_page = List.filled_by(past[index + 1].page_count(), page => page)
    every_page.filter(page => past[index].page(page) != past[index + 1].page(page))
  })

  written = Set.of(changed[target..].flat_map(pages => pages))
    .filter(page => page < past[target].page_count())
  Work {
    target: past[target].commit(),
    start: past[start].commit(),
    pages_written: written.size,
    images_restored: written.count(page => page < past[start].page_count()),
    pages_removed: past[past.size - 1].page_count() - past[target].page_count(),
    commits_replayed: changed[start..target].count(pages => pages.any(page => written.has(page))),
    commits_discarded: past.size - 1 - target,
  }
}

// Rewinds the store and its copies, and compares what's previewed and done, or refused.
fn rewind_both(edit past: List<Snapshot>, target: Target) {
  chosen = match target {
    :commit(number) => past.find_where(each => each.number == number)
    :before(number) => past.find_last_where(each => each.number < number)
    :time(moment) => past.find_last_where(each => minute(each.minutes) <= moment)
  }

  bases = control.load(db()).bases
  if chosen is some(index)
      and past[..=index].find_last_where(each => bases.has(each.commit())) is some(start) {
    work = work_to(past, start, index)
    expect Store.open("db").preview(target) == work
    expect Writer.open("db").rewind(target) == work
    past.truncate(index + 1)
  } else {
    expect Store.open("db").preview(target) fails OutOfReach { .. }
    expect Writer.open("db").rewind(target) fails OutOfReach { .. }
  }
}

test "commits and rewinds agree with a full copy of every commit" (seed: u32) {
  _ = new_writer(Policy { keep: 20m })
  var rng = random.new(seed), now = 0, issued = 0
  var past: List<Snapshot> = [Snapshot { number: 0, minutes: 0, model: Map(), page_file: [] }]
  for _ in 0..25 {
    now += [0, 0, 1, 2, 9][rng.below(5)]
    if rng.below(4) > 0 {
      changes = random_changes(edit rng)
      var model = copy past[past.size - 1].model
      apply_to_model(edit model, changes)
      issued += 1
      expect commit_at(now, changes) == issued
      past.push(Snapshot { number: issued, minutes: now, model, page_file: io.read("db/pages") })
    } else {
      rewind_both(edit past, match rng.below(4) {
        0 => :time(minute(now - rng.below(30)))
        1 => :commit(rng.below(issued + 2))
        else => :commit(past[rng.below(past.size)].number)
      })
    }

    oldest = Store.open("db").oldest().number
    expect oldest <= (past.last_where(each => each.minutes <= now - 20)?.number else 0)
    expect Store.open("db").commits()
      == past.map(each => each.commit()).filter(commit => commit.number >= oldest)
    expect records() == records_of(past[past.size - 1].model)
    expect io.read("db/pages") == past[past.size - 1].page_file
  }
}

test "a preview counts only the images and commits that the rewind uses" {
  _ = new_writer()
  _ = commit_at(0, numbered(0, 1000, "old"))
  _ = commit_at(10, numbered(1000, 2000, "old"))  // This adds leaves, which need no image.
  _ = commit_at(11, numbered(500, 501, "new"))    // This leaf doesn't change again.
  _ = commit_at(12, numbered(0, 1, "bad"))
  _ = commit_at(13, numbered(1999, 2000, "bad"))

  expect Store.open("db").preview(:commit(3))
    is Work { pages_written: 2, images_restored: 1, commits_replayed: 1, commits_discarded: 2, .. }
}

test "a rewind writes only the pages that changed after its target" {
  _ = new_writer()
  _ = commit_at(0, numbered(0, 3000, "old"))
  _ = commit_at(10, numbered(0, 1, "new"))
  at_target = io.read("db/pages")
  _ = commit_at(11, numbered(1500, 1501, "bad"))
  _ = commit_at(20, numbered(2999, 3000, "bad"))
  spoiled = io.read("db/pages")

  // With the file blanked, any page that the rewind writes shows, even one written as it was.
  io.save("db/pages", List.filled(spoiled.size, u8(0)))
  expect rewind_to(2).pages_written == 2
  rewound = io.read("db/pages")
  for at in 0..spoiled.size by 4096 {
    end = at + 4096
    if spoiled[at..end] == at_target[at..end] {
      expect rewound[at..end].all(byte => byte == 0)
    } else {
      expect rewound[at..end] == at_target[at..end]
    }
  }
}

test "a rewind can follow commits that have had no checkpoint" {
  var writer = new_writer(Policy { interval_commits: each(2, 1000) })
  for number in 1..=5 {
    _ = writer.commit_at(0, numbered(0, 200 * number, "{number}"))
  }

  target = each(0..5)
  _ = writer.rewind(:commit(target))
  expect has_only(200 * target, "{target}")
  expect commit_at(1, Changes()) == 6
}

test "a rewind leaves nothing of the discarded commits in the logs" {
  three_intervals()
  end = logs.read_entries(db(), 1, 2)[0].end
  _ = rewind_to(2)
  expect io.list_names("db").join(" ") == "000000000000.log 000000000001.log control pages"

  Disk.restart(each(0..5))
  expect io.read(log_path(1)).size == end
}

test "a rewind to the latest commit writes nothing, not even the same bytes" {
  three_intervals()
  writer = Writer.open("db")
  changes = Fs.changes_tried
  _ = writer.rewind(:commit(4))
  expect Fs.changes_tried == changes
}

test "a rewind that loses power, and loses it again as it resumes, is never seen half done" {
  three_intervals()
  Fs.garbles_torn_writes = true
  Disk.power_loss_after = each(0..22)
  was_acknowledged = {
    _ = rewind_to(2)
    true
  } catch io.Error(_) {
    false
  }

  Disk.restart(each(0..3))
  saved = control.load(db())
  had_begun = saved.rewinding_to == 2 or saved.checkpoint.number == 2

  Disk.power_loss_after = each(3, 7, 10)
  _ = records() catch io.Error(_) {}
  Disk.restart(4)
  expect if was_acknowledged or had_begun { has_only(600, "good") } else { has_only(900, "worse") }
  expect rewind_to(1).target.number == 1 and has_only(400, "first")
}

test "a rewind that was killed before its note was durable is never seen half done" {
  three_intervals()
  control.save(io.Folder.open_or_create("other"), Control { ..control.load(db()), rewinding_to: 2 })
  io.copy_file("other/control", "db/next")
  io.rename("db/next", "db/control", durable: false)

  Disk.power_loss_after = each(0..16)
  _ = records() catch io.Error(_) {}
  Disk.restart(each(0..4))
  expect has_only(600, "good") or has_only(900, "worse")
}

test "a damaged image, redo or index stops a rewind before it writes" {
  three_intervals()
  entry = logs.read_entries(db(), 1, 2)[0]
  :image(image) = entry.pages[2].earlier else panic("page 2 is a leaf from commit 1")
  flip_byte(log_path(1), each(image.at, entry.pages[2].redo.at, entry.end - 1))

  files = copy Fs.files
  expect Store.open("db").preview(:commit(2)) fails Damaged { .. }
  expect rewind_to(2) fails Damaged { .. }
  expect Fs.files == files and has_only(900, "worse")
}

test "whichever byte of a log is damaged, a rewind is exact or writes nothing" {
  _ = new_writer()
  for minutes in [0, 10, 11, 20] { _ = commit_at(minutes, numbered(0, 1, "{minutes}")) }

  // This leaves out most of the image, in which one byte is like another.
  log = log_path(1)
  at = each(0..io.read(log).size - 4000)
  flip_byte(log, if at < 40 { at } else { at + 4000 })

  files = copy Fs.files
  _ = rewind_to(2) catch Damaged(_) {
    expect Fs.files == files and has_only(1, "20")
    return
  }

  expect has_only(1, "10")
}
