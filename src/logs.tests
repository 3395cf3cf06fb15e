import system { FakeDisk }
import ./page { page_size }

with Fs, Disk, FileInfo, FileControl = FakeDisk.new()

fn here() -> io.Folder { io.Folder.open_to_edit(".") }

fn filled(byte: Int) -> Page { List.filled(page_size, u8(byte)) }

fn numbered_commit(number: CommitNumber, page_count: u32) -> Commit {
  Commit { number, time: Moment.epoch(), page_count, note: "" }
}

// Page 0 exists at commit 4. Commits 5 and 6 fill pages 0 and 1 with their own numbers.
fn two_commits() -> History {
  var pages = PageFile(io.open_to_write("pages"))
  var interval = History { base: numbered_commit(4, 1) }
  pages.stage(Map.of_pairs([(u32(0), filled(4))]))
  for number in 5..=6 {
    changed: Pages = Map.of_pairs([(u32(0), filled(number)), (1, filled(number))])
    interval.entries.push(append(here(), interval, numbered_commit(number, 2), pages, changed))
    pages.stage(changed)
  }

  interval
}

test "an interval reads back as it was written" {
  interval = two_commits()
  expect read_entries(here(), interval.log(), 6) == interval.entries
  expect read_entries(here(), interval.log(), 7) fails Damaged { .. }
}

test "only the first change to a page that existed saves an image" {
  [first, second] = two_commits().entries else panic("there are two")
  expect first.pages[0].earlier is :image(_) and first.pages[1].earlier is :new_page
  expect second.pages.all((_, change) => change.earlier is :already_saved)

  expect rebuild_page(here(), first.pages[0], []) == filled(4)
  expect rebuild_page(here(), first.pages[0], [first.pages[0].redo]) == filled(5)
  expect rebuild_page(here(), first.pages[1], [first.pages[1].redo, second.pages[1].redo])
    == filled(6)
}

test "a commit that's torn in its locator, body or index is left out of the tail" {
  interval = two_commits()
  expect read_tail(here(), interval.log(), 0, 5) == interval.entries

  file = here().open_to_write(file_name(4))
  at = each(interval.end_at(1), interval.end_at(1) + 100, interval.end() - 1)
  if each(true, false) { file.resize(at) } else { file.write_at(at, "?") }
  expect read_tail(here(), interval.log(), 0, 5) == interval.entries[..1]
}

test "a torn image takes its commit and all later ones out of the tail" {
  interval = two_commits()
  :image(image) = interval.entries[0].pages[0].earlier else panic("page 0 existed")
  here().open_to_write(file_name(4)).write_at(image.at, "?")
  expect read_tail(here(), interval.log(), 0, 5).is_empty()
}

test "commits that a rewind discarded aren't a tail" {
  expect read_tail(here(), two_commits().log(), 0, 7).is_empty()
}

test "a replay stops at a step that gives the wrong page, even if a later one would hide that" {
  var pages = PageFile(io.open_to_write("pages"))
  var interval = History { base: numbered_commit(4, 1) }
  var marked = filled(5)
  marked[0] = 9
  pages.stage(Map.of_pairs([(u32(0), filled(4))]))
  for index, page in [filled(5), marked, filled(7)] {
    changed: Pages = Map.of_pairs([(u32(0), page)])
    interval.entries.push(append(here(), interval, numbered_commit(5 + index, 1), pages, changed))
    pages.stage(changed)
  }

  [fill, mark, refill] = interval.entries.map(entry => entry.pages[0]) else panic("there are three")
  expect rebuild_page(here(), fill, [fill.redo, mark.redo]) == marked

  // Every byte that's read is sound, so only the page's checksum shows that a step is missing.
  expect rebuild_page(here(), fill, [mark.redo, refill.redo][..each(1, 2)]) fails Damaged(damage)
    and damage == damage_at(here(), mark.redo)
}

test "a page isn't rebuilt without its image, or from parts of the wrong kind" {
  [first, second] = two_commits().entries.map(entry => entry.pages[0]) else panic("there are two")
  :image(image) = first.earlier else panic("page 0 existed")
  expect rebuild_page(here(), second, [second.redo]) fails Damaged { .. }
  expect rebuild_page(here(), first, [image]) fails Damaged { .. }
  expect rebuild_page(
    here(),
    PageChange { ..first, earlier: :image(first.redo) },
    [],
  ) fails Damaged { .. }
}

test "nothing is added to a log that doesn't end where its interval does" {
  interval = two_commits()
  here().open_to_write(file_name(4)).resize(interval.end() + each(-1, 1))

  files = copy Fs.files
  expect append(
    here(),
    interval,
    numbered_commit(7, 2),
    PageFile(io.open("pages")),
    Map(),
  ) fails io.Error { reason: :changed, .. }

  expect Fs.files == files
}
