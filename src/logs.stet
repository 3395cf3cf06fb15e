// The log files. Each interval has one, with an entry for each commit:
//
//   locator   the offset, size and checksum of the index
//   body      each changed page's redo, after its earlier image if this commit has to save one
//   index     the commit, and the offset, size and checksum of each part of the body
//
// So the history can be read without the bodies, and a rewind reads only the parts that it needs.
part meaning

import bytes { Bytes }
import io
import ./damage { Damaged, checksum }
import ./history { Commit, CommitNumber, Earlier, Entry, Extent, History, LogNumber, PageChange }
import ./page {
  Page, PageNumber, Patch, Version, blank_page, page_in, patched, patches_between, patches_give,
}
import ./page_file { PageFile, Pages }

const locator_size = 20

// `checksum` is that of the whole page after the change.
data Redo { patches: List<Patch>, checksum: u32 }

Redo is Bytes { is_saved = true }

pub fn file_name(log: LogNumber) -> Text { "{log.zero_pad(12)}.log" }

fn log_named(name: Str) -> LogNumber? {
  log = try LogNumber.of(try name.trim_suffix(".log").to_int())
  if name == file_name(log) { log } else { none }
}

// Makes an empty log. It's going to hold pages, so it gets the page file's permissions and owner.
pub fn create(folder: io.Folder, log: LogNumber, pages: Str) {
  folder.create_new(file_name(log), replacing: pages).sync()
  folder.sync()
}

// Adds a commit to its interval's log. It's durable when this returns.
pub fn append(
  folder: io.Folder,
  interval: History,
  commit: Commit,
  before: PageFile,
  after: Pages,
) -> Entry {
  claim if succeeds { io.Appender.sync returned _ }
  claim before io.Appender.sync(_) { io.Appender.add returned _ }

  // For as long as the log has the bytes that were added, the entry is a true record of the commit.
  claim if succeeds {
    any io.Appender.add(_, added) returned _ { is_true_entry(result, added, interval, after) }
  }

  (entry, encoded) = encode_entry(interval, commit, before, after)
  var appender = folder.open_appender(file_name(interval.log()))
  if appender.size != interval.end() { fail appender.file.error(:changed) }

  appender.add(encoded)
  appender.sync()
  entry
}

fn encode_entry(
  interval: History,
  commit: Commit,
  before: PageFile,
  after: Pages,
) -> (Entry, List<u8>) {
  // A page's image is saved just when it existed, and this is its first change in the interval.
  claim if succeeds {
    every number, _ in after {
      result.0.pages.get(number) is some(change)
        and (change.earlier is :image(_))
          == (number < interval.latest().page_count
            and not interval.entries.any(entry => entry.pages.has(number)))
    }
  }

  claim if succeeds { is_true_entry(result.0, result.1, interval, after) }

  var out = Encoder { log: interval.log(), start: interval.end() }
  var entry = Entry { commit, pages: Map() }
  for number, page in after {
    invariant out.log == interval.log() and out.start == interval.end()
    invariant every done: PageNumber {
      entry.pages.has(done) == (after.has(done) and not _rest.has(done))
    }

    invariant every logged: Contents {
      every version: Version {
        if out.is_in(logged)
            and page_file.holds(version)
            and version.size == interval.latest().page_count {
          every done, change in entry.pages {
            after.get(done) is some(now)
              and records_change(logged, change, page_in(version, done), now)
          }
        }
      }
    }

    is_new = number >= interval.latest().page_count
    replaced = if is_new { blank_page() } else { before.read(number) }
    earlier: Earlier = if is_new {
      :new_page
    } else if interval.has_changed(number) {
      :already_saved
    } else {
      :image(out.add(replaced))
    }

    redo = Redo { patches: patches_between(replaced, page), checksum: checksum(page) }
    entry.pages[number] = PageChange { earlier, redo: out.add(bytes.encode(redo)) }
  }

  index = out.add(bytes.encode(entry))
  entry.end = index.at + index.size
  (entry, out.finish(index))
}

type Encoder { log: LogNumber, start: Size, encoded: List<u8> = List.filled(locator_size, u8(0)) }
  claim @encoded.size >= locator_size

spec fn Encoder.is_in(self, logged: Contents) -> Bool {
  has_encoded(logged, @log, @start, @encoded)
}

fn Encoder.add(edit self, contents: [u8]) -> Extent {
  claim every logged: Contents {
    if @is_in(logged) {
      (old self).is_in(logged) and bytes_at(logged, result) == contents
    }
  }

  at = @start + @encoded.size
  @encoded.extend(contents)
  Extent { log: @log, at, size: contents.size, checksum: checksum(contents) }
}

fn Encoder.finish(take self, index: Extent) -> List<u8> {
  @encoded.store_le64(0, u64(index.at))
  @encoded.store_le64(8, u64(index.size))
  @encoded.store_le32(16, index.checksum)
  take @encoded
}

pub fn sync(folder: io.Folder, log: LogNumber) { folder.sync(file_name(log)) }

// Removes a torn or discarded end from a log, if it has one. It syncs even if there's none, since
// a failed commit may have been cut off only in memory, and a power cut would bring it back.
pub fn cut(folder: io.Folder, log: LogNumber, size: Size) {
  file = folder.open_to_write(file_name(log), create: false)
  if file.size() > size { file.resize(size) }
  file.sync()
}

// A log that a power cut brings back is only removed again, so this needn't be durable.
pub fn remove_all_but(folder: io.Folder, kept: Set<LogNumber>) {
  for name in folder.list_names() {
    if log_named(name) is some(log) and not kept.has(log) {
      folder.remove(file_name(log), durable: false)
    }
  }
}

// Replaces a log with a copy of its first bytes. If a writer died just after a failed sync, its
// entry reads back though it isn't on the disk, and no later sync would save it.
pub fn rewrite(folder: io.Folder, log: LogNumber, size: Size) {
  claim if succeeds {
    io.Folder.save_with(path: file_name(log), durable: true) returned _
  }

  file = folder.open(file_name(log))
  folder.save_with(file_name(log), add => file.read_with(max_bytes: size, piece => add(piece)))
}

// One log, open for reading.
type LogFile { log: LogNumber, file: io.File, size: Size }

fn LogFile.open(folder: io.Folder, log: LogNumber) -> LogFile {
  file = folder.open(file_name(log))
  LogFile { log, size: file.size(), file }
}

// Returns none if the bytes are missing or wrong.
fn LogFile.read(self, extent: Extent) -> List<u8>? {
  if extent.at + extent.size > @size { return none }

  contents = try @file.read_exact(extent.at, extent.size)
  if checksum(contents) == extent.checksum { contents } else { none }
}

fn LogFile.entry_at(self, start: Size) -> Entry? {
  locator = try @file.read_exact(start, locator_size)
  at = try Size.of(locator.load_le64(0))
  size = try Size.of(locator.load_le64(8))
  if at < start + locator_size { return none }

  index = try @read(Extent { log: @log, at, size, checksum: locator.load_le32(16) })
  var entry = try bytes.try_decode<Entry>(index)
  entry.end = at + size
  entry
}

fn LogFile.has_body_of(self, entry: Entry) -> Bool {
  for _, change in entry.pages {
    if @read(change.redo) is none { return false }
    if change.earlier is :image(image) and @read(image) is none { return false }
  }

  true
}

pub fn size_of(folder: io.Folder, log: LogNumber) -> Size { LogFile.open(folder, log).size }

// Reads a log as far as a commit that's known to be in it, or to be the one that it starts from.
pub fn read_entries(folder: io.Folder, log: LogNumber, through: CommitNumber) -> List<Entry> {
  claim if succeeds { (result.last()?.commit.number else log) == through }

  file = LogFile.open(folder, log)
  var entries = List<Entry>()
  while (entries.last()?.commit.number else log) != through {
    offset = entries.last()?.end else 0
    entries.push(file.entry_at(offset) else fail damage_in(folder, log, offset))
  }

  entries
}

// Whether a log may have anything from the offset `start` on, going by its size. A link in its
// place has a size of its own, so that counts too, and `read_tail` then refuses to follow it.
pub fn may_have_tail(folder: io.Folder, log: LogNumber, start: Size) -> Bool {
  folder.stat(file_name(log)) is some(found) and (found.size > start or found.kind is :link)
}

// Reads the whole commits that a crash left from the offset `start` on. It stops at a torn one, and
// at one that a rewind discarded, which has a number below `next_number`.
pub fn read_tail(
  folder: io.Folder,
  log: LogNumber,
  start: Size,
  next_number: CommitNumber,
) -> List<Entry> {
  file = LogFile.open(folder, log)
  var tail = List<Entry>(), offset = start
  while file.entry_at(offset) is some(entry) {
    if entry.commit.number != next_number + tail.size or not file.has_body_of(entry) { break }
    offset = entry.end
    tail.push(entry)
  }

  tail
}

// Starts from the page as it was before the change `first`, and replays the redo onto it.
pub fn rebuild_page(folder: io.Folder, first: PageChange, replay: [Extent]) -> Page {
  claim never uses files except [files.read]
  claim every logged: Contents {
    every expected: Page {
      if succeeds and hold(folder, logged) and replay_gives(logged, first, replay, expected) {
        result == expected
      }
    }
  }

  var page = match first.earlier {
    :new_page => blank_page()
    :image(image) => Page.of(read(folder, image)) else fail damage_at(folder, image)
    :already_saved => fail damage_at(folder, first.redo)
  }

  for done, extent in replay {
    invariant every logged: Contents {
      every expected: Page {
        if hold(folder, logged) and replay_gives(logged, first, replay[..done], expected) {
          page == expected
        }
      }
    }

    page = replayed(folder, page, extent)
  }

  page
}

// What a page becomes with the redo at this extent.
pub fn replayed(folder: io.Folder, before: Page, extent: Extent) -> Page {
  redo = bytes.try_decode<Redo>(read(folder, extent)) else fail damage_at(folder, extent)
  page = patched(before, redo.patches)
  if checksum(page) != redo.checksum { fail damage_at(folder, extent) }
  page
}

fn read(folder: io.Folder, extent: Extent) -> List<u8> {
  claim every logged: Contents {
    if succeeds and hold(folder, logged) and bytes_at(logged, extent) is some(saved) {
      result == saved
    }
  }

  LogFile.open(folder, extent.log).read(extent) else fail damage_at(folder, extent)
}

pub fn damage_in(folder: io.Folder, log: LogNumber, offset: Size) -> Damaged {
  Damaged { file: folder.name_of(file_name(log)), offset }
}

fn damage_at(folder: io.Folder, extent: Extent) -> Damaged {
  damage_in(folder, extent.log, extent.at)
}
