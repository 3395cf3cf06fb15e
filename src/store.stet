// The engine. A store is a folder with a control file, a file of pages and a log for each interval.
// A Store reads one, and a Writer also changes it.
part writing, choosing, rebuilding, rewinding, reach, looking, undoing

import file_trees
import io
import ./control { Control }
import ./damage { Damaged }
import ./draft { Draft }
import ./history { Commit, CommitNumber, Entry, History, LogNumber, Target }
import ./logs { Contents }
import ./node { Record }
import ./page { PageNumber, Version, blank_page, page_in }
import ./page_file { PageFile, Pages }
import ./plan { Recipes }
import ./policy { Policy }
import ./tree { Changes, Difference }
import ./undo { Undo }

pub table Refusal | message: Str {
  no_store        | "there's no store in that folder"
  already_a_store | "there's already a store in that folder"
  folder_in_use   | "that folder has other files in it"
  must_reopen     | "an earlier write failed, so the store has to be opened again"
  oldest_commit   | "that's the oldest retained commit, so there's no earlier one to compare it with"
  muddled_time    | "the clock went back past that time, so choose a commit from history and give it to --to"
}

// Holds its lock until it's dropped. It keeps its folder open, and has no path to it, so it stays
// with the same files even if the folder is moved.
pub type Store {
  folder: io.Folder,
  lock: io.Lock,
  control: Control,
  pages: PageFile,
  pub readonly latest: Commit,
}

type Access = reading | writing

const pages_name = "pages"

pub fn create(path: Path, policy: Policy, now: Moment) {
  folder = io.Folder.open_or_create(path)
  _lock = folder.lock()
  if folder.exists(control.file_name) { fail Refusal.already_a_store }
  if not folder.list().all(may_be_left_by_create) { fail Refusal.folder_in_use }

  _ = folder.open_to_write(pages_name)
  _ = folder.open_to_write(logs.file_name(0))
  control.save(folder, Control(policy, now))
}

fn may_be_left_by_create(entry: io.Entry) -> Bool {
  file_trees.is_unfinished(entry.name) or (entry.stat.kind is :file and entry.stat.size == 0)
}

// Waits for any Writer, and finishes a rewind that was killed. Other readers can go on meanwhile.
// Drop one Store before you open another, or a Writer that came in between would block you both.
pub fn Store.open(path: Path) -> Store {
  claim if succeeds { not result.owes_rewind() }

  store = load(open_folder(path), :reading)
  if not store.owes_rewind() { return store }

  _ = take store.lock  // The Writer would wait for this.
  writer = Writer.recover(load(take store.folder, :writing))
  take writer.store
}

// Even a reader may have to finish a rewind. Opening to edit takes no permission to write.
fn open_folder(path: Path) -> io.Folder {
  io.Folder.open_to_edit(path) catch io.Error { reason: :missing | :not_folder, .. } {
    fail Refusal.no_store
  }
}

fn Store.owes_rewind(self) -> Bool { @control.rewinding_to is not none }

fn load(take folder: io.Folder, access: Access) -> Store {
  // It never opens at an earlier commit than one whose pages may be in the file.
  claim if succeeds and result.control.checkpointing_to is some(written) {
    result.latest.number >= written
  }

  if not folder.exists(control.file_name) { fail Refusal.no_store }

  lock = wait_for_turn(folder, access)
  saved = control.load(folder)
  pages = PageFile(open_pages(folder, access))
  var store = Store { folder, lock, latest: saved.checkpoint, control: saved, pages }

  if logs.may_have_tail(store.folder, store.newest_log(), store.control.log_size) {
    store.recover_tail()
  }

  // A checkpoint only begins once its commits are durable, so these weren't lost by a torn write.
  if store.control.checkpointing_to is some(written) and store.latest.number < written {
    fail logs.damage_in(store.folder, store.newest_log(), store.control.log_size)
  }

  store
}

// Readers that keep overlapping would hold the folder's lock forever. So everyone holds a lock on
// the page file while waiting for that one, and a waiting writer keeps new readers back.
fn wait_for_turn(folder: io.Folder, access: Access) -> io.Lock {
  turnstile = open_pages(folder, access)
  turnstile.lock(shared: access is :reading)
  folder.lock(shared: access is :reading)
}

fn open_pages(folder: io.Folder, access: Access) -> io.File {
  match access {
    :reading => folder.open(pages_name)
    :writing => folder.open_to_write(pages_name, create: false)
  }
}

fn Store.newest_log(self) -> LogNumber { @control.newest_base().number }

fn Store.newest_interval(self) -> History { @read_interval(@control.newest_base(), @latest.number) }

// Reads the interval that starts from `base`, as far as a commit that's known to be in it.
fn Store.read_interval(self, base: Commit, through: CommitNumber) -> History {
  claim if succeeds { result.base == base and result.latest().number == through }

  History { base, entries: logs.read_entries(@folder, base.number, through) }
}

// Takes in the commits after the checkpoint, whose pages may be missing or torn. They're only
// rebuilt in memory, so reading still works on a full disk.
fn Store.recover_tail(edit self) {
  // A commit is only taken in once its log, and the name of the control file that lists that log,
  // are synced. Otherwise a power cut could take back what we show.
  claim if @latest != old @latest {
    io.Folder.sync(path: logs.file_name(@newest_log())) returned _
      and io.Folder.sync(path: "") returned _
  }

  // What it stages brings the pages from the checkpoint, or any later commit, to the tail's end.
  claim before PageFile.stage(_, staged) {
    last Store.rebuild(_, whole, since, target) returned pages
      and last Store.read_interval returned known
      and last logs.read_tail returned added
      and identical(staged, pages)
      and since == known.entries.size
      and target == since + added.size
      and restores(old @folder, pages, whole, since, target)
  }

  // Only a tail needs the rest of the log, so without one, damage there doesn't stop a read.
  tail = logs.read_tail(@folder, @newest_log(), @control.log_size, @control.next_number)
  if tail.is_empty() { return }

  logs.sync(@folder, @newest_log())
  @folder.sync()
  var interval = @newest_interval()
  checkpointed = interval.entries.size
  interval.entries.append(tail)
  @pages.stage(@rebuild(interval, checkpointed, interval.entries.size))
  @latest = interval.latest()
}

fn Store.draft(self) -> Draft { Draft(@pages, @latest.page_count) }

pub fn Store.get(self, key: Str) -> Text? { tree.get(@draft(), key) }

// Returns the records whose keys start with the prefix, in order.
pub fn Store.list(self, prefix: Str = "") -> List<Record> { tree.list(@draft(), prefix) }
