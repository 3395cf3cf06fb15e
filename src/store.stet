// The engine. A store is a folder with a control file, a file of pages and a log for each interval.
// A Store reads one, and a Writer also changes it.
part opening, writing, expiring, choosing, rebuilding, rewinding, reach, looking, undoing

import file_trees
import io
import ./control { Control }
import ./draft { Draft }
import ./history { Commit, CommitNumber, Entry, History, LogNumber, Target }
import ./logs { Contents }
import ./node { Record }
import ./page { PageNumber, Version, blank_page, page_in }
import ./page_file { PageFile, Pages }
import ./plan { Recipes }
import ./policy { Policy }
import ./tree { Changes, Difference }
import ./undo_plan { UndoPlan, UndoRequest }

pub type Refusal =
  | no_store
  | already_a_store
  | folder_in_use  // A new store's folder has other files in it.
  | must_reopen    // An earlier write failed, so this Writer can't tell what the files hold.
  | oldest_commit  // There's no earlier commit to compare it with.
  | muddled_time   // The clock went back past the time that was asked for.

// Holds its lock until it's dropped. It keeps its folder open, and has no path to it, so it stays
// with the same files even if the folder is moved.
pub type Store {
  folder: io.Folder,
  lock: io.Lock,
  control: Control,
  pages: PageFile,
  pub readonly latest: Commit,
  is_cleared_up: Bool = false,  // Finishing a killed rewind leaves a Writer nothing to clear up.
}

const pages_name = "pages"

pub fn create(path: Path, policy: Policy, now: Moment) {
  folder = io.Folder.open_or_create(path)
  _lock = folder.lock()
  if folder.exists(control.file_name) { fail Refusal.already_a_store }
  if not folder.list().all(may_be_left_by_create) { fail Refusal.folder_in_use }

  _ = folder.open_to_write(pages_name)
  _ = folder.open_to_write(logs.file_name(0))
  control.save(folder, Control(policy, now))
}

fn may_be_left_by_create(entry: io.Entry) -> Bool {
  file_trees.is_unfinished(entry.name) or (entry.stat.kind is :file and entry.stat.size == 0)
}

fn Store.newest_log(self) -> LogNumber { @control.newest_base().number }

fn Store.newest_interval(self) -> History { @read_interval(@control.newest_base(), @latest.number) }

// Reads the interval that starts from `base`, as far as a commit that's known to be in it.
fn Store.read_interval(self, base: Commit, through: CommitNumber) -> History {
  claim if succeeds { result.base == base and result.latest().number == through }

  History { base, entries: logs.read_entries(@folder, base.number, through) }
}

fn Store.draft(self) -> Draft { Draft(@pages, @latest.page_count) }

pub fn Store.get(self, key: Str) -> Text? { tree.get(@draft(), key) }

// Returns the records whose keys start with the prefix, in order.
pub fn Store.list(self, prefix: Str = "") -> List<Record> { tree.list(@draft(), prefix) }
