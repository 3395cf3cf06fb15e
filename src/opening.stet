// Opening a store, to read it or to write.
part of store

type Access = reading | writing

// Waits for any Writer, and finishes a rewind that was killed. Other readers can go on meanwhile.
// Drop one Store before you open another, or a Writer that came in between would block you both.
pub fn Store.open(path: Path) -> Store {
  claim if succeeds { not result.owes_rewind() }

  store = load(open_folder(path), :reading)
  if not store.owes_rewind() { return store }

  _ = take store.lock  // The Writer would wait for this.
  writer = Writer.recover(load(take store.folder, :writing))
  take writer.store
}

// Waits until nobody else has the store open, and then clears up after any crash.
pub fn Writer.open(path: Path) -> Writer {
  claim if succeeds { not result.store.owes_rewind() }

  Writer.recover(load(open_folder(path), :writing))
}

// Trades this Store for a Writer, given a target that it has previewed. A Writer clears up after a
// crash as it opens, so if another command got in between, the target is checked again before that.
pub fn Store.reopen_to_rewind(take self, target: Target) -> Writer {
  _ = take @lock
  store = load(take @folder, :writing)
  has_changed = store.control != @control or store.latest != @latest
  if has_changed and not store.owes_rewind() { _ = store.preview(target) }
  Writer.recover(store)
}

// Plans under the Writer's own lock, so that no other command can get in before the commit. A
// Writer clears up after a crash as it opens, so any refusal has to come before that.
pub fn Writer.open_to_undo(
  path: Path,
  number: Int,
  keeps_later: Bool,
  prefix: Str = "",
) -> (Writer, Undo) {
  // It takes one turn, as a writer, and the plan comes from that turn.
  claim wait_for_turn.calls.size <= 1
  claim before wait_for_turn(_, access) { access is :writing }
  claim before Store.plan_undo(planner, _, _, _) {
    wait_for_turn returned _ and not planner.owes_rewind()
  }

  claim if succeeds {
    last Store.plan_undo(_, number, keeps_later, prefix) returned planned and planned == result.1
  }

  claim if succeeds {
    result.1.reverts.all(revert => revert.key.starts_with(prefix))
  }

  // Once the store is open, nothing is written until the plan is made, but to finish a rewind.
  claim never uses files except [files.read, open_folder, load, Writer.recover]
  claim before Writer.recover(recovered) { recovered.owes_rewind() or Store.plan_undo returned _ }

  var store = load(open_folder(path), :writing)
  if store.owes_rewind() {
    writer = Writer.recover(store)
    store = take writer.store
  }

  planned = store.plan_undo(number, keeps_later, prefix)
  (Writer.recover(store), planned)
}

// Even a reader may have to finish a rewind. Opening to edit takes no permission to write.
fn open_folder(path: Path) -> io.Folder {
  io.Folder.open_to_edit(path) catch io.Error { reason: :missing | :not_folder, .. } {
    fail Refusal.no_store
  }
}

fn Store.owes_rewind(self) -> Bool { @control.rewinding_to is not none }

fn load(take folder: io.Folder, access: Access) -> Store {
  // It never opens at an earlier commit than one whose pages may be in the file.
  claim if succeeds and result.control.checkpointing_to is some(written) {
    result.latest.number >= written
  }

  if not folder.exists(control.file_name) { fail Refusal.no_store }

  lock = wait_for_turn(folder, access)
  saved = control.load(folder)
  pages = PageFile(open_pages(folder, access))
  var store = Store { folder, lock, latest: saved.checkpoint, control: saved, pages }

  if logs.may_have_tail(store.folder, store.newest_log(), store.control.log_size) {
    store.recover_tail()
  }

  // A checkpoint only begins once its commits are durable, so these weren't lost by a torn write.
  if store.control.checkpointing_to is some(written) and store.latest.number < written {
    fail logs.damage_in(store.folder, store.newest_log(), store.control.log_size)
  }

  store
}

// Readers that keep overlapping would hold the folder's lock forever. So everyone holds a lock on
// the page file while waiting for that one, and a waiting writer keeps new readers back.
fn wait_for_turn(folder: io.Folder, access: Access) -> io.Lock {
  turnstile = open_pages(folder, access)
  turnstile.lock(shared: access is :reading)
  folder.lock(shared: access is :reading)
}

fn open_pages(folder: io.Folder, access: Access) -> io.File {
  match access {
    :reading => folder.open(pages_name)
    :writing => folder.open_to_write(pages_name, create: false)
  }
}

// Takes in the commits after the checkpoint, whose pages may be missing or torn. They're only
// rebuilt in memory, so reading still works on a full disk.
fn Store.recover_tail(edit self) {
  // A commit is only taken in once its log, and the name of the control file that lists that log,
  // are synced. Otherwise a power cut could take back what we show.
  claim if @latest != old @latest {
    io.Folder.sync(path: logs.file_name(@newest_log())) returned _
      and io.Folder.sync(path: "") returned _
  }

  // What it stages brings the pages from the checkpoint, or any later commit, to the tail's end.
  claim before PageFile.stage(_, staged) {
    last Store.rebuild(_, whole, since, target) returned pages
      and last Store.read_interval returned known
      and last logs.read_tail returned added
      and identical(staged, pages)
      and since == known.entries.size
      and target == since + added.size
      and restores(old @folder, pages, whole, since, target)
  }

  // Only a tail needs the rest of the log, so without one, damage there doesn't stop a read.
  tail = logs.read_tail(@folder, @newest_log(), @control.log_size, @control.next_number)
  if tail.is_empty() { return }

  logs.sync(@folder, @newest_log())
  @folder.sync()
  var interval = @newest_interval()
  checkpointed = interval.entries.size
  interval.entries.append(tail)
  @pages.stage(@rebuild(interval, checkpointed, interval.entries.size))
  @latest = interval.latest()
}

fn Writer.recover(take store: Store) -> Writer {
  claim if succeeds { not result.store.owes_rewind() }

  // No checkpoint rests on another process's log entries until they've been saved afresh.
  claim before Store.write_checkpoint(recovered, size) {
    any logs.rewrite(_, log, copied) returned _ { log == recovered.newest_log() and copied == size }
  }

  claim before PageFile.flush(_, _) { io.Folder.sync(path: "") returned _ }

  store.folder.sync()  // Whoever saved the control file may have died before it was durable.
  if store.is_ahead_of_checkpoint() {
    end = store.newest_interval().end()
    logs.rewrite(store.folder, store.newest_log(), end)
    store.write_checkpoint(end)
  }

  if store.control.rewinding_to is some(target) { store.resume_rewind(target) }
  store.tidy()
  Writer { interval: store.newest_interval(), store }
}
