// Opening a store. Every way in takes the same steps:
//
// 1. `open_in` waits for the lock and finishes a killed rewind. It changes nothing else.
// 2. Anything that may refuse the command comes next, so that a refusal leaves the files untouched.
// 3. To write, `into_writer` clears up after any other crash.
part of store

type Access = reading | writing

// Waits for any Writer. Other readers can go on meanwhile. Drop one Store before you open another,
// or a Writer that came in between would block you both.
pub fn Store.open(path: Path) -> Store {
  claim if succeeds { not result.owes_rewind() }

  open_in(open_folder(path), :reading)
}

// Waits until nobody else has the store open.
pub fn Writer.open(path: Path) -> Writer {
  claim if succeeds { not result.store.owes_rewind() }

  open_in(open_folder(path), :writing).into_writer()
}

// Trades this Store for a Writer, given a target that it has previewed. If another command got in
// between, the target is checked again.
pub fn Store.reopen_to_rewind(take self, target: Target) -> Writer {
  (saved, latest) = (copy @control, copy @latest)
  store = open_in(@unlock(), :writing)
  if store.control != saved or store.latest != latest { _ = store.preview(target) }
  store.into_writer()
}

// Plans under the Writer's own lock, so that no other command can get in before the commit.
pub fn Writer.open_to_undo(path: Path, request: UndoRequest) -> (Writer, UndoPlan) {
  // It takes one turn, as a writer, and the plan comes from that turn.
  claim wait_for_turn.calls.size <= 1
  claim before wait_for_turn(_, access) { access is :writing }
  claim before Store.plan_undo(planner, _) {
    wait_for_turn returned _ and not planner.owes_rewind()
  }

  claim if succeeds {
    last Store.plan_undo(_, request) returned planned and planned == result.1
  }

  claim if succeeds {
    result.1.reverts.all(revert => revert.key.starts_with(request.prefix))
  }

  // Once the store is open, nothing is written until the plan is made, but to finish a rewind.
  claim never uses files except [files.read, open_folder, open_in, Store.into_writer]
  claim before Store.into_writer(_) { Store.plan_undo returned _ }

  store = open_in(open_folder(path), :writing)
  planned = store.plan_undo(request)
  (store.into_writer(), planned)
}

// A reader that finds a killed rewind has to wait again as a writer, and then keeps that lock.
fn open_in(take folder: io.Folder, access: Access) -> Store {
  claim if succeeds { not result.owes_rewind() }

  // Opening a store never changes which commit is the oldest.
  claim if succeeds {
    last control.load returned loaded and result.oldest() == loaded.bases[0]
  }

  // Once the store is loaded, nothing is written but to finish a rewind.
  claim never uses files except [files.read, load, Store.secure, Store.resume_rewind]
  claim before Store.secure(store) { store.owes_rewind() }
  claim before Store.resume_rewind(store, _) { store.owes_rewind() }

  // It overwrites no page until the control file that calls for that is durable.
  claim before PageFile.flush(_, _) { io.Folder.sync(path: "") returned _ }

  var store = load(folder, access)
  if store.owes_rewind() and access is :reading { store = load(store.unlock(), :writing) }
  if store.control.rewinding_to is some(target) {
    store.secure()
    store.resume_rewind(target)
    store.is_cleared_up = true
  }

  store
}

// The store has to have been opened for writing.
fn Store.into_writer(take self) -> Writer {
  proved require not @owes_rewind()
  claim if succeeds { not result.store.owes_rewind() }
  claim if succeeds { result.store.oldest() == (old self).oldest() }

  if not @is_cleared_up {
    @secure()
    @tidy()
  }

  Writer { interval: @newest_interval(), store: self }
}

// Gives up the lock, but keeps the folder open for another turn.
fn Store.unlock(take self) -> io.Folder { take @folder }

// Even a reader may have to finish a rewind. Opening to edit takes no permission to write.
fn open_folder(path: Path) -> io.Folder {
  io.Folder.open_to_edit(path) catch io.Error { reason: :missing | :not_folder, .. } {
    fail Refusal.no_store
  }
}

fn Store.owes_rewind(self) -> Bool { @control.rewinding_to is not none }

fn load(take folder: io.Folder, access: Access) -> Store {
  // It never opens at an earlier commit than one whose pages may be in the file.
  claim if succeeds and result.control.checkpointing_to is some(written) {
    result.latest.number >= written
  }

  if not folder.exists(control.file_name) { fail Refusal.no_store }

  lock = wait_for_turn(folder, access)
  saved = control.load(folder)
  pages = PageFile(open_pages(folder, access))
  var store = Store { folder, lock, latest: saved.checkpoint, control: saved, pages }

  if logs.may_have_tail(store.folder, store.newest_log(), store.control.log_size) {
    store.recover_tail()
  }

  // A checkpoint only begins once its commits are durable, so these weren't lost by a torn write.
  if store.control.checkpointing_to is some(written) and store.latest.number < written {
    fail logs.damage_in(store.folder, store.newest_log(), store.control.log_size)
  }

  store
}

// Readers that keep overlapping would hold the folder's lock forever. So everyone holds a lock on
// the page file while waiting for that one, and a writer that has it keeps new readers back. It's
// no queue: a writer that's still waiting for the page file can be overtaken by a new reader.
fn wait_for_turn(folder: io.Folder, access: Access) -> io.Lock {
  turnstile = open_pages(folder, access)
  turnstile.lock(shared: access is :reading)
  folder.lock(shared: access is :reading)
}

fn open_pages(folder: io.Folder, access: Access) -> io.File {
  match access {
    :reading => folder.open(pages_name)
    :writing => folder.open_to_write(pages_name, create: false)
  }
}

// Takes in the commits after the checkpoint, whose pages may be missing or torn. They're only
// rebuilt in memory, so reading still works on a full disk.
fn Store.recover_tail(edit self) {
  // A commit is only taken in once its log, and the name of the control file that lists that log,
  // are synced. Otherwise a power cut could take back what we show.
  claim if @latest != old @latest {
    io.Folder.sync(path: logs.file_name(@newest_log())) returned _
      and io.Folder.sync(path: "") returned _
  }

  // What it stages brings the pages from the checkpoint, or any later commit, to the tail's end.
  claim before PageFile.stage(_, staged) {
    last Store.rebuild(_, whole, since, target) returned pages
      and last Store.read_interval returned known
      and last logs.read_tail returned added
      and identical(staged, pages)
      and since == known.entries.size
      and target == since + added.size
      and restores(old @folder, pages, whole, since, target)
  }

  // Only a tail needs the rest of the log, so without one, damage there doesn't stop a read.
  tail = logs.read_tail(@folder, @newest_log(), @control.log_size, @control.next_number)
  if tail.is_empty() { return }

  logs.sync(@folder, @newest_log())
  @folder.sync()
  var interval = @newest_interval()
  checkpointed = interval.entries.size
  interval.entries.append(tail)
  @pages.stage(@rebuild(interval, checkpointed, interval.entries.size))
  @latest = interval.latest()
}

// Makes what was loaded durable, and brings the checkpoint up to it, so that writes can build on
// it.
fn Store.secure(edit self) {
  // No checkpoint rests on another process's log entries until they've been saved afresh.
  claim before Store.write_checkpoint(recovered, size) {
    any logs.rewrite(_, log, copied) returned _ { log == recovered.newest_log() and copied == size }
  }

  claim before PageFile.flush(_, _) { io.Folder.sync(path: "") returned _ }
  claim if succeeds { @control.bases == old @control.bases }

  @folder.sync()  // Whoever saved the control file may have died before it was durable.
  if @is_ahead_of_checkpoint() {
    end = @newest_interval().end()
    logs.rewrite(@folder, @newest_log(), end)
    @write_checkpoint(end)
  }
}
