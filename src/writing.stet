// Commits and checkpoints. A commit is durable once it's in the log. Its pages wait in memory until
// a checkpoint writes them, and if that never comes, the next open rebuilds them.
part of store

pub type Writer {
  pub readonly store: Store,
  interval: History,
  // Set while the files are being changed, so it stays set if that fails halfway.
  is_in_doubt: Bool = false,
}
  // Once it may not know what the files hold, nothing that it's asked to do succeeds.
  claim every pub method {
    if old @is_in_doubt { fails and @is_in_doubt }
  }

// Makes all the changes or none. If it fails, only opening the store again can tell which.
pub fn Writer.commit(
  edit self,
  changes: Changes,
  now: Moment,
  expiry: Expiry,
  note: Str = "",
) -> Commit {
  claim if succeeds { logs.append returned _ }
  claim if fails and logs.append called { @is_in_doubt }

  // If that log is a new one, the control file lists it as the newest.
  claim if succeeds {
    logs.create never called
      or (last control.save(_, saved) returned _
        and last logs.append(_, interval, _, _, _) returned _
        and saved.newest_base() == interval.base)
  }

  // Reads see just the pages that were logged, and only once they have been.
  claim if succeeds { PageFile.stage called and @store.latest == result }
  claim before PageFile.stage(_, staged) {
    last logs.append(_, _, _, _, logged) returned _ and identical(staged, logged)
  }

  // Times never go back among an interval's entries. A rewind to a time relies on that.
  claim before logs.append(_, interval, logged, _, _) {
    interval.entries.is_empty() or interval.latest().time <= logged.time
  }

  // If any history expires, the oldest commit that's left is at least `keep` old.
  claim before control.save(_, saved) {
    saved.policy == old @store.control.policy
      and (saved.bases[0] == (old @store).oldest()
        or saved.bases[0].time <= now - saved.policy.keep)
  }

  // Nothing expires unless the caller allows it, or until the commit is safe in a log.
  claim before control.save(_, saved) {
    saved.bases[0] == (old @store).oldest() or (expiry is :expire_old and logs.append returned _)
  }

  var pages = @store.draft()
  tree.apply(edit pages, changes)
  commit = Commit { number: @store.next_number(), time: now, page_count: pages.page_count, note }
  changed = pages.into_changed_pages()

  @begin_write()
  starts_interval = @store.control.policy.is_over(@interval, now)
  if starts_interval { @start_log() }
  @interval.entries.push(logs.append(@store.folder, @interval, commit, @store.pages, changed))
  if starts_interval { @store.adopt_log(now, expiry) }
  @store.pages.stage(changed)
  @store.latest = commit
  @is_in_doubt = false
  commit
}

// Writes the committed pages to the page file, which makes the next open quicker.
pub fn Writer.checkpoint(edit self) {
  @begin_write()
  if @store.is_ahead_of_checkpoint() { @store.write_checkpoint(@interval.end()) }
  @is_in_doubt = false
}

// The checkpoint comes first, so that recovery never needs any log but the newest.
fn Writer.start_log(edit self) {
  if @store.is_ahead_of_checkpoint() { @store.write_checkpoint(@interval.end()) }
  logs.create(@store.folder, @store.latest.number, pages_name)
  @interval = History { base: @store.latest }
}

fn Writer.fail_if_in_doubt(self) {
  if @is_in_doubt { fail Refusal.must_reopen }
}

fn Writer.begin_write(edit self) {
  @fail_if_in_doubt()
  @is_in_doubt = true
}

fn Store.is_ahead_of_checkpoint(self) -> Bool { @latest.number != @control.checkpoint.number }

fn Store.next_number(self) -> CommitNumber { max(@control.next_number, @latest.number + 1) }

fn Store.write_checkpoint(edit self, log_size: Size) {
  // Only the pages up to the last checkpoint are trusted, and it moves once the rest are durable.
  claim before PageFile.flush(_, trusted) { trusted == old @control.checkpoint.page_count }
  claim before control.save(_, saved) {
    saved == Control { ..old @control, checkpointing_to: old @latest.number }
      or io.File.sync returned _
  }

  // No page is overwritten until the control file says which commit a recovery has to reach.
  claim before PageFile.flush(_, _) {
    last control.save(_, saved) returned _ and saved.checkpointing_to == old @latest.number
  }

  @save_control(Control { ..@control, checkpointing_to: @latest.number })
  @pages.flush(@control.checkpoint.page_count)
  @save_control(Control {
    ..@control,
    checkpoint: @latest,
    log_size,
    next_number: @next_number(),
    checkpointing_to: none,
  })
}

fn Store.save_control(edit self, take next: Control) {
  control.save(@folder, next)
  @control = next
}

// Removes whatever in the logs the control file doesn't account for.
fn Store.tidy(self) {
  require not @is_ahead_of_checkpoint()

  // It cuts off nothing up to the checkpoint.
  claim before logs.cut(_, log, _) { log == @newest_log() }
  claim before io.File.resize(_, size) { size == @control.log_size }

  logs.cut(@folder, @newest_log(), @control.log_size)
  @remove_unlisted_logs()
}
