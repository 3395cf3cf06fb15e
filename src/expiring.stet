// Forgetting the history that's too old. The Policy says how much that is.
part of store

// Whether a commit that starts an interval also expires the history that's too old.
pub type Expiry = expire_old | keep_all

// A new log counts for nothing until the control file lists it. So this one save both makes the
// commit that's in the log and expires history, and neither can happen without the other.
fn Store.adopt_log(edit self, now: Moment, expiry: Expiry) {
  bases = @control.bases + [@latest]
  expired = if expiry is :expire_old { @control.policy.expired_count(bases, now) } else { 0 }
  @save_control(Control { ..@control, bases: bases[expired..], log_size: 0 })

  // The commit stands even if this fails, and the next Writer tries again as it opens.
  @remove_unlisted_logs() catch io.Error(_) {}
}

fn Store.remove_unlisted_logs(self) {
  // No retained interval loses its log.
  claim before io.Folder.remove(_, removed, _) {
    any log: LogNumber {
      removed == logs.file_name(log) and @control.bases.all(base => base.number != log)
    }
  }

  logs.remove_all_but(@folder, Set.of(@control.bases.map(base => base.number)))
}
