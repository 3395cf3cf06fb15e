// How far back a rewind can go.
part of store

pub data Reach { oldest: Commit, latest: Commit, intervals: Int, log_bytes: Int, policy: Policy }

// Goes by the control file. To learn whether the logs are sound that far back, preview the rewind.
pub fn Store.reach(self) -> Reach {
  Reach {
    oldest: @oldest(),
    latest: @latest,
    intervals: @control.bases.size,
    log_bytes: @control.bases.sum(base => Int(logs.size_of(@folder, base.number))),
    policy: @control.policy,
  }
}
