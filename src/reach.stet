// How far back a rewind can go.
part of store

pub data Reach { oldest: Commit, latest: Commit, intervals: Int, log_bytes: Int, policy: Policy }

// Goes by the control file. To learn whether the logs are sound that far back, preview the rewind.
pub fn Store.reach(self) -> Reach {
  Reach {
    oldest: @oldest(),
    latest: @latest,
    intervals: @control.bases.size,
    log_bytes: @control.bases.sum(base => Int(logs.size_of(@folder, base.number))),
    policy: @control.policy,
  }
}

fn Store.oldest(self) -> read Commit { @control.bases[0] }

// Every commit that a rewind can reach, oldest first.
pub fn Store.commits(self) -> List<Commit> {
  // This tells whether a failed commit was made, so a power cut mustn't bring back one that wasn't.
  logs.sync(@folder, @newest_log())

  var commits: List<Commit> = [@oldest()]
  for index, base in @control.bases {
    through = @control.bases.get(index + 1)?.number else @latest.number
    commits.append(logs.read_entries(@folder, base.number, through).map(entry => entry.commit))
  }

  commits
}
