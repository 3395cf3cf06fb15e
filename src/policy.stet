// When an interval ends, and when it's forgotten. A workstation's clock can jump either way, so
// neither rule assumes that commits' times are in order.
import cli
import ./history { Commit, History }

pub type Period = Duration where it > 0s, "has to be more than 0s"
pub type CommitCount = Int where it >= 1

// Chosen when a store is made. The comments are the text of --help.
pub data Policy {
  interval: Period = 5m,                 // how long an interval lasts
  interval_commits: CommitCount = 1000,  // end an interval early after this many commits
  keep: Period = 24h,                    // how far back a rewind has to be able to reach
}

pub Policy is cli.Cli

// Whether a commit made now starts a new interval. One starts when the clock goes back, so an
// interval's last commit always has its latest time. Store.is_muddled relies on that.
pub fn Policy.is_over(self, interval: History, now: Moment) -> Bool {
  first = interval.entries.first() else return false
  interval.entries.size >= @interval_commits
    or now - first.commit.time >= @interval
    or now < interval.latest().time
}

// How many of the oldest intervals can go, given the commit that each starts from.
pub fn Policy.expired_count(self, bases: [Commit], now: Moment) -> Size {
  // The oldest commit that can still be reached is at least `keep` old.
  claim result == 0 or (result < bases.size and bases[result].time <= now - @keep)

  // No interval goes whose last commit is from the period to keep.
  claim every i in 1..=result { not (now - @keep < bases[i].time <= now) }

  // It doesn't go by a commit's age if an earlier commit shows that the clock had gone back.
  claim every i in 0..result { not (bases[result].time < bases[i].time <= now) }

  // With a steady clock, no more is kept than that needs.
  claim if bases.map(base => base.time).is_sorted() {
    every i in result + 1..bases.size { bases[i].time > now - @keep }
  }

  // A commit from the future doesn't count as recent, or it would hold on to every later log.
  horizon = now - @keep
  recent = bases.find_where(base => horizon < base.time <= now) else bases.size

  // Of the old ones, the latest time counts, and a later commit with an earlier time may be recent.
  var oldest_kept = 0
  for index, base in bases[..recent] {
    is_set_back = base.time < bases[oldest_kept].time <= horizon
    if base.time <= horizon and not is_set_back { oldest_kept = index }
  }

  oldest_kept
}
