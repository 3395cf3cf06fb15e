// What the logs say about past commits, as plain values.
import bytes { Bytes }
import ./page { PageNumber }

// Commit 0 is the empty store. A number is never used again, even if a rewind discards its commit.
pub type CommitNumber = Size

pub data Commit { number: CommitNumber, time: Moment, page_count: PageNumber, note: Text }

// A log is known by the number of the commit that its interval starts from.
pub type LogNumber = CommitNumber

// Some bytes in a log.
pub data Extent { log: LogNumber, at: Size, size: Size, checksum: u32 }

// What a commit saved of the version of a page that it replaced.
pub type Earlier =
  | new_page  // There was none.
  | image(Extent)
  | already_saved  // This isn't the page's first change in its interval.

pub data PageChange { earlier: Earlier, redo: Extent }

// One commit in a log. `end` is the offset at which the next entry starts.
pub data Entry { commit: Commit, pages: Map<PageNumber, PageChange>, end: Size = 0 }

pub Entry is Bytes {
  is_saved = true
  skip end
}

// An unbroken run of commits. `base` is the last commit before an interval, and the entries go on
// from there, through that interval and perhaps later ones.
pub data History { base: Commit, entries: List<Entry> = [] }

// A position counts entries, so 0 is the base.
pub fn History.commit_at(self, position: Size) -> read Commit {
  if position == 0 { @base } else { @entries[position - 1].commit }
}

pub fn History.latest(self) -> read Commit { @commit_at(@entries.size) }

// The log of the first interval.
pub fn History.log(self) -> LogNumber { @base.number }

pub fn History.end_at(self, position: Size) -> Size {
  if position == 0 { 0 } else { @entries[position - 1].end }
}

pub fn History.end(self) -> Size { @end_at(@entries.size) }

pub fn History.has_changed(self, page: PageNumber) -> Bool {
  @entries.any(entry => entry.pages.has(page))
}

// Where to rewind to, or look: a commit, the last one with a lower number, or the latest one that
// was made at or before a time.
pub type Target = commit(Int) | before(Int) | time(Moment)

pub fn Target.accepts(self, candidate: Commit) -> Bool {
  match self {
    :commit(number) => candidate.number == number
    :before(number) => candidate.number < number
    :time(moment) => candidate.time <= moment
  }
}

// The commit that a target names in these intervals, which are oldest first: the last that fits.
pub spec fn Target.named_in(self, intervals: [History]) -> Commit? {
  oldest = try intervals.first()
  @named_in(intervals[1..]) else @last_of([oldest.base] + oldest.entries.map(entry => entry.commit))
}

pub proof fn newer_intervals_win(target: Target, intervals: [History], from: Size) {
  require from <= intervals.size
  claim if target.named_in(intervals[from..]) is some(commit) {
    target.named_in(intervals) == commit
  }

  if from > 0 { newer_intervals_win(target, intervals[1..], from - 1) }
}

spec fn Target.last_of(self, commits: [Commit]) -> Commit? {
  match self {
    :commit(number) => commits.last_where(commit => commit.number == number)
    :before(number) => commits.last_where(commit => commit.number < number)
    :time(moment) => commits.last_where(commit => commit.time <= moment)
  }
}

// Whether every commit up to the one numbered `last` is dated at or before the moment, and every
// later one is dated after it.
pub spec fn divides_at(intervals: [History], last: Int, moment: Moment) -> Bool {
  opaque
  every interval in intervals {
    every position in 0..=interval.entries.size {
      commit = interval.commit_at(position)
      (commit.number <= last) == (commit.time <= moment)
    }
  }
}

// Whether these intervals are as a Writer leaves them. Each starts from the last commit of the one
// before, and numbers rise throughout. Times may go back, but only at an interval's first entry.
pub spec fn are_in_order(intervals: [History]) -> Bool {
  opaque
  every index, interval in intervals {
    (index == 0 or intervals[index - 1].latest() == interval.base)
      and (every older in intervals[..index] { older.latest().number <= interval.base.number })
      and every position in 1..=interval.entries.size {
        every earlier in 0..position {
          (first, second) = (interval.commit_at(earlier), interval.commit_at(position))
          first.number < second.number and (earlier == 0 or first.time <= second.time)
        }
      }
  }
}

// Whether the target accepts no commit from this position on.
pub spec fn Target.rejects_from(self, interval: History, from: Int) -> Bool {
  every position in 0..=interval.entries.size {
    if position >= from { not @accepts(interval.commit_at(position)) }
  }
}

// Whether the last commit that the target accepts is at this position of the interval `start`.
pub spec fn Target.last_fits_at(self, intervals: [History], start: Size, position: Size) -> Bool {
  intervals.get(start) is some(interval)
    and position <= interval.entries.size
    and @accepts(interval.commit_at(position))
    and @rejects_from(interval, position + 1)
    and every newer in intervals[start + 1..] { @rejects_from(newer, 0) }
}

// If the clock has jumped, this is the choice that discards the fewest commits.
pub fn History.position_of(self, target: Target) -> Size? {
  claim if result is some(position) {
    position <= @entries.size and target.accepts(@commit_at(position))
  } else {
    not target.accepts(@base)
  }

  claim every entry in @entries[(result else 0)..] { not target.accepts(entry.commit) }
  claim if result is some(position) {
    target.last_of([@base] + @entries.map(entry => entry.commit)) == @commit_at(position)
  } else {
    target.last_of([@base] + @entries.map(entry => entry.commit)) is none
  }

  if @entries.find_last_where(entry => target.accepts(entry.commit)) is some(index) {
    return index + 1
  }

  if target.accepts(@base) { 0 } else { none }
}
