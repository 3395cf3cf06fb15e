// Which commits are retained, and which of them a target picks. A rewind, its preview and every
// look at the past choose here.
part of store

// The target was never made, has expired, or was discarded by a rewind.
pub data OutOfReach { oldest: Commit, latest: Commit }

// The starting interval's index, the history from there on, and the target's position in that.
data Route { start: Size, history: History, position: Size } where position <= history.entries.size

fn Route.target(self) -> read Commit { @history.commit_at(@position) }

fn Store.oldest(self) -> read Commit { @control.bases[0] }

// Every commit that a rewind can reach, oldest first.
pub fn Store.commits(self) -> List<Commit> {
  // This tells whether a failed commit was made, so a power cut mustn't bring back one that wasn't.
  logs.sync(@folder, @newest_log())

  var commits: List<Commit> = [@oldest()]
  for index, base in @control.bases {
    through = @control.bases.get(index + 1)?.number else @latest.number
    commits.append(logs.read_entries(@folder, base.number, through).map(entry => entry.commit))
  }

  commits
}

// Whether `retained` has an interval for each base in the control file, and agrees with every one
// that has been read from the logs.
spec fn Store.retains(self, retained: [History]) -> Bool {
  retained.size == @control.bases.size
    and every Store.read_interval(_, base, through) returned interval {
      every index in 0..retained.size {
        last = @control.bases.get(index + 1) else @latest
        if base == @control.bases[index] and through == last.number {
          identical(interval, retained[index])
        }
      }
    }
}

// Whether the intervals are as a Writer leaves them, including those that haven't been read.
spec fn Store.has_in_order(self, retained: [History]) -> Bool {
  history.are_in_order(retained) and retained.map(interval => interval.base) == @control.bases
}

// Whether a route leaves out no commit from its starting interval to the latest.
spec fn Store.is_whole(self, route: Route) -> Bool {
  every retained: List<History> {
    if @retains(retained) {
      retained.get(route.start) is some(first)
        and route.history.base == first.base
        and identical(route.history.entries, retained[route.start..].flat_map(each => each.entries))
    }
  }
}

// Whether this is the last retained commit that fits the target. For a time, no commit up to this
// one is dated after it, and every later one is.
spec fn Store.picks(self, target: Target, chosen: Commit) -> Bool {
  every retained: List<History> {
    if @retains(retained) {
      target.named_in(retained) == chosen
        and if @has_in_order(retained) and target is :time(moment) {
          history.divides_at(retained, chosen.number, moment)
        }
    }
  }
}

// Whether no retained commit fits the target.
spec fn Store.has_nothing_for(self, target: Target) -> Bool {
  every retained: List<History> {
    if @retains(retained) { target.named_in(retained) is none }
  }
}

// Whether, for a time, no choice of commit would keep just the commits that are dated up to it.
spec fn Store.cannot_divide_at(self, target: Target) -> Bool {
  every retained: List<History> {
    if @retains(retained) and @has_in_order(retained) and target is :time(moment) {
      every last: Int { not history.divides_at(retained, last, moment) }
    }
  }
}

fn Store.choose(self, target: Target) -> Route {
  // The rule: which commit it picks, and the only grounds for each refusal.
  claim if succeeds { @picks(target, result.target()) }
  claim if fails OutOfReach(_) { @has_nothing_for(target) }
  claim if fails Refusal(:muddled_time) { @cannot_divide_at(target) }

  route = @route_to(target) else fail OutOfReach { oldest: @oldest(), latest: @latest }
  if target is :time(moment) and @is_muddled(route, moment) { fail Refusal.muddled_time }

  route
}

// Whether a commit before the one that a time picked is dated after that time. When the clock goes
// back, the commit before becomes a base, so there's no need to read the older logs.
fn Store.is_muddled(self, route: Route, moment: Moment) -> Bool {
  claim every retained: List<History> {
    if @has_in_order(retained)
        and Target.time(moment).last_fits_at(retained, route.start, route.position) {
      if result {
        every last: Int { not history.divides_at(retained, last, moment) }
      } else {
        history.divides_at(retained, retained[route.start].commit_at(route.position).number, moment)
      }
    }
  }

  @control.bases[..=route.start].any(base => base.time > moment)
}

// Searches from the newest interval back. So a commit that ends an interval is found as the base
// of the next one, and needs no replay.
fn Store.route_to(self, target: Target) -> Route? {
  claim if succeeds and result is some(route) { target.accepts(route.target()) }
  claim if succeeds and result is some(route) { @is_whole(route) }
  claim every retained: List<History> {
    if succeeds and @retains(retained) {
      if result is some(route) {
        target.named_in(retained) == route.target()
      } else {
        target.named_in(retained) is none
      }
    }
  }

  claim every retained: List<History> {
    if succeeds and @retains(retained) and result is some(route) {
      target.last_fits_at(retained, route.start, route.position)
        and route.target() == retained[route.start].commit_at(route.position)
    }
  }

  var later = List<History>(), through = @latest.number
  for index, base in reverse @control.bases {
    invariant through == (@control.bases.get(index) else @latest).number
    invariant every retained: List<History> {
      if @retains(retained) { target.named_in(retained[index..]) is none }
    }

    invariant every retained: List<History> {
      if @retains(retained) {
        every newer in retained[index..] { target.rejects_from(newer, 0) }
      }
    }

    invariant every retained: List<History> {
      if @retains(retained) { identical(later.reversed(), retained[index..]) }
    }

    var interval = @read_interval(base, through)
    if interval.position_of(target) is some(position) {
      spec found = interval.commit_at(position)
      prove every retained: List<History> {
        if @retains(retained) { target.named_in(retained) == found }
      } by {
        prove identical(interval, retained[index])
        prove target.named_in(retained[index..]) == found
        history.newer_intervals_win(target, retained, index)
      }

      interval.entries.append(later.reversed().flat_map(next => next.entries))
      return Route { start: index, history: interval, position }
    }

    later.push(interval)
    through = base.number
  }

  none
}
