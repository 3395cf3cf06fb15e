import ./history { Entry }

fn minute(number: Int) -> Moment { Moment.epoch() + 1m * number }

fn made_at(minutes: Int) -> Commit {
  Commit { number: 0, time: minute(minutes), page_count: 0, note: "" }
}

fn is_over_at(minutes: [Int], now: Int) -> Bool {
  entries = minutes.map(at => Entry { commit: made_at(at), pages: Map() })
  Policy { interval_commits: 3 }.is_over(History { base: made_at(0), entries }, minute(now))
}

test is_over_at {
  [], 99           => false
  [10, 14], 14     => false
  [10, 14], 15     => true
  [10, 14], 13     => true
  [10, 10, 10], 10 => true
}

fn expired_at_minute_100(minutes: [Int]) -> Int {
  Policy { keep: 1h }.expired_count(minutes.map(made_at), minute(100))
}

test expired_at_minute_100 {
  [0]               => 0
  [50, 60]          => 0
  [0, 10, 41]       => 1
  [0, 40, 40, 41]   => 2
  [0, 10, 20]       => 2  // After a quiet spell, only the latest state is needed.
  [10, 90, 0, 95]   => 0  // The clock was reset for a while.
  [10, 30, 0, 95]   => 1  // It was reset after a quiet spell.
  [10, 30, 0, 35]   => 3  // That was long ago.
  [0, 9999, 20, 90] => 2  // The clock was far ahead for a while.
}
