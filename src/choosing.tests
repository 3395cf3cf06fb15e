// Which commit a target picks, and which targets are refused.
import random
import system { FakeDisk }
import ./workload { numbered }

with Fs, Disk, FileInfo, FileControl = FakeDisk.new()

// Whether keeping this many commits would keep just those that are dated at or before the moment.
fn keeps_up_to(commits: [Commit], count: Size, moment: Moment) -> Bool {
  commits[..count].all(kept => kept.time <= moment)
    and commits[count..].all(discarded => discarded.time > moment)
}

test "an expired, discarded or unmade target is refused, and the files are untouched" {
  _ = new_writer(Policy { keep: 25m })
  for step in 1..=9 { _ = commit_at(10 * step, numbered(0, 1, "{step}")) }
  _ = rewind_to(8)
  expect commit_at(81, Changes()) == 10

  files = copy Fs.files
  target = each(Target.commit(-1), :commit(5), :commit(9), :commit(11), :time(minute(59)))
  expect Writer.open("db").rewind(target) fails OutOfReach { .. }
  expect Fs.files == files
  expect Writer.open("db").rewind(:time(minute(60))).target.number == 6
}

test "a time picks the latest commit at or before it, with ties or a clock that went back" {
  _ = new_writer()
  for minutes in [10, 10, 30, 20, 40] { _ = commit_at(minutes, Changes()) }
  store = Store.open("db")
  expect [9, 10, 15, 19, 30, 35, 40].map(at => Int(store.preview(:time(minute(at))).target.number))
    == [0, 2, 2, 2, 4, 4, 5]
  expect store.preview(:time(minute(each(20, 29)))) fails Refusal.muddled_time
  expect store.preview(:commit(4)).target.number == 4
}

test "a time is picked or refused without the logs before its starting interval" {
  _ = new_writer()
  for minutes in [10, 30, 20, 40] { _ = commit_at(minutes, Changes()) }
  for log in 0..2 { io.save(log_path(log), "damaged") }
  expect Writer.open("db").rewind(:time(minute(29))) fails Refusal.muddled_time
  expect Writer.open("db").rewind(:time(minute(30))).target.number == 3
}

test "however the clock jumps, a rewind keeps just the commits up to its time, unless none could" (
  seed: u32,
) {
  var rng = random.new(seed), now = minute(0)
  tick = [1us, 1m][rng.below(2)]
  _ = new_writer(Policy { interval: tick * 5, interval_commits: 1 + rng.below(5), keep: tick * 15 })
  for _ in 0..40 {
    if rng.below(3) > 0 {
      now += tick * [-20, -3, -1, 0, 0, 1, 1, 2, 4, 20][rng.below(10)]
      var writer = Writer.open("db")
      _ = writer.commit(Changes(), now, :expire_old)
      if rng.below(2) == 0 { writer.checkpoint() }
      continue
    }

    before = Store.open("db").commits()
    moment = before[rng.below(before.size)].time + tick * (rng.below(3) - 1)
    target = Target.time(moment)
    counts = List.filled_by(before.size + 1, count => count)
    match counts.find_where(count => keeps_up_to(before, count, moment)) {
      none => {
        expect Store.open("db").preview(target) fails Refusal.muddled_time
        writer = Writer.open("db")
        changes = Fs.changes_tried
        expect writer.rewind(target) fails Refusal.muddled_time
        expect Fs.changes_tried == changes
      }
      some(0) => expect Writer.open("db").rewind(target) fails OutOfReach { .. }
      some(count) => {
        expect Store.open("db").preview(target).target == before[count - 1]
        _ = Writer.open("db").rewind(target)
        expect Store.open("db").commits() == before[..count]
      }
    }
  }
}
