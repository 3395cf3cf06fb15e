// What expires, and how far back the store still reaches.
import random
import system { FakeDisk }
import ./workload { numbered }

with Fs, Disk, FileInfo, FileControl = FakeDisk.new()

test "expired logs are removed, and other people's files aren't" {
  _ = new_writer(Policy { keep: 25m })
  io.save("db/1.log", "mine")
  for step in 1..=9 { _ = commit_at(10 * step, numbered(0, 1, "{step}")) }

  expect io.list_names("db").join(" ")
    == "000000000006.log 000000000007.log 000000000008.log 1.log control pages"
}

test "a rollout that was made while the clock was reset can be undone once it's put right" {
  now = 1_000_000
  create("db", Policy {}, minute(now - 5000))
  _ = commit_at(now - 3000, numbered(0, 1, "good"))
  _ = commit_at(1, numbered(0, 1, "bad"))
  _ = commit_at(now, Changes())
  expect rewind_to(1).target.number == 1 and has_only(1, "good")
}

test "however often the clock is reset, the store reaches back as far as it has to in true time" (
  seed: u32,
) {
  var rng = random.new(seed), now = 1000
  var made_at: List<Int> = [now]
  create("db", Policy { keep: 20m }, minute(now))
  for _ in 0..15 {
    now += [0, 1, 9, 30][rng.below(4)]
    clock = if rng.below(3) == 0 { rng.below(20) } else { now }
    _ = commit_at(clock, Changes())
    made_at.push(now)
    expect Store.open("db").oldest().number
      <= (made_at.find_last_where(at => at <= now - 20) else 0)
  }
}
