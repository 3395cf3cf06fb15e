// What the tests in commands/ share. They run the real main on a simulated machine.
import json
import server/scenarios { CommandResult, main_host, run_command, wait }
import ./workload { numbered }

pub fn with_machine(scene: fn()) { scenarios.run(main, autostart: false, scene) }

pub fn with_store(options: Str = "", scene: fn()) {
  with_machine(() => {
    expect output_of("db init {options}") == "commit 0\n"
    scene()
  })
}

pub fn output_of(arguments: Str, input: Str = "") -> Text {
  ran = run_command(arguments, input: input)
  expect ran.exit_code == 0 and ran.stderr == ""
  ran.stdout
}

pub fn complaint(exit_code: Int, message: Str) -> CommandResult {
  CommandResult { exit_code, stderr: "settingsdb: {message}\n" }
}

// Replaces each time with TIME.
pub fn timeless(text: Str) -> Text {
  var out = "", rest = text
  while rest.cut_text("2027-") is (before, some(after)) {
    out.add("{before}TIME")
    rest = after.cut('Z').1 else panic("a time ends with Z")
  }

  out + rest
}

pub fn object_of(members: [Text]) -> Text { "\{\n  {members.join(",\n  ")}\n}\n" }

// The machine's files whose paths start with the prefix, by the rest of their paths.
pub fn files(prefix: Str = "") -> Map<Text, List<u8>> {
  var found = Map<Text, List<u8>>()
  for path, contents in main_host().edit_disk(disk => copy disk.files) {
    if path.strip_prefix(prefix) is some(rest) { found[rest] = contents }
  }

  found
}

// Enough records for several pages.
pub fn batch(first: Int, end: Int, letter: Str) -> Text {
  json.encode(numbered(first, end, letter.repeat(900)))
}

// Each is in a different interval from the one before, except for commit 3.
pub fn roll_out() {
  _ = output_of("db apply -", batch(0, 9, "a"))
  wait(10m)
  _ = output_of("db apply - -m good", batch(0, 2, "b"))
  wait(1m)
  _ = output_of("db apply - -m bad", batch(1, 3, "c"))
  wait(59m)
  _ = output_of("db apply -", batch(8, 14, "d"))
}

// Commit 2 is a bad rollout, and commit 3 changes some of the same keys.
pub fn spoil_the_office() {
  baseline = """
    \{"net/dns": "10.0.0.1", "net/proxy": "good", "ui/font": "sans", "ui/scale": "100",
    "ui/theme": "light"}
    """
  bad = """
    \{"ui/theme": "dark", "net/proxy": "bad", "net/dns": null, "net/vpn": "", "ui/font": "sans",
    "ui/scale": "300", "old": null}
    """
  later = `{"ui/theme": "blue", "ui/scale": "100", "ui/font": "serif", "sec/lock": "5m"}`
  expect output_of("db apply - -m baseline", baseline) == "commit 1\n"
  expect output_of("db apply - -m bad", bad) == "commit 2\n"
  expect output_of("db apply - -m later", later) == "commit 3\n"
}

// The line before the conflicts that stop an undo.
pub const refusing =
  "settingsdb: these keys have changed again, so it takes --keep-later to undo the rest:\n"
