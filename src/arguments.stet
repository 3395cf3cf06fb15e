// The command line. The comments beside fields and cases are the text of --help.
import cli
import ./history { Target }
import ./policy { Policy }

// A store of settings that can rewind itself to a recent commit.
pub data Arguments {
  folder: cli.File,  // the store's folder
  command: Command,
}

pub Arguments is cli.Cli { folder as "STORE", command as "COMMAND" }

pub type Command =
  | init(Policy)  // make an empty store
  | set(key: Text, value: Text, Committing)  // set one record
  | delete(key: Text, Committing)  // delete one record
  | apply(file: cli.FileOrDash, Committing)  // commit a JSON object of values, where null deletes
  | get(key: Text, Looking)  // print one value
  | list(prefix: Text?, Looking)  // print the records as a JSON object
  | diff(from: Int, to: Int?)  // compare a commit with another, or with the latest
  | show(commit: Int)  // print what a commit changed
  | reach  // show how far back a rewind can go
  | history(key: Text?)  // list the commits that a rewind can reach, or those that changed a key
  | rewind(Rewinding)  // go back to an earlier commit, and discard the later ones
  | undo(commit: Int, Undoing)  // put back what one commit changed, in a new commit

// What a command that takes a target calls the option for a commit's number.
pub fn Command.commit_option(self) -> Str {
  if self is :rewind(_) { "--to" } else { "--commit" }
}

pub data Committing {
  note: Text = "",  // a note to keep with the commit
}

pub Committing is cli.Cli { note as "-m --note TEXT" }

type Prefix = Text where not it.is_empty(), "can't be empty"

// A plain option would take the last of several values, and `reject_repeats` covers every option.
type AtMostOnePrefix = List<Prefix> where it.size <= 1, "can only be given once"

pub data Undoing {
  only: AtMostOnePrefix,  // undo just the keys that start with this
  note: Text?,            // a note to keep with the commit, in place of "undo COMMIT"
  keep_later: Bool,       // leave alone the keys that have changed again, and undo the rest
  preview: Bool,          // show what would change, and change nothing
}

pub Undoing is cli.Cli { only as "--only PREFIX", note as "-m --note TEXT" }

// The list is only there to catch a repeat. Without `--only`, the prefix is empty, as for `list`.
pub fn Undoing.prefix(self) -> Str { @only.first() else "" }

type Age = Duration where it >= 0s, "can't be negative"

pub data Looking {
  commit: Int?,  // answer as of this commit
  at: Moment?,   // or the latest commit at this time, such as 2027-01-08T09:00:00Z
  ago: Age?,     // or the latest commit this long ago, such as 1h
}
  where [commit is not none, at is not none, ago is not none].count(given => given) <= 1,
    "give at most one of --commit, --at and --ago"

pub Looking is cli.Cli { commit as "--commit COMMIT" }

// Returns none for the records as they are today.
pub fn Looking.target(self, now: Moment) -> Target? {
  if @commit is none and @at is none and @ago is none { return none }
  target_of(@commit, @at, @ago, now)
}

pub data Rewinding {
  to: Int?,       // the commit to go back to
  at: Moment?,    // or the latest commit at this time, such as 2027-01-08T09:00:00Z
  ago: Age?,      // or the latest commit this long ago, such as 1h
  preview: Bool,  // show the work, and change nothing
}
  where [to is not none, at is not none, ago is not none].count(given => given) == 1,
    "give one of --to, --at and --ago"

pub Rewinding is cli.Cli { to as "--to COMMIT" }

pub fn Rewinding.target(self, now: Moment) -> Target { target_of(@to, @at, @ago, now) }

fn target_of(commit: Int?, at: Moment?, ago: Age?, now: Moment) -> Target {
  proved require commit is not none or at is not none or ago is not none
  claim never panics

  match (commit, at, ago) {
    (some(number), _, _) => :commit(number)
    (_, some(moment), _) => :time(moment)
    (_, _, some(age)) => :time(now - age)
    (none, none, none) => never
  }
}
