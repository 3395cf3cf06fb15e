// The command line. The comments beside fields and cases are the text of --help.
import cli
import ./policy { Policy }

// A store of settings that can rewind itself to a recent commit.
pub data Arguments {
  folder: cli.File,  // the store's folder
  command: Command,
}

pub Arguments is cli.Cli { folder as "STORE", command as "COMMAND" }

pub type Command =
  | init(Policy)                             // make an empty store
  | set(key: Text, value: Text, Committing)  // set one record
  | delete(key: Text, Committing)            // delete one record
  | apply(file: cli.FileOrDash, Committing)  // commit a JSON object of values, where null deletes
  | get(key: Text)                           // print one value
  | list(prefix: Text?)                      // print the records as a JSON object

pub data Committing {
  note: Text = "",  // a note to keep with the commit
}

pub Committing is cli.Cli { note as "-m --note TEXT" }
