// The words of every refusal, failure and warning, which go to standard error.
import io
import json
import ./damage { Damaged }
import ./rollout { BadRollout }
import ./store { OutOfReach, Refusal }

pub const no_such_key = "there's no such key"
pub const in_the_future = "that time is in the future"
pub const not_utf8 = "an argument isn't UTF-8"

// `commit_option` is the option that takes a commit's number, in the command that was refused.
pub fn refusal(reason: Refusal, commit_option: Str) -> Text {
  match reason {
    :no_store => "there's no store in that folder"
    :already_a_store => "there's already a store in that folder"
    :folder_in_use => "that folder has other files in it"
    :must_reopen => "an earlier write failed, so the store has to be opened again"
    :oldest_commit =>
      "that's the oldest retained commit, so there's no earlier one to compare it with"
    :muddled_time => "the clock went back past that time, so choose a commit from history and give it to {commit_option}"
  }
}

pub fn out_of_reach(retained: OutOfReach) -> Text {
  "that isn't in the retained history, which has the commits from {retained.oldest.number} "
    + "({retained.oldest.time}) to {retained.latest.number}, less any that a rewind discarded"
}

pub fn bad_rollout(bad: BadRollout) -> Text {
  match bad {
    :unreadable(error) => "{error}"
    :malformed(error) => "{error}"
    :bad_setting(setting) => {
      place = setting.line.map(line => " (line {line})") else ""
      "{key_name(setting.key)}: {setting.reason}{place}"
    }
  }
}

pub fn conflicts_refused(keys: [Text]) -> Text {
  "these keys have changed again, so it takes --keep-later to undo the rest:\n{key_lines(keys)}"
}

pub fn conflicts_kept(keys: [Text]) -> Text {
  "these keys have changed again, so the undo leaves them alone:\n{key_lines(keys)}"
}

pub fn damaged(damage: Damaged) -> Text { "{damage.file} is damaged at byte {damage.offset}" }

pub fn rewind_interrupted(cause: io.Error) -> Text {
  "{cause}. If the rewind had begun, the next command finishes it"
}

pub fn pages_unwritten(cause: io.Error) -> Text {
  "the commit is safe in the log, but its pages aren't written: {cause}"
}

fn key_lines(keys: [Text]) -> Text { keys.map(key_name).join("\n") }

// A key in a message, as a JSON string. Standard error has its own escapes for what's unsafe to
// print, which aren't JSON, so this leaves it none to make.
fn key_name(key: Str) -> Text {
  var name = ""
  for char in json.quote(key).chars {
    if char.is_unsafe_to_print() {
      for unit in "{char}".to_utf16() { name.add(`\u` + unit.hex(4)) }
    } else {
      name.push_char(char)
    }
  }

  name
}
