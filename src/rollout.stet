// Reads the JSON object that `apply` commits, and finds what's wrong with a bad one.
import io
import json
import ./tree { Changes }

pub type BadRollout =
  | unreadable(io.Error)
  | bad_setting(BadSetting)
  | malformed(json.Error)  // There's no key to name.

pub data BadSetting { key: Text, reason: LogLine, line: Int? }

// Reads standard input if there's no file.
pub fn read(file: Path?) -> Changes {
  input = io.reader_or_stdin(file).read_all() catch e { fail BadRollout.unreadable(e) }
  json.decode_strict<Changes>(input) catch e { fail diagnose(input, e) }
}

// The key comes from the input, since the error's own path is cut short and keeps its escapes, so
// it could be the name of another key.
fn diagnose(input: [u8], error: json.Error) -> BadRollout {
  if error.cause is :invalid | :duplicate_name
      and error.offset is some(offset)
      and open_key(input[..offset]) is some(key) {
    return :bad_setting(BadSetting { key, reason: error.reason, line: line_of(error) })
  }

  :malformed(error)
}

// A json.Error has no field for its line, and only gives it at the end of its logged path, as in
// "*, line 12". It leaves it out for line 1, the empty key and half of a surrogate pair, and so do
// we.
fn line_of(error: json.Error) -> Int? { error.logged_path().cut_text(", line ").1?.to_int() }

// Given the start of a flat JSON object, returns the key whose value it stops at or in, if any.
fn open_key(start: [u8]) -> Text? {
  var member_at = 0, colon_at: Int? = none, is_quoted = false, is_escaped = false
  for at, byte in start {
    if is_escaped {
      is_escaped = false
      continue
    }

    match byte {
      '"' => is_quoted = not is_quoted
      '\\' => is_escaped = true
      '{' | ',' if not is_quoted => (member_at, colon_at) = (at + 1, none)
      ':' if not is_quoted => colon_at = at
      else => {}
    }
  }

  json.unquote(try start[member_at..try colon_at].trim().utf8())
}
