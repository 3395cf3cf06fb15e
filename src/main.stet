// settingsdb STORE COMMAND
import cli
import io
import system
import ./arguments { Arguments, Command, Committing, Looking, Rewinding, Undoing }
import ./control
import ./damage { Damaged }
import ./history { Target }
import ./messages
import ./node { Record }
import ./report
import ./rollout { BadRollout }
import ./store { Conflicts, OutOfReach, Refusal, Store, Writer }
import ./tree { Changes }
import ./undo_plan { UndoPlan, UndoRequest }

const exit_refused = 1
const exit_bad_input = 2
const exit_store_failed = 3

data NoSuchKey {}
data InTheFuture {}
data Interrupted { cause: io.Error }
data NotUtf8 {}

// Returns any lines to print, so that the store isn't locked while a slow reader takes them.
fn run(folder: Path, command: Command) -> Text? {
  // It opens the store's folder once, and reaches the store's files only from there.
  claim store.open_folder.calls.size + io.Folder.open_or_create.calls.size <= 1
  claim never uses files except [
    rollout.read,
    store.open_folder,
    io.Folder.open_or_create,
    io.Folder.lock,
    io.Folder.exists,
    io.Folder.stat,
    io.Folder.list,
    io.Folder.list_names,
    io.Folder.read,
    io.Folder.open,
    io.Folder.open_to_write,
    io.Folder.open_appender,
    io.Folder.create_new,
    io.Folder.save,
    io.Folder.save_with,
    io.Folder.sync,
    io.Folder.remove,
    io.File.lock,
    io.File.size,
    io.File.read_exact,
    io.File.read_with,
    io.File.write_at,
    io.File.resize,
    io.File.sync,
    io.Appender.add,
    io.Appender.sync,
  ]

  // No other command ever changes which commit is the oldest.
  claim before control.save(_, saved) {
    command is :init(_) | :set(_, _, _) | :delete(_, _) | :apply(_, _)
      or (last control.load returned loaded and saved.bases[0] == loaded.bases[0])
  }

  match command {
    :init(policy) => {
      store.create(folder, policy, Clock.now())
      report.committed(0)
    }
    :set(key, value, options) => commit(folder, one_change(key, value), options)
    :delete(key, options) => commit(folder, one_change(key, none), options)
    :apply(file, options) => commit(folder, rollout.read(file.path()), options)
    :get(key, options) => some(get(folder, key, options) else fail NoSuchKey {})
    :list(prefix, options) => report.records(list(folder, prefix else "", options))
    :diff(from, to) => report.differences(Store.open(folder).differences(from, to))
    :show(number) => report.differences(Store.open(folder).changed_by(number))
    :reach => report.reach(Store.open(folder).reach(), Clock.now())
    :history(none) => report.commits(Store.open(folder).commits())
    :history(some(key)) => report.commits(Store.open(folder).commits_changing(as_typed(key)))
    :rewind(options) => rewind(folder, options)
    :undo(number, options) => undo(folder, number, options)
  }
}

// An argument's bytes arrive escaped if they aren't UTF-8, and storing that would change them.
fn as_typed(argument: Str) -> Text {
  system.raw_name_bytes(argument).into_text() else fail NotUtf8 {}
}

fn one_change(key: Str, value: Str?) -> Changes {
  Map.of_pairs([(as_typed(key), value.map(as_typed))])
}

fn commit(folder: Path, changes: Changes, options: Committing) -> Text {
  note = as_typed(options.note)
  var writer = Writer.open(folder)
  made = writer.commit(changes, Clock.now(), :expire_old, note)
  close(writer)
  report.committed(made.number)
}

// Writes a commit's pages if it can, and lets other commands in.
fn close(take writer: Writer) {
  writer.checkpoint() catch io.Error(e) { warn(messages.pages_unwritten(e)) }
}

fn refuse_future(target: Target, now: Moment) {
  if target is :time(moment) and moment > now { fail InTheFuture {} }
}

fn past_target(options: Looking) -> Target? {
  now = Clock.now()
  target = try options.target(now)
  refuse_future(target, now)
  target
}

fn get(folder: Path, key: Str, options: Looking) -> Text? {
  match past_target(options) {
    some(target) => Store.open(folder).look_back(target).get(as_typed(key))
    none => Store.open(folder).get(as_typed(key))
  }
}

fn list(folder: Path, prefix: Str, options: Looking) -> List<Record> {
  match past_target(options) {
    some(target) => Store.open(folder).look_back(target).list(as_typed(prefix))
    none => Store.open(folder).list(as_typed(prefix))
  }
}

fn rewind(folder: Path, options: Rewinding) -> Text {
  claim if options.preview { Writer.rewind never called }

  now = Clock.now()
  target = options.target(now)
  refuse_future(target, now)

  // A Writer clears up after a crash as it opens, so any refusal has to come before that.
  reader = Store.open(folder)
  previewed = reader.preview(target)
  if options.preview { return report.rewind(previewed, is_preview: true) }

  writer = reader.reopen_to_rewind(target)
  work = writer.rewind(target) catch io.Error(cause) { fail Interrupted { cause } }
  report.rewind(work, false)
}

fn undo(folder: Path, number: Int, options: Undoing) -> Text {
  claim if options.preview {
    Writer.open_to_undo never called and Writer.commit never called
  }

  claim Writer.commit.calls.size <= 1
  claim before Writer.commit(_, changes, _, _) {
    any Writer.open_to_undo returned opened { changes == undo_plan.as_changes(opened.1.reverts) }
  }

  // It commits no key outside the prefix that was typed.
  claim before Writer.commit(_, changes, _, _) {
    every key, _ in changes {
      options.only.all(only => key.bytes.starts_with(system.raw_name_bytes(only)))
    }
  }

  // A preview and a real undo ask for the same plan, and the preview prints that plan's changes.
  spec typed = system.raw_name_bytes(options.only.first() else "")
  claim before Store.plan_undo(_, asked) {
    asked.commit == number
      and asked.keeps_later == options.keep_later
      and asked.prefix.bytes == typed
  }

  claim if succeeds and options.preview {
    last Store.plan_undo returned planned and result == report.differences(planned.reverts)
  }

  prefix = as_typed(options.prefix())
  request = UndoRequest { commit: number, prefix, keeps_later: options.keep_later }
  note = options.note.map(as_typed) else request.default_note()
  if options.preview { preview_undo(folder, request) } else { make_undo(folder, request, note) }
}

fn preview_undo(folder: Path, request: UndoRequest) -> Text {
  planned = Store.open(folder).plan_undo(request)
  warn_of_conflicts(planned)
  report.differences(planned.reverts)
}

fn make_undo(folder: Path, request: UndoRequest, note: Str) -> Text {
  var (writer, planned) = Writer.open_to_undo(folder, request)
  made = writer.commit_undo(planned, Clock.now(), note)
  close(writer)
  warn_of_conflicts(planned)
  report.committed(made.number)
}

fn warn_of_conflicts(planned: UndoPlan) {
  if not planned.conflicts.is_empty() { warn(messages.conflicts_kept(planned.conflicts)) }
}

// Unlike a complaint, this can take several lines.
fn warn(message: Str) { io.print_error("settingsdb: {message}") }

fn complain(exit_code: u8, message: Str) -> u8 {
  io.report(exit_code, "settingsdb: {system.unquoted_line(message)}")
}

fn help_or_complain(e: cli.Error) -> u8 {
  if e.reason is not :help { return cli.report(e) }

  // cli says this of any list, but ours only holds one prefix.
  for line in e.help { Console.print("{line}".trim_suffix(" (can be repeated)")) }
  0
}

fn main() -> u8 {
  given = cli.read<Arguments>("settingsdb", prints_help: false) catch e {
    return help_or_complain(e)
  }

  output = run(given.folder.path(), given.command) catch failure {
    return match failure {
      NoSuchKey(_) => complain(exit_refused, messages.no_such_key)
      Refusal(e) => complain(exit_refused, messages.refusal(e, given.command.commit_option()))
      OutOfReach(e) => complain(exit_refused, messages.out_of_reach(e))
      InTheFuture(_) => complain(exit_refused, messages.in_the_future)
      Conflicts(e) => {
        warn(messages.conflicts_refused(e.keys))
        exit_refused
      }
      NotUtf8(_) => complain(exit_bad_input, messages.not_utf8)
      BadRollout(e) => complain(exit_bad_input, messages.bad_rollout(e))
      Interrupted(e) => complain(exit_store_failed, messages.rewind_interrupted(e.cause))
      Damaged(e) => complain(exit_store_failed, messages.damaged(e))
      io.Error(e) => complain(exit_store_failed, "{e}")
    }
  }

  if output is some(lines) { Console.print(lines) }
  0
}
