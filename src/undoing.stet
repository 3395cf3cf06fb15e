// An undo is an ordinary commit, whose changes are worked out from the history.
part of store

// The keys that an undo was refused for, in order.
pub data Conflicts { keys: List<Text> }

// Unless it's told to keep the later values, it refuses any conflict.
pub fn Store.plan_undo(self, number: Int, keeps_later: Bool) -> Undo {
  (earlier, made) = @look_around(number)
  planned = undo.plan(earlier.differences_to(made), undo.as_changes(made.differences_to(@today())))
  if not keeps_later and not planned.conflicts.is_empty() {
    fail Conflicts { keys: planned.conflicts }
  }

  planned
}

// Plans under the Writer's own lock, so that no other command can get in before the commit. A
// Writer clears up after a crash as it opens, so any refusal has to come before that.
pub fn Writer.open_to_undo(folder: Path, number: Int, keeps_later: Bool) -> (Writer, Undo) {
  var store = load(folder, :writing)
  if store.owes_rewind() {
    writer = Writer.recover(store)
    store = take writer.store
  }

  planned = store.plan_undo(number, keeps_later)
  (Writer.recover(store), planned)
}
