// An undo is an ordinary commit, whose changes are worked out from the history.
part of store

// The keys that an undo was refused for, in order.
pub data Conflicts { keys: List<Text> }

// Undoes the commit's changes to the keys that start with the prefix. Unless it's told to keep the
// later values, it refuses any conflict among them.
pub fn Store.plan_undo(self, number: Int, keeps_later: Bool, prefix: Str = "") -> Undo {
  claim never uses files except [files.read]
  claim if succeeds { keeps_later or result.conflicts.is_empty() }
  claim if fails Conflicts(refusal) { not keeps_later and not refusal.keys.is_empty() }

  // It plans for all of the commit's changes under the prefix.
  claim before undo.plan(group, _) {
    last Store.look_around(_, number) returned around
      and any Past.differences_to(from, to) returned changes {
        identical((from, to), around)
          and group == changes.filter(change => change.key.starts_with(prefix))
      }
  }

  claim if succeeds { last undo.plan returned planned and planned == result }

  // A key outside the prefix is never altered or named, and never stops the undo.
  claim if succeeds {
    result.reverts.all(revert => revert.key.starts_with(prefix))
      and result.conflicts.all(key => key.starts_with(prefix))
  }

  claim if fails Conflicts(refusal) { refusal.keys.all(key => key.starts_with(prefix)) }

  (earlier, made) = @look_around(number)
  var group = earlier.differences_to(made)
  group.retain(change => change.key.starts_with(prefix))
  planned = undo.plan(group, undo.as_changes(made.differences_to(@today())))
  if not keeps_later and not planned.conflicts.is_empty() {
    fail Conflicts { keys: planned.conflicts }
  }

  planned
}
