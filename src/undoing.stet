// An undo is an ordinary commit. This finds its changes in the history, for undo_plan to decide on.
part of store

// The keys that an undo was refused for, in order.
pub data Conflicts { keys: List<Text> }

// Undoes the commit's changes to the keys that start with the prefix. Unless it's told to keep the
// later values, it refuses any conflict among them.
pub fn Store.plan_undo(self, request: UndoRequest) -> UndoPlan {
  claim never uses files except [files.read]
  claim if succeeds { request.keeps_later or result.conflicts.is_empty() }
  claim if fails Conflicts(refusal) { not request.keeps_later and not refusal.keys.is_empty() }

  // It plans for all of the commit's changes under the prefix.
  claim before undo_plan.decide(group, _) {
    last Store.look_around(_, request.commit) returned around
      and any Past.differences_to(from, to) returned changes {
        identical((from, to), around)
          and group == changes.filter(change => change.key.starts_with(request.prefix))
      }
  }

  claim if succeeds { last undo_plan.decide returned planned and planned == result }

  // A key outside the prefix is never altered or named, and never stops the undo.
  claim if succeeds {
    result.reverts.all(revert => revert.key.starts_with(request.prefix))
      and result.conflicts.all(key => key.starts_with(request.prefix))
  }

  claim if fails Conflicts(refusal) { refusal.keys.all(key => key.starts_with(request.prefix)) }

  (earlier, made) = @look_around(request.commit)
  var group = earlier.differences_to(made)
  group.retain(change => change.key.starts_with(request.prefix))
  planned = undo_plan.decide(group, undo_plan.as_changes(made.differences_to(@today())))
  if not request.keeps_later and not planned.conflicts.is_empty() {
    fail Conflicts { keys: planned.conflicts }
  }

  planned
}

// Commits what `open_to_undo` planned. It expires nothing, so that the rest of an old rollout can
// still be undone.
pub fn Writer.commit_undo(edit self, planned: UndoPlan, now: Moment, note: Str = "") -> Commit {
  @commit(undo_plan.as_changes(planned.reverts), now, :keep_all, note)
}
