// Decides what an undo does with each key that its commit changed.
import ./tree { Changes, Difference }

// Both lists are in order of their keys. A revert goes from today's value to the earlier one.
pub data Undo { reverts: List<Difference>, conflicts: List<Text> }

// `made` is what the commit changed, and `since` has today's value of each key that's no longer as
// the commit left it.
pub fn plan(made: [Difference], since: Changes) -> Undo {
  var undo = Undo { reverts: [], conflicts: [] }
  for change in made {
    today = since.get(change.key) else change.to
    if today == change.to {
      undo.reverts.push(Difference { key: change.key, from: change.to, to: change.from })
    } else if today != change.from {
      undo.conflicts.push(change.key)
    }
  }

  undo
}

// The transaction that makes these differences.
pub fn as_changes(differences: [Difference]) -> Changes {
  Map.of(differences, each => (each.key, each.to))
}

test "only today's value counts, and an absent key isn't an empty one" {
  values: List<Text?> = [none, "", "x"]
  (before, given, today) = (values[each(0..3)], values[each(0..3)], values[each(0..3)])
  if before == given { return }

  var since = Changes()
  if today != given { since["a"] = today }
  undo = plan([Difference { key: "a", from: before, to: given }], since)
  expect undo.reverts
    == if today == given { [Difference { key: "a", from: given, to: before }] } else { [] }
  expect undo.conflicts == if today == given or today == before { [] } else { ["a"] }
}
