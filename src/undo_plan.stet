// What an undo is asked for, and what it does with each key, as plain values with no store.
import ./tree { Changes, Difference }

pub data UndoRequest {
  commit: Int,
  prefix: Text = "",  // Every key starts with the empty one, so that undoes the whole commit.
  keeps_later: Bool = false,  // Whether a conflict is left alone, and doesn't stop the undo.
}

pub fn UndoRequest.default_note(self) -> Text {
  if @prefix.is_empty() { "undo {@commit}" } else { "undo {@commit} only {@prefix}" }
}

// Both lists are in order of their keys. A revert goes from today's value to the earlier one.
pub data UndoPlan { reverts: List<Difference>, conflicts: List<Text> }

spec fn value_today(change: Difference, since: Changes) -> Text? {
  if since.has(change.key) { since[change.key] } else { change.to }
}

// `made` is what the commit changed, and `since` has today's value of each key that's no longer as
// the commit left it.
pub fn decide(made: [Difference], since: Changes) -> UndoPlan {
  // It puts back the keys that hold what the commit gave them, and names those that hold neither
  // that nor what they had before.
  claim result.reverts
    == made
      .filter(change => value_today(change, since) == change.to)
      .map(change => Difference { key: change.key, from: change.to, to: change.from })
  claim result.conflicts
    == made
      .filter(
        change => value_today(change, since) != change.to
          and value_today(change, since) != change.from
      )
      .map(change => change.key)

  // It overwrites no later work, and writes nothing but what the commit replaced.
  claim every revert in result.reverts {
    (since.get(revert.key) else revert.from) == revert.from
      and made.has(Difference { key: revert.key, from: revert.to, to: revert.from })
  }

  var planned = UndoPlan { reverts: [], conflicts: [] }
  for change in made {
    today = since.get(change.key) else change.to
    if today == change.to {
      planned.reverts.push(Difference { key: change.key, from: change.to, to: change.from })
    } else if today != change.from {
      planned.conflicts.push(change.key)
    }
  }

  planned
}

// The transaction that makes these differences.
pub fn as_changes(differences: [Difference]) -> Changes {
  claim every key, value in result {
    differences.any(each => each.key == key and each.to == value)
  }

  claim every each in differences { result.has(each.key) }

  Map.of(differences, each => (each.key, each.to))
}

test "only today's value counts, and an absent key isn't an empty one" {
  values: List<Text?> = [none, "", "x"]
  (before, given, today) = (values[each(0..3)], values[each(0..3)], values[each(0..3)])
  if before == given { return }

  var since = Changes()
  if today != given { since["a"] = today }
  planned = decide([Difference { key: "a", from: before, to: given }], since)
  expect planned.reverts
    == if today == given { [Difference { key: "a", from: given, to: before }] } else { [] }
  expect planned.conflicts == if today == given or today == before { [] } else { ["a"] }
}
