import ./history { Commit }

// The change that commit `number` makes to any page, which is told apart by its offset.
fn change_by(number: Size) -> PageChange {
  extent = Extent { log: 0, at: number, size: 1, checksum: 0 }
  PageChange { earlier: :image(extent), redo: extent }
}

fn history_of(changed_by_each: [List<PageNumber>]) -> History {
  base = Commit { number: 0, time: Moment.epoch(), page_count: 5, note: "" }
  var history = History { base }
  for index, changed in changed_by_each {
    pages = Map.of(changed, page => (page, change_by(index + 1)))
    history.entries.push(Entry { commit: Commit { ..base, number: index + 1 }, pages })
  }

  history
}

test "a page is restored only if it existed at the target and has changed since" {
  planned = recipes(history_of([[1, 2], [2], [2, 3], [3, 5]]), 2, 2)
  expect planned.keys() == [2, 3]
  expect planned[2]
    == Recipe { first: change_by(1), replay: [change_by(1).redo, change_by(2).redo] }
  expect planned[3] == Recipe { first: change_by(3), replay: [] }
}
