// Chooses the pages to restore, and the image and redo for each. A rewind and the recovery from a
// crash both work this way, and neither needs anything from the page that it overwrites.
part exactness

import ./history { Entry, Extent, History, PageChange }
import ./logs { Contents }
import ./page { PageNumber, Version, page_in }

// How to make a page: take what its change `first` replaced, and replay this redo onto that.
pub data Recipe { first: PageChange, replay: List<Extent> }

pub type Recipes = Map<PageNumber, Recipe>

// Until this change the page was as it had been at the start, even if that's many intervals back.
spec fn first_change(entries: [Entry], page: PageNumber) -> PageChange? {
  last = try entries.last()
  first_change(entries[..entries.size - 1], page) else last.pages.get(page)
}

spec fn all_redo(entries: [Entry], page: PageNumber) -> [Extent] {
  last = entries.last() else return []
  earlier = all_redo(entries[..entries.size - 1], page)
  if last.pages.get(page) is some(change) { earlier + [change.redo] } else { earlier }
}

// Plans to make each page that changed after the position `since` as it was at the position
// `target`. Pages that didn't exist at the target are left out.
pub fn recipes(history: History, since: Size, target: Size) -> Recipes {
  require since <= target <= history.entries.size
  claim every page: PageNumber {
    result.has(page)
      == (page < history.commit_at(target).page_count
        and history.entries[since..].any(entry => entry.pages.has(page)))
  }

  claim every page, recipe in result {
    recipe.first == first_change(history.entries, page)
      and recipe.replay == all_redo(history.entries[..target], page)
  }

  wanted = changed_pages(history.entries[since..], history.commit_at(target).page_count)
  var found = Recipes()
  for position, entry in history.entries {
    invariant every page: PageNumber {
      found.has(page)
        == (wanted.has(page)
          and history.entries[..position].any(earlier => earlier.pages.has(page)))
    }

    invariant every page in wanted {
      if found.get(page) is some(recipe) {
        recipe.first == first_change(history.entries[..position], page)
          and recipe.replay == all_redo(history.entries[..min(position, target)], page)
      } else {
        first_change(history.entries[..position], page) is none
          and all_redo(history.entries[..min(position, target)], page).is_empty()
      }
    }

    add_entry(edit found, entry, wanted, position < target)
  }

  found
}

fn changed_pages(entries: [Entry], page_count: PageNumber) -> Set<PageNumber> {
  claim every page: PageNumber {
    result.has(page) == (page < page_count and entries.any(entry => entry.pages.has(page)))
  }

  var changed = Set<PageNumber>()
  for entry in entries {
    for page, _ in entry.pages {
      if page < page_count { changed.add(page) }
    }
  }

  changed
}

fn add_entry(edit found: Recipes, entry: Entry, wanted: Set<PageNumber>, is_replayed: Bool) {
  claim every page: PageNumber {
    if wanted.has(page) and entry.pages.get(page) is some(change) {
      found.get(page) is some(recipe)
        and if (old found).get(page) is some(had) {
          recipe.first == had.first
            and recipe.replay == if is_replayed { had.replay + [change.redo] } else { had.replay }
        } else {
          recipe.first == change and recipe.replay == if is_replayed { [change.redo] } else { [] }
        }
    } else {
      found.get(page) == (old found).get(page)
    }
  }

  for page, change in entry.pages {
    if not wanted.has(page) { continue }

    edit recipe = found.get_or_insert(page, Recipe { first: change, replay: [] })
    if is_replayed { recipe.replay.push(change.redo) }
  }
}
