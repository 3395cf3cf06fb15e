// Why a recipe gives its page exactly as it was at the target.
part of plan

// Whether `versions` has the pages at each position of a history, and the logs truly record how
// each became the next. `logs.append` claims that of each entry as it adds it.
pub spec fn is_recorded(logged: Contents, history: History, versions: [Version]) -> Bool {
  records_all(logged, history.entries, versions) and every position in 0..versions.size {
    versions[position].size == history.commit_at(position).page_count
  }
}

spec fn records_all(logged: Contents, entries: [Entry], versions: [Version]) -> Bool {
  versions.size == entries.size + 1
    and every at, entry in entries { logs.records(logged, entry, versions[at], versions[at + 1]) }
}

pub proof fn recipe_is_exact(
  logged: Contents,
  history: History,
  versions: [Version],
  since: Size,
  target: Size,
  page: PageNumber,
) {
  require since <= target <= history.entries.size, is_recorded(logged, history, versions)

  // A recipe's image and redo give its page as it was at the target.
  claim if recipes(history, since, target).get(page) is some(recipe) {
    logs.replay_gives(logged, recipe.first, recipe.replay, page_in(versions[target], page))
  }

  // Any other page of the target's has been the same ever since `since`.
  claim if page < versions[target].size and not recipes(history, since, target).has(page) {
    every at in since..versions.size { page_in(versions[at], page) == versions[target][page] }
  }

  redo_reaches_the_target(logged, history.entries, versions, page, target)
  unlogged_page_is_unchanged(logged, history.entries, versions, page, since)
}

proof fn first_change_saves_the_start(
  logged: Contents,
  entries: [Entry],
  versions: [Version],
  page: PageNumber,
) {
  require records_all(logged, entries, versions)
  claim if first_change(entries, page) is some(first) {
    logs.replay_gives(logged, first, [], page_in(versions[0], page))
  } else {
    page_in(versions[entries.size], page) == page_in(versions[0], page)
  }

  if entries.size > 0 {
    first_change_saves_the_start(
      logged,
      entries[..entries.size - 1],
      versions[..entries.size],
      page,
    )
  }
}

proof fn redo_reaches_the_target(
  logged: Contents,
  entries: [Entry],
  versions: [Version],
  page: PageNumber,
  target: Size,
) {
  require records_all(logged, entries, versions), target <= entries.size
  claim if first_change(entries, page) is some(first) {
    logs.replay_gives(
      logged,
      first,
      all_redo(entries[..target], page),
      page_in(versions[target], page),
    )
  }

  if target == 0 {
    first_change_saves_the_start(logged, entries, versions, page)
  } else {
    redo_reaches_the_target(logged, entries, versions, page, target - 1)
  }
}

proof fn unlogged_page_is_unchanged(
  logged: Contents,
  entries: [Entry],
  versions: [Version],
  page: PageNumber,
  since: Size,
) {
  require records_all(logged, entries, versions), since <= entries.size
  claim if not entries[since..].any(entry => entry.pages.has(page)) {
    every at in since..versions.size {
      page_in(versions[at], page) == page_in(versions[since], page)
    }
  }
}
