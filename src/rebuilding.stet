// Rebuilds pages from the logs, in memory, for a rewind, a look at the past or a crash's recovery.
part of store

// Whether writing these pages over the store as it was at `since`, or at any later position, makes
// it exactly as it was at `target`. That supposes that the logs read back as they were written.
spec fn restores(
  folder: io.Folder,
  pages: Pages,
  history: History,
  since: Size,
  target: Size,
) -> Bool {
  every logged: Contents {
    every versions: List<Version> {
      if logs.hold(folder, logged) and plan.is_recorded(logged, history, versions) {
        target < versions.size and every at in since..versions.size {
          page_file.overwriting_gives(versions[at], pages, versions[target])
        }
      }
    }
  }
}

// Whether writing these pages takes the store back to exactly what it was at the route's target.
spec fn Store.is_rewound_by(self, route: Route, pages: Pages) -> Bool {
  @is_whole(route) and restores(@folder, pages, route.history, route.position, route.position)
}

// Chooses a commit, and returns the pages that a rewind to it would write.
fn Store.rebuild_past(self, target: Target) -> (Route, Pages) {
  claim if succeeds { @is_rewound_by(result.0, result.1) }

  // Each page to write was changed by a commit after the target.
  claim if succeeds {
    every page, _ in result.1 {
      result.0.history.entries[result.0.position..].any(entry => entry.pages.has(page))
    }
  }

  route = @choose(target)
  pages = @rebuild(route.history, route.position, route.position)
  (route, pages)
}

fn Store.rebuild(self, history: History, since: Size, target: Size) -> Pages {
  claim if succeeds { restores(@folder, result, history, since, target) }

  recipes = plan.recipes(history, since, target)
  var pages = Pages()
  for number, recipe in recipes {
    invariant every done: PageNumber {
      pages.has(done) == (recipes.has(done) and not _rest.has(done))
    }

    invariant every logged: Contents {
      every versions: List<Version> {
        if logs.hold(@folder, logged) and plan.is_recorded(logged, history, versions) {
          every done, page in pages { versions[target].get(done) == page }
        }
      }
    }

    pages[number] = logs.rebuild_page(@folder, recipe.first, recipe.replay)
    prove every logged: Contents {
      every versions: List<Version> {
        if logs.hold(@folder, logged) and plan.is_recorded(logged, history, versions) {
          versions[target].get(number) == pages[number]
        }
      }
    } by {
      plan.recipe_is_exact(logged, history, versions, since, target, number)
    }
  }

  prove every logged: Contents {
    every versions: List<Version> {
      every number: PageNumber {
        if plan.is_recorded(logged, history, versions)
            and number < versions[target].size
            and not pages.has(number) {
          every at in since..versions.size {
            page_in(versions[at], number) == versions[target][number]
          }
        }
      }
    }
  } by {
    plan.recipe_is_exact(logged, history, versions, since, target, number)
  }

  pages
}
