// A rewind takes four steps:
//
// 1. Rebuild the pages in memory. This only reads, so a refusal or a damaged log does no harm.
// 2. Put the target in the control file. From here on, whoever opens the store finishes the job.
// 3. Overwrite the pages. The logs are still whole, so this can be repeated any number of times.
// 4. Make the target the latest commit in the control file, and only then cut the logs.
part of store

// What a rewind does, or would do.
pub data Work {
  target: Commit,
  start: Commit,  // The base of the starting interval, which the images show.
  pages_written: Int,
  images_restored: Int,  // The other pages were new in the starting interval.
  pages_removed: Int,
  commits_replayed: Int,  // Only those that changed a page that's written.
  commits_discarded: Int,
}

fn Route.recipes(self) -> Recipes { plan.recipes(@history, @position, @position) }

fn Route.work(self) -> Work {
  recipes = @recipes()
  Work {
    target: @target(),
    start: @history.base,
    pages_written: recipes.size,
    images_restored: recipes.count((_, recipe) => recipe.first.earlier is :image(_)),
    pages_removed: Int(@history.latest().page_count) - Int(@target().page_count),
    commits_replayed: @history.entries[..@position].count(
      entry => entry.pages.any((page, _) => recipes.has(page))
    ),
    commits_discarded: @history.entries.size - @position,
  }
}

// Does all of a rewind's reading, so it also finds any damage that would stop one.
pub fn Store.preview(self, target: Target) -> Work {
  claim never uses files except [files.read]

  // It keeps to the rule in choosing.stet.
  claim if succeeds { @picks(target, result.target) }
  claim if fails OutOfReach(_) { @has_nothing_for(target) }
  claim if fails Refusal(:muddled_time) { @cannot_divide_at(target) }

  (route, _) = @rebuild_past(target)
  route.work()
}

// Discards the commits after the target. It uses up the Writer, so that nothing can read through
// it after a failure has left the pages half overwritten.
pub fn Writer.rewind(take self, target: Target) -> Work {
  claim if succeeds { target.accepts(result.target) }
  claim if old @is_in_doubt { fails }

  // It keeps to the rule in choosing.stet.
  claim if succeeds { (old @store).picks(target, result.target) }
  claim if fails OutOfReach(_) { (old @store).has_nothing_for(target) }
  claim if fails Refusal(:muddled_time) { (old @store).cannot_divide_at(target) }

  // The pages that it writes make the store exactly as it was at that commit.
  claim before Store.finish_rewind(_, taken, written) { (old @store).is_rewound_by(taken, written) }

  // It succeeds only by writing them, unless that commit is already the latest.
  claim if succeeds {
    last Store.rebuild_past returned (taken, _)
      and result.target == taken.target()
      and (taken.position == taken.history.entries.size
        or any Store.finish_rewind(_, finished, _) returned _ { identical(finished, taken) })
  }

  // It restores no page but those that a commit after the target changed.
  claim before Store.finish_rewind(_, taken, written) {
    every page, _ in written {
      taken.history.entries[taken.position..].any(entry => entry.pages.has(page))
    }
  }

  // It costs none of the store's reach.
  claim before control.save(_, saved) { saved.bases[0] == (old @store).oldest() }

  // Nothing is written until the target has been found and every page has been rebuilt.
  claim never uses files except [files.read, Writer.carry_out]
  claim before Writer.carry_out(_, _, _) { Store.rebuild_past returned _ }

  @fail_if_in_doubt()
  (route, pages) = @store.rebuild_past(target)
  work = route.work()
  if work.commits_discarded > 0 { @carry_out(route, pages) }
  work
}

fn Writer.carry_out(edit self, route: Route, take pages: Pages) {
  // No page is overwritten until the control file says which rewind to finish.
  claim before Store.finish_rewind(_, _, _) {
    last control.save(_, saved) returned _ and saved.rewinding_to == route.target().number
  }

  claim if fails Refusal(refusal) { refusal is :must_reopen }

  @checkpoint()
  @store.save_control(Control { ..@store.control, rewinding_to: route.target().number })
  @store.finish_rewind(route, pages)
}

fn Store.resume_rewind(edit self, target: CommitNumber) {
  claim before Store.finish_rewind(_, taken, written) {
    taken.target().number == target and (old self).is_rewound_by(taken, written)
  }

  claim if succeeds { not @owes_rewind() and @oldest() == (old self).oldest() }
  claim before control.save(_, saved) { saved.bases[0] == (old self).oldest() }

  // The killed rewind may have left any page torn.
  claim PageFile.read never called

  (route, pages) = @rebuild_past(:commit(target)) catch OutOfReach(_) {
    fail control.damage_in(@folder)  // It names a commit that the logs don't have.
  }

  @finish_rewind(route, pages)
}

fn Store.finish_rewind(edit self, route: Route, take pages: Pages) {
  require @pages.unwritten.is_empty()

  // It writes just these pages, cuts off those that came later, and makes the target the latest.
  claim before PageFile.flush(file, page_count) {
    file.unwritten == pages and page_count == route.target().page_count
  }

  claim before control.save(_, saved) {
    saved.checkpoint == route.target() and saved.next_number == old @control.next_number
  }

  claim if succeeds {
    PageFile.flush returned _ and control.save returned _ and @latest == route.target()
  }

  // The rewind stays owed until its pages are durable, and the logs stay whole while it's owed.
  claim before control.save(_, _) { io.File.sync returned _ }
  claim before Store.tidy(_) { control.save returned _ }
  claim if succeeds { not @owes_rewind() }

  target = route.target()
  @pages.stage(pages)
  @pages.flush(target.page_count)
  @latest = target
  @save_control(Control {
    ..@control,
    bases: @control.bases[..=route.start],
    checkpoint: target,
    log_size: route.history.end_at(route.position),
    rewinding_to: none,
  })

  @tidy()
}
