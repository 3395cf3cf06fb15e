// Looking at earlier commits. Their pages are rebuilt just as for a rewind, but stay in memory.
part of store

// A commit, and the pages as a rewind to it would leave them.
pub type Past { pub readonly commit: Commit, pages: Draft }

pub fn Store.look_back(self, target: Target) -> Past {
  claim never uses files except [files.read]

  // It keeps to the rule in choosing.stet.
  claim if succeeds { @picks(target, result.commit) }
  claim if fails OutOfReach(_) { @has_nothing_for(target) }
  claim if fails Refusal(:muddled_time) { @cannot_divide_at(target) }

  // The pages that it lays over the file make the store exactly as it was at that commit.
  claim if succeeds {
    last Store.rebuild_past returned (taken, _)
      and result.commit == taken.target()
      and result.pages.page_count == result.commit.page_count
      and @is_rewound_by(taken, result.pages.written)
  }

  (route, pages) = @rebuild_past(target)
  Past { commit: route.target(), pages: Draft(@pages, route.target().page_count, pages) }
}

pub fn Past.get(self, key: Str) -> Text? { tree.get(@pages, key) }

pub fn Past.list(self, prefix: Str = "") -> List<Record> { tree.list(@pages, prefix) }

fn Store.today(self) -> Past { Past { commit: @latest, pages: @draft() } }

fn Past.differences_to(self, other: Past) -> List<Difference> {
  tree.differences(@pages, other.pages)
}

// Compares two commits, in either order. Without `to`, the second is the latest.
pub fn Store.differences(self, from: Int, to: Int? = none) -> List<Difference> {
  claim never uses files except [files.read]

  first = @look_back(:commit(from))
  first.differences_to(if to is some(number) { @look_back(:commit(number)) } else { @today() })
}

pub fn Store.changed_by(self, number: Int) -> List<Difference> {
  claim never uses files except [files.read]

  (earlier, made) = @look_around(number)
  earlier.differences_to(made)
}

// Returns the retained commit before this one, and this one. A rewind leaves gaps in the numbers.
fn Store.look_around(self, number: Int) -> (Past, Past) {
  if number == @oldest().number { fail Refusal.oldest_commit }

  made = @look_back(:commit(number))
  (@look_back(:before(number)), made)
}

// The commits after the oldest that changed a key. It goes back once, and replays them all.
pub fn Store.commits_changing(self, key: Str) -> List<Commit> {
  claim never uses files except [files.read]

  (route, rewound) = @rebuild_past(:commit(@oldest().number))
  var pages = Draft(@pages, route.target().page_count, rewound)
  var watch = tree.Watch(pages, key), found = List<Commit>()
  for entry in route.history.entries[route.position..] {
    @replay(entry, edit pages)
    if watch.advance(pages, entry.pages.keys()) { found.push(entry.commit) }
  }

  found
}

// Takes the pages from the commit before an entry to the entry's own.
fn Store.replay(self, entry: Entry, edit pages: Draft) {
  var changed = Pages()
  for number, change in entry.pages {
    before = if change.earlier is :new_page { blank_page() } else { pages.read(number) }
    changed[number] = logs.replayed(@folder, before, change.redo)
  }

  pages.advance(changed, entry.commit.page_count)
}
