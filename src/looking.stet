// Looking at earlier commits. Their pages are rebuilt just as for a rewind, but stay in memory.
part of store

// A commit, and the pages as a rewind to it would leave them.
pub type Past { pub readonly commit: Commit, pages: Draft }

pub fn Store.look_back(self, target: Target) -> Past {
  (route, pages) = @prepare_rewind(target)
  Past { commit: route.target(), pages: Draft(@pages, route.target().page_count, pages) }
}

pub fn Past.get(self, key: Str) -> Text? { tree.get(@pages, key) }

pub fn Past.list(self, prefix: Str = "") -> List<Record> { tree.list(@pages, prefix) }
