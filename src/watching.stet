// Follows one key through a run of commits, and reads a node again only if that node has changed.
part of tree

// Where a node leads the search for the key.
type Step = child(PageNumber) | leaf(value: Text?)

// It remembers the nodes that the search has left too, since a later commit may lead it back there.
pub type Watch {
  key: Text,
  steps: Map<PageNumber, Step> = Map(),  // By the first page of each node's chain.
  chains: Map<PageNumber, List<PageNumber>> = Map(),  // For each page, the chains it was read in.
  leaf: PageNumber? = none,  // Where `value` came from, until that changes.
  value: Text? = none,
}

pub fn Watch.new(pages: Draft, key: Str) -> Watch {
  var watch = Watch { key }
  _ = watch.advance(pages, [])
  watch
}

// Moves on to the next commit, given the pages that it changed. Returns whether the value changed.
pub fn Watch.advance(edit self, pages: Draft, changed: [PageNumber]) -> Bool {
  for number in changed {
    for chain in @chains.swap_remove(number) else [] {
      _ = @steps.swap_remove(chain)
      if @leaf == chain { @leaf = none }
    }
  }

  if pages.page_count == 0 { return false }

  var number = root
  while @leaf != number {
    if not @steps.has(number) { @read_step(pages, number) }
    match @steps[number] {
      :child(next) => number = next
      :leaf(value) => {
        is_changed = value != @value
        (@leaf, @value) = (number, value)
        return is_changed
      }
    }
  }

  false
}

fn Watch.read_step(edit self, pages: Draft, chain: PageNumber) {
  @steps[chain] = match read_node(pages, chain) {
    :branch(children) => :child(children[child_for(children, @key)].page)
    :leaf(records) => :leaf(records.first_where(record => record.key == @key)?.value)
  }

  for number in pages.pages_of(chain) { @chains.get_or_insert(number, []).push_unique(chain) }
}
