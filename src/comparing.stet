// Compares two versions of the tree, without decoding the leaves that they share.
part of tree

// A key whose value differs. It's none where the key is absent.
pub data Difference { key: Text, from: Text?, to: Text? }

// Returns the differences in order of their keys. Both drafts have to be of the same page file.
pub fn differences(from: Draft, to: Draft) -> List<Difference> {
  (first, second) = (outline(from), outline(to))
  changed = chains_with(from, first.branches + first.leaves, from.pages_changed_in(to))
  shared = Set.of(first.leaves).intersection(Set.of(second.leaves)).difference(changed)
  record_differences(
    records_in(from, first.leaves.filter(leaf => not shared.has(leaf))),
    records_in(to, second.leaves.filter(leaf => not shared.has(leaf))),
  )
}

// Where each node's chain starts. The leaves are in order.
data Outline { branches: List<PageNumber> = [], leaves: List<PageNumber> = [] }

// The leaves are all at the same depth, so this reads only the first of them.
fn outline(pages: Draft) -> Outline {
  if pages.page_count == 0 { return Outline {} }

  var branches = List<PageNumber>(), level: List<PageNumber> = [root]
  while read_node(pages, level[0]) is :branch(_) {
    branches.extend(level)
    level = level.flat_map(number => {
      :branch(children) = read_node(pages, number) else fail pages.base.damage_at(number)
      children.map(child => child.page)
    })
  }

  Outline { branches, leaves: level }
}

// Returns those of the chains that have a wanted page. A long value can change while its first page
// doesn't, and a page doesn't say whose it is, so this searches. A chain's pages are usually close
// together, so it starts with the nearest chains, and stops once it has found every page.
fn chains_with(pages: Draft, chains: [PageNumber], wanted: Set<PageNumber>) -> Set<PageNumber> {
  in_order = wanted.keys().sorted()
  var unfound = copy wanted, found = Set<PageNumber>()
  for chain in chains.sorted_by(chain => distance(chain, in_order)) {
    if unfound.is_empty() { break }
    for number in pages.pages_of(chain) {
      if unfound.swap_remove(number) { found.add(chain) }
    }
  }

  found
}

// How far a page is from the nearest of these, which are in order.
fn distance(number: PageNumber, others: [PageNumber]) -> Int {
  next = others.partition_point(other => other < number)
  around = others[max(next - 1, 0)..].first_items(2)
  around.map(other => (Int(other) - Int(number)).abs()).min() else 0
}

fn records_in(pages: Draft, leaves: [PageNumber]) -> List<Record> {
  leaves.flat_map(number => {
    :leaf(records) = read_node(pages, number) else fail pages.base.damage_at(number)
    records
  })
}

// Both lists have to be in order.
fn record_differences(from: [Record], to: [Record]) -> List<Difference> {
  var found = List<Difference>(), rest = to
  for record in from {
    while rest is [added, ..] and added.key < record.key {
      found.push(Difference { key: added.key, from: none, to: added.value })
      rest = rest[1..]
    }

    var value: Str? = none
    if rest is [next, ..] and next.key == record.key { (value, rest) = (next.value, rest[1..]) }
    if value != record.value {
      found.push(Difference { key: record.key, from: record.value, to: value })
    }
  }

  for added in rest {
    found.push(Difference { key: added.key, from: none, to: added.value })
  }

  found
}
