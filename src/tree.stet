// The records, in a B+ tree. Each node is a chain, which is one page unless it has a long key or
// value. Nothing here knows about the log or rewinding, which only see pages.
part comparing, watching

import bytes
import ./draft { Draft }
import ./node { Child, Node, Record }
import ./page { PageNumber }

// A transaction: each key's new value, or none to delete it.
pub type Changes = Map<Text, Text?>

data Change { key: Str, value: Str? }

// The root never moves. A file with no pages is an empty tree.
const root = draft.first_chain

fn read_node(pages: Draft, number: PageNumber) -> Node {
  bytes.try_decode<Node>(pages.read_chain(number)) else fail pages.base.damage_at(number)
}

fn read_root(pages: Draft) -> Node {
  if pages.page_count == 0 { :leaf([]) } else { read_node(pages, root) }
}

// The position of the child that a key belongs in. The first child also takes any earlier key.
fn child_for(children: [Child], key: Str) -> Int {
  max(children.partition_point(child => child.first_key <= key) - 1, 0)
}

pub fn get(pages: Draft, key: Str) -> Text? {
  var current = read_root(pages)
  loop {
    match current {
      :leaf(records) => return (try records.first_where(record => record.key == key)).value
      :branch(children) => current = read_node(pages, children[child_for(children, key)].page)
    }
  }
}

// Returns the records whose keys start with the prefix, in order.
pub fn list(pages: Draft, prefix: Str) -> List<Record> {
  var found = List<Record>()
  collect(pages, read_root(pages), prefix, edit found)
  found
}

fn collect(pages: Draft, top: Node, prefix: Str, edit found: List<Record>) {
  match top {
    :leaf(records) => found.append(records.filter(record => record.key.starts_with(prefix)))
    :branch(children) => for child in children[child_for(children, prefix)..] {
      if child.first_key > prefix and not child.first_key.starts_with(prefix) { break }
      collect(pages, read_node(pages, child.page), prefix, edit found)
    }
  }
}

pub fn apply(edit pages: Draft, changes: Changes) {
  var in_order = List<Change>()
  for key, value in changes { in_order.push(Change { key, value }) }
  in_order.sort_by(change => change.key)

  var top = read_root(pages)
  if pages.page_count == 0 { _ = pages.allocate() }  // This reserves the root's page.
  top = updated(edit pages, top, in_order)

  while top.split().size > 1 {
    top = :branch(write_split(edit pages, top, pages.allocate()))
  }

  while top is :branch([only]) {
    number = only.page
    top = read_node(pages, number)
    pages.free_chain(number)
  }

  if top is :branch([]) { top = :leaf([]) }
  pages.write_chain(root, bytes.encode(top))
}

// Makes the changes below a node, and returns what that node becomes, which may be of any size.
// The caller has to write it.
fn updated(edit pages: Draft, top: Node, changes: [Change]) -> Node {
  match top {
    :leaf(records) => :leaf(updated_records(records, changes))
    :branch(children) => :branch(updated_children(edit pages, children, changes))
  }
}

fn updated_records(records: [Record], changes: [Change]) -> List<Record> {
  var merged = List<Record>(), rest = records
  for change in changes {
    earlier = rest.partition_point(record => record.key < change.key)
    merged.extend(rest[..earlier])
    rest = rest[earlier..]
    if rest is [next, ..] and next.key == change.key { rest = rest[1..] }
    if change.value is some(value) { merged.push(Record { key: change.key, value }) }
  }

  merged.extend(rest)
  merged
}

fn updated_children(edit pages: Draft, children: [Child], changes: [Change]) -> List<Child> {
  var kept = List<Child>(), rest = changes
  for index, child in children {
    var count = rest.size
    if children.get(index + 1) is some(next) {
      count = rest.partition_point(change => change.key < next.first_key)
    }

    if count == 0 {
      kept.push(child)
      continue
    }

    var contents = updated(edit pages, read_node(pages, child.page), rest[..count])
    var number = child.page
    rest = rest[count..]
    if contents.is_sparse() and kept.pop() is some(left) {
      pages.free_chain(number)
      number = left.page
      contents =
        node.joined(read_node(pages, number), contents) else fail pages.base.damage_at(number)
    }

    kept.append(write_split(edit pages, contents, number))
  }

  kept
}

// Writes a node as however many nodes it needs, with the first in the given chain. An empty node
// needs none, so its chain is freed.
fn write_split(edit pages: Draft, contents: Node, first: PageNumber) -> List<Child> {
  var children = List<Child>()
  for piece in contents.split() {
    number = if children.is_empty() { first } else { pages.allocate() }
    pages.write_chain(number, bytes.encode(piece))
    first_key = piece.first_key() else panic("a split leaves no empty node")
    children.push(Child { first_key, page: number })
  }

  if children.is_empty() { pages.free_chain(first) }
  children
}
