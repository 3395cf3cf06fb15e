// The nodes of the B+ tree, and when they split and join.
import bytes { Bytes }
import ./draft { page_capacity }
import ./page { PageNumber }

pub data Record { key: Text, value: Text }
pub data Child { first_key: Text, page: PageNumber }

// Both lists are in order of their keys.
pub type Node = leaf(List<Record>) | branch(List<Child>)

pub Node is Bytes { is_saved = true }

// These allow for what the encoding adds. If they fell short, a node would only take another page.
const node_overhead = 16
const item_overhead = 8

const room = page_capacity - node_overhead

fn Record.size(self) -> Int { @key.size + @value.size + item_overhead }

fn Child.size(self) -> Int { @first_key.size + item_overhead }

// Returns none if the node is empty.
pub fn Node.first_key(self) -> Str? {
  match self {
    :leaf(records) => (try records.first()).key
    :branch(children) => (try children.first()).first_key
  }
}

pub fn Node.is_sparse(self) -> Bool {
  size = match self {
    :leaf(records) => records.sum(Record.size)
    :branch(children) => children.sum(Child.size)
  }

  size < room / 4
}

// Returns none for a leaf and a branch, which are never siblings in a sound tree.
pub fn joined(take left: Node, take right: Node) -> Node? {
  match (left, right) {
    (:leaf(first), :leaf(second)) => :leaf(first + second)
    (:branch(first), :branch(second)) => :branch(first + second)
    else => none
  }
}

// Splits a node into ones that fit in a page, as far as it can. A branch keeps two children,
// however long their keys are, so that each level of the tree is narrower than the one below.
pub fn Node.split(self) -> List<Node> {
  match self {
    :leaf(records) => runs(records, 1, Record.size).map(run => Node.leaf(run))
    :branch(children) => runs(children, 2, Child.size).map(run => Node.branch(run))
  }
}

fn runs<T>(items: [T], fewest: Size, size_of: fn(T) -> Int) -> List<[T]> {
  if items.is_empty() { return [] }

  total = items.sum(size_of)
  if total <= room or items.size < 2 * fewest { return [items] }

  var middle = fewest, left_size = items[..fewest].sum(size_of)
  while middle < items.size - fewest and 2 * left_size + size_of(items[middle]) < total {
    left_size += size_of(items[middle])
    middle += 1
  }

  runs(items[..middle], fewest, size_of) + runs(items[middle..], fewest, size_of)
}
