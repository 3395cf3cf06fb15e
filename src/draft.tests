import io
import system { FakeDisk }
import ./damage { Damaged }

with Fs, Disk, FileInfo, FileControl = FakeDisk.new()

fn counting(size: Size) -> List<u8> { List.filled_by(size, i => u8(i % 251)) }

fn each_size() -> Size {
  each(0, 1, page_capacity, page_capacity + 1, 3 * page_capacity)
}

test "a chain grows and shrinks without disturbing its neighbor" {
  file = PageFile(io.open_to_write("pages"))
  var draft = Draft(file, 0)
  chain = draft.allocate()
  expect chain == first_chain
  draft.write_chain(chain, counting(each_size()))

  neighbor = draft.allocate()
  draft.write_chain(neighbor, counting(5000))
  contents = counting(each_size())
  draft.write_chain(chain, contents)
  expect draft.read_chain(chain) == contents and draft.read_chain(neighbor) == counting(5000)
}

test "freed pages are used again before the file grows" {
  file = PageFile(io.open_to_write("pages"))
  var draft = Draft(file, 0)
  for _ in 0..3 {
    chain = draft.allocate()
    draft.write_chain(chain, counting(3 * page_capacity))
    draft.write_chain(chain, counting(2 * page_capacity))
    draft.free_chain(chain)
    expect draft.page_count == 4
  }
}

test "a page that's written with what it had hasn't changed" {
  var file = PageFile(io.open_to_write("pages"))
  var contents = counting(3 * page_capacity), first = Draft(file, 0)
  first.write_chain(first.allocate(), contents)
  file.stage(first.into_changed_pages())

  var second = Draft(file, 4)
  contents[page_capacity] += 1
  second.write_chain(first_chain, contents)
  expect second.into_changed_pages().keys() == [2]
}

test "a chain that runs in a circle is damaged" {
  file = PageFile(io.open_to_write("pages"))
  var draft = Draft(file, 0)
  chain = draft.allocate()
  draft.write(chain, chain)
  expect draft.read_chain(chain) fails Damaged { .. }
}
