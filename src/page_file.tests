import system { FakeDisk }

with Fs, Disk, FileInfo, FileControl = FakeDisk.new()

fn filled(byte: u8) -> Page { List.filled(page_size, byte) }

fn three_pages() -> PageFile {
  var pages = PageFile(io.open_to_write("pages"))
  for number in 0..3 {
    pages.stage(Map.of_pairs([(u32(number), filled(u8(number)))]))
  }

  pages
}

test "staged pages can be read, and reach the file at a flush" {
  var pages = three_pages()
  expect pages.read(2) == filled(2) and io.read("pages").is_empty()

  pages.flush(0)
  expect PageFile(io.open("pages")).read(2) == filled(2)

  pages.flush(2)
  expect pages.read(1) == filled(1)
  expect pages.read(2) fails Damaged { offset: 8192, .. }
}

test "a page that's altered, zeroed or in the wrong place is damaged" {
  var pages = three_pages()
  pages.flush(0)

  file = io.open_to_write("pages")
  file.write_at(2 * block_size, try file.read_exact(block_size, block_size))
  file.write_at(block_size + 9, "x")
  file.write_at(0, List.filled(block_size, u8(0)))
  expect pages.read(each(0, 1, 2)) fails Damaged { .. }
}
