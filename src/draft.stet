// The pages as a transaction sees them: the committed ones, with its own changes on top.
//
// Page 0 is the head of the list of free pages. Every other page is free or is part of a chain,
// which holds a run of bytes of any size. A page starts with the number of the next one (0 at the
// end), and in a chain that's followed by a count of bytes, and those bytes.
import ./page { Page, PageNumber, blank_page, page_size }
import ./page_file { PageFile, Pages }

const free_list: PageNumber = 0
const no_page: PageNumber = 0
const size_offset = 4
const header_size = 6

// Where the first chain that's ever allocated starts.
pub const first_chain: PageNumber = 1

// How many bytes a chain holds in each page.
pub const page_capacity = page_size - header_size

pub type Draft {
  pub readonly base: read PageFile,
  base_count: PageNumber,
  pub readonly page_count: PageNumber,
  pub readonly written: Pages,
}

// To see an earlier commit, start with the pages that a rewind to it would write.
pub fn Draft.new(base: PageFile, page_count: PageNumber, take written: Pages = Map()) -> Draft {
  Draft { base, base_count: page_count, page_count, written }
}

// Returns the pages that are new, or that really differ from the committed ones.
pub fn Draft.into_changed_pages(take self) -> Pages {
  var changed = take @written
  for number in changed.keys() {
    if number < @base_count and changed[number] == @base.read(number) {
      _ = changed.swap_remove(number)
    }
  }

  changed
}

pub fn Draft.read(self, number: PageNumber) -> Page {
  if @written.get(number) is some(page) { page } else { @base.read(number) }
}

// Moves on to a later commit, given the pages that changed.
pub fn Draft.advance(edit self, changed: Pages, page_count: PageNumber) {
  for number, page in changed { @written[number] = page }
  @page_count = page_count
}

fn next_of(page: Page) -> PageNumber { page.load_le32(0) }

fn size_of(page: Page) -> Int { page.load_le16(size_offset) }

fn Draft.write(edit self, number: PageNumber, next: PageNumber, contents: [u8] = []) {
  var page = blank_page()
  page.store_le32(0, next)
  page.store_le16(size_offset, u16(contents.size))
  page[header_size..header_size + contents.size].copy_from(contents)
  @written[number] = page
}

// Returns an empty chain. The file grows only if no page is free.
pub fn Draft.allocate(edit self) -> PageNumber {
  if @page_count == 0 {
    @write(free_list, no_page)
    @page_count = first_chain
  }

  var number = next_of(@read(free_list))
  if number == no_page {
    number = @page_count
    @page_count += 1
  } else {
    @write(free_list, next_of(@read(number)))
  }

  @write(number, no_page)
  number
}

pub fn Draft.free_chain(edit self, first: PageNumber) {
  var number = first
  while number != no_page {
    next = next_of(@read(number))
    @write(number, next_of(@read(free_list)))
    @write(free_list, number)
    number = next
  }
}

// Passes on each page's number, and the bytes that it holds.
fn Draft.follow_chain(self, first: PageNumber, visit: fn(PageNumber, [u8])) {
  var number = first

  // A chain with more pages than the file has must run in a circle.
  for _ in 0..@page_count {
    page = @read(number)
    end = header_size + size_of(page)
    visit(number, page.slice(header_size, end) else fail @base.damage_at(number))
    number = next_of(page)
    if number == no_page { return }
  }

  fail @base.damage_at(first)
}

pub fn Draft.read_chain(self, first: PageNumber) -> List<u8> {
  var contents = List<u8>()
  @follow_chain(first, (_, held) => contents.extend(held))
  contents
}

pub fn Draft.pages_of(self, chain: PageNumber) -> List<PageNumber> {
  var numbers = List<PageNumber>()
  @follow_chain(chain, (number, _) => numbers.push(number))
  numbers
}

// Returns the pages that hold bytes here, and aren't the same in another draft of the same file.
pub fn Draft.pages_changed_in(self, other: Draft) -> Set<PageNumber> {
  var candidates = Set.of(@written.keys() + other.written.keys())
  for number in other.page_count..@page_count { candidates.add(number) }
  candidates.filter(number => {
    if number >= @page_count { return false }

    page = @read(number)
    size_of(page) > 0 and (number >= other.page_count or other.read(number) != page)
  })
}

// Replaces what a chain holds. It keeps its pages as far as they go, so that few of them change.
pub fn Draft.write_chain(edit self, first: PageNumber, contents: [u8]) {
  var number = first, rest = contents
  while rest.size > page_capacity {
    var next = next_of(@read(number))
    if next == no_page { next = @allocate() }
    @write(number, next, rest[..page_capacity])
    (number, rest) = (next, rest[page_capacity..])
  }

  @free_chain(next_of(@read(number)))
  @write(number, no_page, rest)
}
