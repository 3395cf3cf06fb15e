// The file of pages, and the committed pages that haven't been written to it yet.
import io
import ./damage { Damaged }
import ./page { Page, PageNumber, Version, page_in, page_size }

pub const block_size = page_size + damage.checksum_size

pub type Pages = Map<PageNumber, Page>

pub type PageFile { file: io.File, pub readonly unwritten: Pages }

pub fn PageFile.new(take file: io.File) -> PageFile { PageFile { file, unwritten: Map() } }

fn offset_of(number: PageNumber) -> Int { Int(number) * block_size }

pub fn PageFile.damage_at(self, number: PageNumber) -> Damaged {
  Damaged { file: @file.name, offset: offset_of(number) }
}

pub fn PageFile.read(self, number: PageNumber) -> Page {
  if @unwritten.get(number) is some(page) { return page }

  block = @file.read_exact(offset_of(number), block_size) else fail @damage_at(number)
  contents = damage.unsealed(block, number) else fail @damage_at(number)
  copy contents
}

// Whether every page that's been read was as it is in this version.
pub spec fn holds(version: Version) -> Bool {
  every PageFile.read(_, number) returned page { page == page_in(version, number) }
}

// Whether writing these pages over one version, and cutting it to size, gives the other.
pub spec fn overwriting_gives(before: Version, pages: Pages, after: Version) -> Bool {
  every number: PageNumber {
    if number < after.size {
      after[number] == (pages.get(number) else page_in(before, number))
    } else {
      not pages.has(number)
    }
  }
}

// Reads see these pages from now on. The caller must have made them recoverable.
pub fn PageFile.stage(edit self, take pages: Pages) {
  claim every number: PageNumber {
    @unwritten.get(number) == (pages.get(number) else (old @unwritten).get(number))
  }

  if @unwritten.is_empty() {
    @unwritten = pages
  } else {
    for number, page in pages { @unwritten[number] = page }
  }
}

// Cuts the file to its first `trusted_pages` pages, and then writes the staged pages durably. If a
// file grew during a sync that failed, writing over the new blocks doesn't save them, but cutting
// them off and adding them again does.
pub fn PageFile.flush(edit self, trusted_pages: PageNumber) {
  // It writes only the staged pages, each in its own block, and cuts off no trusted one.
  claim never uses files except [files.read, io.File.resize, io.File.write_at, io.File.sync]
  claim before io.File.resize(_, size) { size == Int(trusted_pages) * 4096 }
  claim before io.File.write_at(_, at, block) {
    any number, page in old @unwritten { is_block_of(number, page, at, block) }
  }

  // It writes them all, and then syncs.
  claim before io.File.sync(_) {
    every number, page in old @unwritten {
      any io.File.write_at(_, at, block) returned _ { is_block_of(number, page, at, block) }
    }
  }

  claim if succeeds { io.File.sync returned _ and @unwritten.is_empty() }

  if @file.size() > offset_of(trusted_pages) { @file.resize(offset_of(trusted_pages)) }
  numbers = @unwritten.keys().sorted()
  for done, number in numbers {
    invariant every written, page in @unwritten {
      if numbers[..done].has(written) {
        any io.File.write_at(_, at, block) returned _ { is_block_of(written, page, at, block) }
      }
    }

    @file.write_at(offset_of(number), damage.sealed(@unwritten[number], number))
  }

  @file.sync()
  @unwritten.clear()
}

spec fn is_block_of(number: PageNumber, page: Page, at: Int, block: [u8]) -> Bool {
  at == Int(number) * 4096 and block.size == 4096 and page.is_prefix_of(block)
}
