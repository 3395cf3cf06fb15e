// Pages, and the patches that turn one version of a page into the next.

// On disk, a checksum of 4 bytes follows these, to fill a block of 4,096.
pub const page_size = 4092

pub type Page = List<u8> where it.size == page_size
pub type PageNumber = u32

pub fn blank_page() -> Page { List.filled(page_size, u8(0)) }

// All the pages as they were at one commit. Only proofs have these.
pub type Version = List<Page>

// A page is blank until it's first written.
pub spec fn page_in(version: Version, number: PageNumber) -> Page {
  version.get(number) else blank_page()
}

// Bytes to write over a part of a page.
pub data Patch { at: Size, bytes: List<u8> } where at + bytes.size <= page_size

// Pages are compared this many bytes at a time, so that a few equal bytes don't split a patch.
const stride = 32

// What a byte of a page becomes when the patches are applied in order.
spec fn patched_byte(patches: [Patch], at: Int, original: u8) -> u8 {
  last = patches.last() else return original
  last.bytes.get(at - last.at) else patched_byte(patches[..patches.size - 1], at, original)
}

pub spec fn patches_give(before: Page, patches: [Patch], after: Page) -> Bool {
  every i in 0..page_size { patched_byte(patches, i, before[i]) == after[i] }
}

pub fn patches_between(before: Page, after: Page) -> List<Patch> {
  claim patches_give(before, result, after)

  var patches = List<Patch>(), at = 0
  while at < page_size {
    invariant every i in 0..page_size {
      patched_byte(patches, i, before[i]) == if i < at { after[i] } else { before[i] }
    }

    var end = stride_end(at)
    if differs(before, after, at) {
      while end < page_size and differs(before, after, end) { end = stride_end(end) }
      patches.push(Patch { at, bytes: after[at..end] })
    }

    at = end
  }

  patches
}

fn stride_end(at: Size) -> Size { min(at + stride, page_size) }

fn differs(before: Page, after: Page, at: Size) -> Bool {
  before[at..stride_end(at)] != after[at..stride_end(at)]
}

pub fn patched(before: Page, patches: [Patch]) -> Page {
  claim patches_give(before, patches, result)

  var page: List<u8> = copy before
  for patch in patches {
    page[patch.at..patch.at + patch.bytes.size].copy_from(patch.bytes)
  }

  page
}

// Replaying what was logged for a page gives exactly the page that was committed.
pub proof fn replay_is_exact(before: Page, after: Page) {
  claim patched(before, patches_between(before, after)) == after
}
