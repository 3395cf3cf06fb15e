// How the engine notices that a file doesn't hold what was written to it.
import crc

pub data Damaged { file: Text, offset: Int }

pub const checksum_size = 4

pub fn checksum(contents: [u8]) -> u32 { crc.crc32c(0, contents) }

// Adds a checksum that also covers `place`, so that bytes which land elsewhere don't pass.
pub fn sealed(contents: [u8], place: u32 = 0) -> List<u8> {
  var block = copy contents
  block.put_le32(crc.crc32c(place, contents))
  block
}

pub fn unsealed(block: [u8], place: u32 = 0) -> [u8]? {
  contents = try block.slice(0, block.size - checksum_size)
  if block.le32(contents.size) == crc.crc32c(place, contents) { contents } else { none }
}

pub proof fn sealed_reads_back(contents: [u8], place: u32) {
  claim unsealed(sealed(contents, place), place) == contents
}

expect unsealed(sealed("abc", 7), 7) == "abc".bytes
expect unsealed(sealed("abc", 7), 8) is none
expect unsealed("abc") is none
