// Makes cells for the built programs to copy.

// A number that looks random, so that a cell in the wrong place is unlikely to go unnoticed.
pub fn noise(at: Int) -> u32 { u32((u64(at) *% 0x9e37_79b9_7f4a_7c15) >> 32) }

pub fn three_bytes(number: u32) -> [u8; 3] {
  [u8.wrap(number), u8.wrap(number >> 8), u8.wrap(number >> 16)]
}
