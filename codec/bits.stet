// Writes and reads runs of bits. Each byte is filled from its lowest bit, and a number's lowest bit
// comes first.

// A run is moved with one 64-bit access, so a buffer needs this many bytes beyond its last bit.
pub const spare_bytes = 8

// A run may start at any bit of its first byte, and still has to fit in 64 bits.
pub const max_run = 56

pub type RunSize = Int where 0 <= it <= max_run

// Writes to a buffer in which every bit from `at` on is zero.
pub type BitWriter {
  pub readonly at: Size = 0,
  last_byte: u64 = 0,  // the byte that `at` is in, kept here since it's slow to load it back
}

pub fn BitWriter.resume(bytes: [u8], at: Size) -> BitWriter {
  require at / 8 < bytes.size

  BitWriter { at, last_byte: bytes[at / 8] }
}

// The value has to fit in `size` bits.
pub inline fn BitWriter.put(edit self, edit bytes: [u8], value: u64, size: RunSize) {
  require @at / 8 + spare_bytes <= bytes.size

  used = @at % 8
  word = @last_byte | (value <<% used)
  bytes.store_le64(@at / 8, word)
  @last_byte = word >> ((used + size) / 8 * 8)
  @at += size
}

pub inline fn BitWriter.put_zeros(edit self, count: Size) {
  if @at % 8 + count >= 8 { @last_byte = 0 }
  @at += count
}

pub inline fn bits_at(bytes: [u8], at: Size, size: RunSize) -> u64 {
  require at / 8 + spare_bytes <= bytes.size

  (bytes.load_le64(at / 8) >> (at % 8)) & ((u64(1) << size) - 1)
}
