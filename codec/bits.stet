// Writes and reads runs of bits. Each byte is filled from its lowest bit, and a number's lowest bit
// comes first.

part proofs/bits

import cursor/low_bits { bit_at, number_at, word_matches }

// A run is moved with one 64-bit access, so a buffer needs this many bytes beyond its last bit.
pub const spare_bytes = 8

// A run may start at any bit of its first byte, and still has to fit in 64 bits.
pub const max_run = 56

pub type RunSize = Int where 0 <= it <= max_run

// Whether two buffers have the same bits before `end`. Past a buffer's last byte, its bits are
// zeros.
pub spec fn agree_before(a: [u8], b: [u8], end: Int) -> Bool {
  every at in 0..end { bit_at(a, at) == bit_at(b, at) }
}

pub spec fn is_zero_from(bytes: [u8], start: Int) -> Bool {
  every at in start..8 * bytes.size { bit_at(bytes, at) == 0 }
}

// Writes to a buffer in which every bit from `at` on is zero.
pub type BitWriter {
  pub readonly at: Size = 0,
  last_byte: u64 = 0,  // the byte that `at` is in, kept here since it's slow to load it back
}

// Whether the writer is at the end of what's been written to this buffer.
pub spec fn BitWriter.is_at_end(self, bytes: [u8]) -> Bool {
  is_zero_from(bytes, @at) and @last_byte == byte_or_zero(bytes, @at / 8)
}

pub fn BitWriter.resume(bytes: [u8], at: Size) -> BitWriter {
  require at / 8 < bytes.size
  claim result.at == at
  claim if is_zero_from(bytes, at) { result.is_at_end(bytes) }

  BitWriter { at, last_byte: bytes[at / 8] }
}

// The value has to fit in `size` bits.
pub inline fn BitWriter.put(edit self, edit bytes: [u8], value: u64, size: RunSize) {
  require @at / 8 + spare_bytes <= bytes.size
  claim @at == old @at + size

  // The value's bits follow those that were there, which are unchanged.
  claim if (old self).is_at_end(old bytes) and value >> size == 0 {
    word_matches(value, bytes, old @at, 0, size)
      and agree_before(bytes, old bytes, old @at)
      and @is_at_end(bytes)
  }

  used = @at % 8
  word = @last_byte | (value <<% used)
  bytes.store_le64(@at / 8, word)
  proof if @is_at_end(old bytes) and value >> size == 0 {
    store_appends(old bytes, bytes, @at, value, size)
  }

  @last_byte = word >> ((used + size) / 8 * 8)
  @at += size
}

pub inline fn BitWriter.put_zeros(edit self, count: Size) {
  claim @at == old @at + count

  if @at % 8 + count >= 8 { @last_byte = 0 }
  @at += count
}

pub inline fn bits_at(bytes: [u8], at: Size, size: RunSize) -> u64 {
  require at / 8 + spare_bytes <= bytes.size
  claim result == number_at(bytes, at, size)

  proof low_bits.shifted_load_matches(bytes, at)
  proof low_bits.field_is_number(bytes.load_le64(at / 8) >> (at % 8), bytes, at, 0, size)
  (bytes.load_le64(at / 8) >> (at % 8)) & ((u64(1) << size) - 1)
}
