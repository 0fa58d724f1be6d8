part of bits

// Storing the last byte with a value above its used bits adds the value, and nothing else.
proof fn store_appends(before: [u8], after: [u8], at: Int, value: u64, size: RunSize) {
  spec word = u64(byte_or_zero(before, at / 8)) | (value <<% (at % 8))

  require 0 <= at, value >> size == 0, is_zero_from(before, at)
  require after.size == before.size, has_le64(after, at / 8, word)
  require every i in 0..after.size { at / 8 <= i < at / 8 + 8 or after[i] == before[i] }

  claim word_matches(value, after, at, 0, size)
  claim agree_before(after, before, at) and is_zero_from(after, at + size)
  claim word >> ((at % 8 + size) / 8 * 8) == byte_or_zero(after, (at + size) / 8)

  byte = before[at / 8]
  low_bits.stored_word_matches(word, after, at / 8)
  byte_has_bits(before, at / 8)
  merged_bits(byte, at % 8, value, size)
}

proof fn merged_bits(byte: u8, used: Int, value: u64, size: RunSize) {
  spec word = u64(byte) | (value <<% used)

  require 0 <= used < 8, value >> size == 0, every i in 0..8 { i < used or not has_bit(byte, i) }

  claim every i in 0..64 {
    has_bit(word, i)
      == if i < used { has_bit(byte, i) } else { i < used + size and has_bit(value, i - used) }
  } by bits

  claim word >> ((used + size) / 8 * 8) < 256 by bits
}

proof fn byte_has_bits(bytes: [u8], index: Int) {
  require 0 <= index
  claim every i in 0..8 {
    Int(has_bit(byte_or_zero(bytes, index), i)) == bit_at(bytes, 8 * index + i)
  }
}

// The zeros are already in the buffer, so the writer only has to pass over them.
pub proof fn BitWriter.passes_zeros(self, after: BitWriter, bytes: [u8]) {
  require @is_at_end(bytes), @at <= after.at
  require after.last_byte == if after.at / 8 > @at / 8 { 0 } else { @last_byte }
  claim after.is_at_end(bytes)

  byte_has_bits(bytes, after.at / 8)
}
