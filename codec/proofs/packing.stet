part of packing

// Whether the word starts with these four numbers, side by side.
spec fn is_joined(word: u64, width: JoinWidth, a: u16, b: u16, c: u16, d: u16) -> Bool {
  opaque
  a == word & low_mask(width)
    and b == (word >> width) & low_mask(width)
    and c == (word >> (2 * width)) & low_mask(width)
    and d == (word >> (3 * width)) & low_mask(width)
}

spec fn are_joined(quarters: [u64; 4], width: JoinWidth, lanes: Lanes) -> Bool {
  every i in 0..4 {
    is_joined(
      quarters[i],
      width,
      lanes[4 * i],
      lanes[4 * i + 1],
      lanes[4 * i + 2],
      lanes[4 * i + 3],
    )
  }
}

proof fn four_join(a: u16, b: u16, c: u16, d: u16, width: JoinWidth) {
  spec word = u64(u32(a) | (u32(b) <<% width)) | (u64(u32(c) | (u32(d) <<% width)) <<% (2 * width))

  require a < 1 << width, b < 1 << width, c < 1 << width, d < 1 << width

  claim is_joined(word, width, a, b, c, d) by bits
  claim word <= low_mask(4 * width) by bits
}

proof fn four_split(word: u64, width: JoinWidth) {
  spec low = u32.wrap(word)
  spec high = u32.wrap(word >> (2 * width))
  spec mask = u16((1 << width) - 1)

  claim is_joined(
    word,
    width,
    u16.wrap(low) & mask,
    u16.wrap(low >> width) & mask,
    u16.wrap(high) & mask,
    u16.wrap(high >> width) & mask,
  ) by bits
}

// One word is put above another.
proof fn words_join(low: u64, high: u64, low_size: Int, high_size: Int) {
  spec word = low | (high <<% low_size)

  require 0 <= low_size < 64, 0 <= high_size < 64, low_size + high_size < 64
  require low <= low_mask(low_size), high <= low_mask(high_size)

  claim word <= low_mask(low_size + high_size) by bits
  claim word >> (low_size + high_size) == 0 by bits
  claim every i in 0..64 {
    has_bit(word, i) == if i < low_size { has_bit(low, i) } else { has_bit(high, i - low_size) }
  } by bits
}

// Whether the first so many words, of four numbers each, follow one another in the bytes.
spec fn has_quarters(
  bytes: [u8],
  at: Int,
  width: LowWidth,
  quarters: [u64; 4],
  count: Int,
) -> Bool {
  (count < 1 or word_matches(quarters[0], bytes, at, 0, 4 * width))
    and (count < 2 or word_matches(quarters[1], bytes, at + 4 * width, 0, 4 * width))
    and (count < 3 or word_matches(quarters[2], bytes, at + 8 * width, 0, 4 * width))
    and (count < 4 or word_matches(quarters[3], bytes, at + 12 * width, 0, 4 * width))
}

proof fn quarter_has_fields(bytes: [u8], at: Int, width: LowWidth, word: u64) {
  require word_matches(word, bytes, at, 0, 4 * width)
  claim number_at(bytes, at, width) == word & low_mask(width)
  claim number_at(bytes, at + width, width) == (word >> width) & low_mask(width)
  claim number_at(bytes, at + 2 * width, width) == (word >> (2 * width)) & low_mask(width)
  claim number_at(bytes, at + 3 * width, width) == (word >> (3 * width)) & low_mask(width)

  low_bits.field_is_number(word, bytes, at, 0, width)
  low_bits.field_is_number(word, bytes, at, width, width)
  low_bits.field_is_number(word, bytes, at, 2 * width, width)
  low_bits.field_is_number(word, bytes, at, 3 * width, width)
}

proof fn quarters_have_fields(
  bytes: [u8],
  at: Int,
  width: LowWidth,
  quarters: [u64; 4],
  lanes: Lanes,
) {
  require has_quarters(bytes, at, width, quarters, 4), are_joined(quarters, width, lanes)
  claim has_fields(bytes, at, width, lanes)

  prove every q in 0..4 {
    every i in 4 * q..4 * q + 4 { lanes[i] == field(bytes, at, width, i) }
  } by {
    quarter_has_fields(bytes, at + 4 * q * width, width, quarters[q])
  }
}

pub proof fn fields_are_kept(a: [u8], b: [u8], at: Int, width: Int) {
  require 0 <= at, 0 <= width, agree_before(a, b, at + group_size * width)
  claim every i in 0..group_size { field(a, at, width, i) == field(b, at, width, i) }
}

proof fn highs_are_kept(a: [u8], b: [u8], at: Int, count: Int) {
  spec end = highs_end(a, at, count)

  require 0 <= at, 0 <= count, end <= at + highs_reach, agree_before(a, b, end)
  decreases count

  claim every i in 0..count + 1 { highs_end(a, at, i) == highs_end(b, at, i) }

  if count > 0 { highs_are_kept(a, b, at, count - 1) }
}

// A predicted group reads the same, whatever comes after it.
pub proof fn predicted_is_kept(a: [u8], b: [u8], at: Int, size: Int) {
  require 0 <= at, predicted_size(a, at) == size, agree_before(a, b, at + size)
  claim predicted_size(b, at) == size
  claim every i in 0..group_size { predicted_code(a, at, i) == predicted_code(b, at, i) }

  header = number_at(a, at, header_bits)
  if header > 0 {
    highs_are_kept(a, b, at, group_size)
    fields_are_kept(a, b, highs_end(a, at, group_size), header - 1)
  }
}
