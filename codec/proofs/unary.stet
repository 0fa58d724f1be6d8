// Why a Rice group's high parts are written and read correctly, a word at a time.

part of packing

// How many bits the high parts in `first..end` take.
spec fn span(highs: Lanes, first: Int, end: Int) -> Int {
  require 0 <= first <= end <= group_size

  highs[first..end].sum() + end - first
}

proof fn spans_add(highs: Lanes, first: Int, middle: Int, end: Int) {
  require 0 <= first <= middle <= end <= group_size
  claim span(highs, first, middle) + span(highs, middle, end) == span(highs, first, end)
  claim span(highs, first, middle) >= 0 and span(highs, middle, end) >= 0
  claim span(highs, first, end) <= group_size + highs.sum()
  claim if middle < end {
    span(highs, first, middle + 1) == span(highs, first, middle) + highs[middle] + 1
      and span(highs, first, middle + 1) <= span(highs, first, end)
  }
}

// Whether the word has that many zeros at `start`, and then a one.
spec fn has_run(word: u64, start: Int, zeros: Int) -> Bool {
  has_bit(word, start + zeros) and every at in start..start + zeros { not has_bit(word, at) }
}

// Whether the word starts with the high parts in `first..end`.
spec fn has_runs(word: u64, highs: Lanes, first: Int, end: Int) -> Bool {
  require 0 <= first <= end <= group_size

  every i in first..end { has_run(word, span(highs, first, i), highs[i]) }
}

// Whether it has those, and nothing else.
spec fn is_unary(word: u64, highs: Lanes, first: Int, end: Int) -> Bool {
  opaque

  0 <= first <= end <= group_size
    and has_runs(word, highs, first, end)
    and word <= low_mask(span(highs, first, end))
}

proof fn unaries_join(low: u64, high: u64, highs: Lanes, first: Int, middle: Int, end: Int) {
  require 0 <= first <= middle <= end <= group_size, highs.sum() <= max_high_sum
  require is_unary(low, highs, first, middle), is_unary(high, highs, middle, end)
  claim 0 <= span(highs, first, middle) < 64
  claim is_unary((high <<% span(highs, first, middle)) | low, highs, first, end)

  spans_add(highs, first, middle, end)
  size = span(highs, first, middle)
  word = low | (high <<% size)
  words_join(low, high, size, span(highs, middle, end))
  prove every i in first..middle { has_run(word, span(highs, first, i), highs[i]) } by {
    spans_add(highs, first, i, middle)
  }

  prove every i in middle..end { has_run(word, span(highs, first, i), highs[i]) } by {
    spans_add(highs, first, middle, i)
    spans_add(highs, middle, i, end)
    prove has_run(high, span(highs, middle, i), highs[i])
  }
}

proof fn one_run(word: u64, zeros: Int) {
  require 0 <= zeros <= max_high_sum
  claim ((word <<% 1) | 1) <<% zeros == (word <<% (zeros + 1)) | (u64(1) <<% zeros) by bits
  claim u64(1) <<% zeros <= low_mask(zeros + 1) by bits
  claim every at in 0..64 { has_bit(u64(1) <<% zeros, at) == (at == zeros) } by bits
}

// One more high part is put in front.
proof fn unary_grows(word: u64, highs: Lanes, first: Int, end: Int) {
  require 0 <= first < end <= group_size, highs.sum() <= max_high_sum
  require is_unary(word, highs, first + 1, end)
  claim highs[first] <= max_high_sum
  claim is_unary(((word <<% 1) | 1) <<% Int(highs[first]), highs, first, end)
  claim span(highs, first, end) == highs[first] + 1 + span(highs, first + 1, end) < 64

  spans_add(highs, first, first + 1, end)
  one_run(word, highs[first])
  unaries_join(u64(1) <<% Int(highs[first]), word, highs, first, first + 1, end)
}

proof fn high_is_in_quarter(quarters: [u64; 4], highs: Lanes, i: Int, lane: Int) {
  require 0 <= i < 4, 0 <= lane < 4, are_joined(quarters, 16, highs), highs.sum() <= max_high_sum
  claim (quarters[i] >> (16 * lane)) & max_high_sum == highs[4 * i + lane]
}

// The word, with its lowest ones cleared.
spec fn without_ones(word: u64, count: Int) -> u64 {
  decreases count

  if count <= 0 { return word }
  rest = without_ones(word, count - 1)
  rest & (rest -% 1)
}

// How many bits those ones take, with the zeros between them.
spec fn ones_end(word: u64, count: Int) -> Int {
  if count <= 0 { 0 } else { without_ones(word, count - 1).trailing_zeros() + 1 }
}

proof fn clears_lowest_one(word: u64, start: Int, rest: u64) {
  spec one = rest.trailing_zeros()

  require 0 <= start <= 64, rest == word & ~low_mask(start), rest != 0

  claim start <= one < 64 and has_bit(word, one) by bits
  claim every at in 0..64 { not (start <= at < one and has_bit(word, at)) } by bits
  claim rest & (rest -% 1) == word & ~low_mask(one + 1) by bits
}

proof fn one_fewer(word: u64) {
  require word != 0
  claim (word & (word -% 1)).count_ones() == word.count_ones() - 1 by bits
}

proof fn ones_are_cleared(word: u64, count: Int) {
  spec start = ones_end(word, count - 1)
  spec end = ones_end(word, count)

  require 0 <= count <= word.count_ones()
  decreases count

  claim 0 <= end <= 64 and without_ones(word, count) == word & ~low_mask(end)
  claim without_ones(word, count).count_ones() == word.count_ones() - count
  claim if count > 0 { 0 <= start < end and has_run(word, start, end - start - 1) }

  if count > 0 {
    ones_are_cleared(word, count - 1)
    one_fewer(without_ones(word, count - 1))
    clears_lowest_one(word, start, without_ones(word, count - 1))
  }
}

// Where some ones are, from the one numbered `first`, with 16 bits for each.
spec fn positions(word: u64, first: Int, count: Int) -> u64 {
  require count <= 4
  decreases count

  if count <= 0 { return 0 }
  one = without_ones(word, first + count - 1).trailing_zeros()
  positions(word, first, count - 1) | (u64(one) <<% (16 * (count - 1)))
}

// How many zeros come just before the one with this number.
spec fn gap(word: u64, one: Int) -> u16 {
  u16.wrap(max(ones_end(word, one + 1) - ones_end(word, one) - 1, 0))
}

spec fn has_gaps(quarter: u64, word: u64, first: Int) -> Bool {
  is_joined(
    quarter,
    16,
    gap(word, first),
    gap(word, first + 1),
    gap(word, first + 2),
    gap(word, first + 3),
  )
}

proof fn four_gaps(start: Int, a: Int, b: Int, c: Int, d: Int) {
  spec ones = u64(a) | (u64(b) <<% 16) | (u64(c) <<% 32) | (u64(d) <<% 48)
  spec gaps = ones -% (((ones +% 0x0001_0001_0001) <<% 16) | u64(start))

  require 0 <= start <= a < b < c < d < 64

  claim is_joined(gaps, 16, u16(a - start), u16(b - a - 1), u16(c - b - 1), u16(d - c - 1))

  prove ones == a + (b << 16) + (c << 32) + (d << 48)
  prove (ones +% 0x0001_0001_0001) <<% 16 == ((a + 1) << 16) + ((b + 1) << 32) + ((c + 1) << 48)
  prove gaps == (a - start) + ((b - a - 1) << 16) + ((c - b - 1) << 32) + ((d - c - 1) << 48)
}

proof fn positions_give_gaps(word: u64, first: Int) {
  spec ones = positions(word, first, 4)

  require 0 <= first, first + 4 <= word.count_ones()

  claim has_gaps(
    ones -% (((ones +% 0x0001_0001_0001) <<% 16) | u64(ones_end(word, first))),
    word,
    first,
  )

  ones_are_cleared(word, first + 1)
  ones_are_cleared(word, first + 2)
  ones_are_cleared(word, first + 3)
  ones_are_cleared(word, first + 4)
  unfold positions(word, first, 4) 5
  four_gaps(
    ones_end(word, first),
    ones_end(word, first + 1) - 1,
    ones_end(word, first + 2) - 1,
    ones_end(word, first + 3) - 1,
    ones_end(word, first + 4) - 1,
  )
}

proof fn gaps_are_runs(word: u64, quarters: [u64; 4], highs: Lanes) {
  require word.count_ones() >= group_size, are_joined(quarters, 16, highs)
  require every q in 0..4 { has_gaps(quarters[q], word, 4 * q) }
  claim has_runs(word, highs, 0, group_size)
    and ones_end(word, group_size) == span(highs, 0, group_size)

  prove every i in 0..group_size { highs[i] == gap(word, i) } by {
    q = i / 4
    unfold is_joined(
      quarters[q],
      16,
      highs[4 * q],
      highs[4 * q + 1],
      highs[4 * q + 2],
      highs[4 * q + 3],
    )
    unfold is_joined(
      quarters[q],
      16,
      gap(word, 4 * q),
      gap(word, 4 * q + 1),
      gap(word, 4 * q + 2),
      gap(word, 4 * q + 3),
    )
    cases i % 4
  }

  prove every i in 0..group_size + 1 { ones_end(word, i) == span(highs, 0, i) } by {
    ones_are_cleared(word, i)
  }

  prove every i in 0..group_size { has_run(word, span(highs, 0, i), highs[i]) } by {
    ones_are_cleared(word, i + 1)
  }
}

// The reader takes the header and the high parts as one run.
proof fn run_has_header(bytes: [u8], at: Int, run: u64) {
  require 0 <= at, run == number_at(bytes, at, highs_reach)
  claim run % 16 == number_at(bytes, at, header_bits)
  claim run >> header_bits <= low_mask(highs_reach - header_bits)
  claim word_matches(run >> header_bits, bytes, at + header_bits, 0, highs_reach - header_bits)

  low_bits.number_splits(bytes, at, header_bits, highs_reach - header_bits)
  low_bits.number_is_in_word(bytes, at + header_bits, 0, highs_reach - header_bits)
  low_bits.word_at_matches(bytes, at + header_bits)
}

proof fn header_is_low(unary: u64, header: Int) {
  require 0 <= header < 16
  claim ((unary <<% header_bits) | u64(header)) & 15 == header by bits
}

proof fn runs_are_short(word: u64, highs: Lanes) {
  require has_runs(word, highs, 0, group_size), word <= low_mask(highs_reach - header_bits)
  claim highs.sum() <= max_high_sum

  prove every i in 47..64 { not has_bit(word, i) } by bits
  prove has_run(word, span(highs, 0, 15), highs[15])
}

proof fn has_more_ones(word: u64, start: Int, one: Int) {
  require 0 <= start <= one < 63, has_bit(word, one)
  decreases one - start
  claim (word >> start).count_ones() > (word >> (one + 1)).count_ones()

  lowest_bit_counts(word >> start)
  prove (word >> start) >> 1 == word >> (start + 1) by bits
  if start < one { has_more_ones(word, start + 1, one) }
}

proof fn lowest_bit_counts(word: u64) {
  claim word.count_ones() == (word >> 1).count_ones() + (word & 1) by bits
}

// If so many high parts end in time, the word has at least that many ones.
proof fn ones_are_counted(bytes: [u8], at: Int, word: u64, count: Int) {
  spec size = highs_end(bytes, at, count) - at - header_bits

  require 0 <= count, word_matches(word, bytes, at + header_bits, 0, highs_reach - header_bits)
  decreases count

  claim if size <= highs_reach - header_bits {
    word.count_ones() >= count + (word >> size).count_ones()
  }

  if count > 0 and size <= highs_reach - header_bits {
    ones_are_counted(bytes, at, word, count - 1)
    has_more_ones(word, highs_end(bytes, at, count - 1) - at - header_bits, size - 1)
  }
}

proof fn runs_are_highs(bytes: [u8], at: Int, word: u64, highs: Lanes, count: Int) {
  require 0 <= count <= group_size,
    highs.sum() <= max_high_sum,
    has_runs(word, highs, 0, group_size)
  require word_matches(word, bytes, at + header_bits, 0, span(highs, 0, group_size))
  decreases count
  claim highs_end(bytes, at, count) == at + header_bits + span(highs, 0, count)

  if count > 0 { runs_are_highs(bytes, at, word, highs, count - 1) }
}

spec fn is_split(code: u16, low_width: LowWidth, high: u16, low: u16) -> Bool {
  code == (Int(high) << low_width) + low and low < 1 << low_width
}

proof fn parts_join(high: u16, low: u16, low_width: LowWidth) {
  require high <= max_high_sum, low_width < 12, low < 1 << low_width
  claim is_split((high <<% low_width) | low, low_width, high, low) by bits
}

// A header, high parts and low parts in a row are a group with those codes.
proof fn rice_group_reads(
  bytes: [u8],
  at: Int,
  unary: u64,
  low_width: LowWidth,
  highs: Lanes,
  lows: Lanes,
  codes: Lanes,
) {
  spec size = span(highs, 0, group_size)

  require number_at(bytes, at, header_bits) == low_width + 1
  require highs.sum() <= max_high_sum, has_runs(unary, highs, 0, group_size)
  require word_matches(unary, bytes, at + header_bits, 0, size)
  require has_fields(bytes, at + header_bits + size, low_width, lows)
  require every i in 0..group_size { is_split(codes[i], low_width, highs[i], lows[i]) }

  claim predicted_size(bytes, at) == header_bits + size + group_size * low_width
  claim has_codes(bytes, at, codes)

  runs_are_highs(bytes, at, unary, highs, group_size)
  prove every i in 0..group_size { codes[i] == predicted_code(bytes, at, i) } by {
    runs_are_highs(bytes, at, unary, highs, i)
    runs_are_highs(bytes, at, unary, highs, i + 1)
  }
}
