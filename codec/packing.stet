// How a group's 16 codes are laid out on the cable, after its zone's bit. The header has four bits:
//
//   0        Every code is 0, and nothing follows.
//   1 to 13  A Rice code, in which each code is split below its (header - 1) low bits. First come the
//            16 high parts, each as that many zeros and a one, and then the 16 low parts.
//   15       The fixed-width mode. The 16 codes follow, at the width that the controller chose.
//   14       The same, for a group that's marked as darkness. There's no room for another bit.
//
// The split leaves the high parts so small that they and the header are one run of bits.

part proofs/packing, proofs/unary

import cursor/low_bits { bit_at, low_mask, number_at, word_matches }
import ./bits { BitWriter, agree_before, bits_at, max_run, spare_bytes }
import ./format { FixedWidth, fixed_bits, group_size, header_bits }
import ./rounding { Lanes, all_up_to }

const all_zero_header = 0
const fixed_header = 15
const dark_fixed_header = 14

// The most that a group's high parts add up to.
const max_high_sum = 31

// A group is read or written only within this many bytes of its first.
pub const group_reach = 40

type LowWidth = Int where 0 <= it <= 12

pub spec fn is_fixed(bytes: [u8], at: Int) -> Bool { number_at(bytes, at, header_bits) >= 14 }

pub spec fn is_dark_fixed(bytes: [u8], at: Int) -> Bool { number_at(bytes, at, header_bits) == 14 }

// One of a row of numbers that each have `width` bits.
pub spec fn field(bytes: [u8], at: Int, width: Int, i: Int) -> Int {
  number_at(bytes, at + i * width, width)
}

pub spec fn has_fields(bytes: [u8], at: Int, width: Int, numbers: Lanes) -> Bool {
  every i in 0..group_size { numbers[i] == field(bytes, at, width, i) }
}

pub spec fn all_fit(numbers: Lanes, width: Int) -> Bool {
  require 0 <= width

  every i in 0..group_size { numbers[i] < 1 << width }
}

// Where the first one is in `at..limit`. If there's none, it's at or after the limit.
pub spec fn next_one(bytes: [u8], at: Int, limit: Int) -> Int {
  opaque

  decreases limit - at
  claim at <= result <= max(at, limit)
  claim every zero in at..result { bit_at(bytes, zero) == 0 }
  claim result >= limit or bit_at(bytes, result) == 1

  if at >= limit or bit_at(bytes, at) == 1 { at } else { next_one(bytes, at + 1, limit) }
}

// A group's high parts end within this many bits of its start.
const highs_reach = header_bits + group_size + max_high_sum

// Where the first so many high parts end, in the group that starts at `at`.
pub spec fn highs_end(bytes: [u8], at: Int, count: Int) -> Int {
  decreases count
  claim result >= at + header_bits + count and result >= at + header_bits

  if count <= 0 { return at + header_bits }
  next_one(bytes, highs_end(bytes, at, count - 1), at + highs_reach) + 1
}

// The size of the predicted group at `at`. It's none if the high parts go on for too long.
pub spec fn predicted_size(bytes: [u8], at: Int) -> Int? {
  opaque

  claim if result is some(bits) { bits >= header_bits }

  header = number_at(bytes, at, header_bits)
  if header == 0 { return header_bits }

  end = highs_end(bytes, at, group_size)
  if end > at + highs_reach { none } else { end - at + group_size * (header - 1) }
}

// One of the codes of the predicted group at `at`.
pub spec fn predicted_code(bytes: [u8], at: Int, i: Int) -> Int {
  opaque

  header = number_at(bytes, at, header_bits)
  if header == 0 { return 0 }

  high = highs_end(bytes, at, i + 1) - highs_end(bytes, at, i) - 1
  (high << (header - 1)) + field(bytes, highs_end(bytes, at, group_size), header - 1, i)
}

pub spec fn has_codes(bytes: [u8], at: Int, codes: Lanes) -> Bool {
  every i in 0..group_size { codes[i] == predicted_code(bytes, at, i) }
}

// How a predicted group would be packed.
pub data Layout { low_width: Int where 0 <= it <= 15, bits: Size }

pub inline fn layout_of(codes: Lanes) -> Layout {
  proved require all_up_to(codes, 8190)
  claim result.is_writable() and result.suits(codes)

  var sum = u32(0)
  for i in 0..group_size { sum += codes[i] }
  if sum == 0 { return Layout { low_width: 0, bits: header_bits } }

  // This is close to the best split, since one more low bit costs 16 and saves about half of 32.
  low_width = u64(sum / (max_high_sum + 1)).bit_width()
  var high_sum = u16(0)
  for i in 0..group_size {
    invariant high_sum * (1 << low_width) <= codes[..i].sum()
    invariant high_sum == codes[..i].sum(code => code >> low_width)

    high_sum +%= codes[i] >> low_width
  }

  Layout { low_width, bits: header_bits + high_sum + group_size * (1 + low_width) }
}

// Whether the header and the high parts are one run of bits, and four low parts are too.
pub fn Layout.is_writable(self) -> Bool {
  @low_width <= 12 and 0 <= @bits - group_size * @low_width <= max_run
}

// Whether the layout has just the bits that these codes need.
pub spec fn Layout.suits(self, codes: Lanes) -> Bool {
  if @bits == header_bits {
    return every code in codes { code == 0 }
  }

  high_sum = codes.sum(code => code >> @low_width)
  high_sum <= max_high_sum and @bits == header_bits + high_sum + group_size * (1 + @low_width)
}

pub inline fn put_predicted(
  edit writer: BitWriter,
  edit bytes: [u8],
  codes: Lanes,
  layout: Layout,
) {
  require writer.at / 8 + group_reach <= bytes.size, layout.is_writable()

  spec start = old writer.at
  spec can_write = (old writer).is_at_end(old bytes) and layout.suits(codes)

  claim writer.at == start + layout.bits
  claim if can_write {
    not is_fixed(bytes, start)
      and predicted_size(bytes, start) == layout.bits
      and has_codes(bytes, start, codes)
      and agree_before(bytes, old bytes, start)
      and writer.is_at_end(bytes)
  }

  if layout.bits == header_bits {
    writer.put(edit bytes, all_zero_header, header_bits)

    return
  }

  low_width = layout.low_width
  var highs = [u16(0); group_size], lows = [u16(0); group_size]
  for i in 0..group_size { highs[i] = codes[i] >> low_width }
  for i in 0..group_size { lows[i] = codes[i] & u16((1 << low_width) - 1) }

  unary = to_unary(highs)
  run = (unary <<% header_bits) | u64(low_width + 1)
  proof if can_write {
    prove highs.sum() == codes.sum(code => code >> low_width)
    words_join(u64(low_width + 1), unary, header_bits, group_size + highs.sum())
    prove every i in 0..group_size { is_split(codes[i], low_width, highs[i], lows[i]) }
  }

  writer.put(edit bytes, run, layout.bits - group_size * low_width)
  put_lanes(edit writer, edit bytes, lows, low_width)
  proof if can_write {
    prove word_matches(run, bytes, start, 0, header_bits + span(highs, 0, group_size))
    header_is_low(unary, low_width + 1)
    low_bits.field_is_number(run, bytes, start, 0, header_bits)
    rice_group_reads(bytes, start, unary, low_width, highs, lows, codes)
  }
}

pub inline fn put_fixed(
  edit writer: BitWriter,
  edit bytes: [u8],
  codes: Lanes,
  width: FixedWidth,
  is_marked_dark: Bool,
) {
  require writer.at / 8 + group_reach <= bytes.size
  claim writer.at == old writer.at + header_bits + group_size * width
  claim if (old writer).is_at_end(old bytes) and all_fit(codes, width) {
    is_fixed(bytes, old writer.at)
      and is_dark_fixed(bytes, old writer.at) == is_marked_dark
      and has_fields(bytes, old writer.at + header_bits, width, codes)
      and agree_before(bytes, old bytes, old writer.at)
      and writer.is_at_end(bytes)
  }

  writer.put(edit bytes, if is_marked_dark { dark_fixed_header } else { fixed_header }, header_bits)
  put_lanes(edit writer, edit bytes, codes, width)
}

pub inline fn is_fixed_at(bytes: [u8], at: Size) -> Bool {
  require at / 8 + group_reach <= bytes.size
  claim result == is_fixed(bytes, at)

  bits_at(bytes, at, header_bits) >= dark_fixed_header
}

pub inline fn is_dark_fixed_at(bytes: [u8], at: Size) -> Bool {
  require at / 8 + group_reach <= bytes.size
  claim result == is_dark_fixed(bytes, at)

  bits_at(bytes, at, header_bits) == dark_fixed_header
}

pub inline fn read_fixed(bytes: [u8], at: Size, width: FixedWidth) -> Lanes {
  require at / 8 + group_reach <= bytes.size
  claim has_fields(bytes, at + header_bits, width, result)

  read_lanes(bytes, at + header_bits, width)
}

// Reads a predicted group into `codes`, and returns its size. Returns none if it isn't one, or if
// it's larger than `max_bits`.
pub inline fn read_predicted(bytes: [u8], at: Size, max_bits: Int, edit codes: Lanes) -> Int? {
  require at / 8 + group_reach <= bytes.size
  proved require header_bits <= max_bits <= fixed_bits(12)
  claim result
    == if predicted_size(bytes, at) is some(bits) and bits <= max_bits { some(bits) } else { none }
  claim if result is not none { has_codes(bytes, at, codes) }

  run = bits_at(bytes, at, highs_reach)
  header = Int(run % (1 << header_bits))
  proof run_has_header(bytes, at, run)
  if header == all_zero_header {
    codes = [0; group_size]
    return header_bits
  }

  unary = run >> header_bits
  proof ones_are_counted(bytes, at, unary, group_size)
  if unary.count_ones() < group_size { return none }

  (highs, end) = from_unary(unary)
  proof runs_are_short(unary, highs)
  proof runs_are_highs(bytes, at, unary, highs, group_size)
  bits = header_bits + end + group_size * (header - 1)
  if bits > min(max_bits, fixed_bits(12)) { return none }

  low_width = header - 1
  lows = read_lanes(bytes, at + header_bits + end, low_width)
  for i in 0..group_size { codes[i] = (highs[i] <<% low_width) | lows[i] }
  prove every i in 0..group_size { is_split(codes[i], low_width, highs[i], lows[i]) } by {
    prove highs[i] <= highs.sum() <= max_high_sum
    prove lows[i] < 1 << low_width
    parts_join(highs[i], lows[i], low_width)
  }

  proof rice_group_reads(bytes, at, unary, low_width, highs, lows, codes)
  bits
}

// Returns each number as that many zeros and a one. They add up to no more than `max_high_sum`.
inline fn to_unary(highs: Lanes) -> u64 {
  spec is_short = highs.sum() <= max_high_sum

  claim if is_short { is_unary(result, highs, 0, group_size) }

  quarters = join(highs, 16)
  var words = [u64(0); 4], sizes = [u64(4); 4]
  for lane in reverse 0..4 {
    invariant if is_short {
      every q in 0..4 {
        is_unary(words[q], highs, 4 * q + lane, 4 * q + 4)
          and sizes[q] == lane + span(highs, 4 * q + lane, 4 * q + 4)
      }
    }

    for i in 0..4 {
      invariant if is_short {
        every q in 0..4 {
          left = if q < i { lane } else { lane + 1 }
          is_unary(words[q], highs, 4 * q + left, 4 * q + 4)
            and sizes[q] == left + span(highs, 4 * q + left, 4 * q + 4)
        }
      }

      zeros = (quarters[i] >> (16 * lane)) & max_high_sum
      proof if is_short {
        high_is_in_quarter(quarters, highs, i, lane)
        unary_grows(words[i], highs, 4 * i + lane, 4 * i + 4)
      }

      words[i] = ((words[i] <<% 1) | 1) <<% Int(zeros)
      sizes[i] +%= zeros
    }
  }

  var unary = words[3]
  for i in reverse 0..3 {
    proof if is_short {
      unaries_join(words[i], unary, highs, 4 * i, 4 * i + 4, group_size)
    }

    unary = (unary <<% Int(sizes[i] & 63)) | words[i]
  }

  unary
}

// Returns the number of zeros before each of the first 16 ones, and how many bits those take.
inline fn from_unary(unary: u64) -> (Lanes, Int) {
  require unary.count_ones() >= group_size
  claim has_runs(unary, result.0, 0, group_size) and result.1 == span(result.0, 0, group_size)

  // The positions are gathered in words, since it's slow to put them in a vector one at a time.
  var rest = unary, quarters = [u64(0); 4], end = 0
  for i in 0..4 {
    invariant rest == without_ones(unary, 4 * i) and end == ones_end(unary, 4 * i)

    start = end
    var ones = u64(0)
    for lane in 0..4 {
      invariant rest == without_ones(unary, 4 * i + lane) and end == ones_end(unary, 4 * i + lane)
      invariant ones == positions(unary, 4 * i, lane)

      end = rest.trailing_zeros() + 1
      ones |= u64(rest.trailing_zeros()) <<% (16 * lane)
      rest &= rest -% 1
    }

    // Each run of zeros starts just after the one before it.
    quarters[i] = ones -% (((ones +% 0x0001_0001_0001) <<% 16) | u64(start))
    proof positions_give_gaps(unary, 4 * i)
  }

  highs = split(quarters, 16)
  proof gaps_are_runs(unary, quarters, highs)
  (highs, end)
}

// Writes 16 numbers of one width, in two runs if they fit and otherwise in four.
inline fn put_lanes(edit writer: BitWriter, edit bytes: [u8], lanes: Lanes, width: LowWidth) {
  require writer.at / 8 + 3 * 6 + spare_bytes <= bytes.size

  spec start = old writer.at
  spec can_write = (old writer).is_at_end(old bytes) and all_fit(lanes, width)

  claim writer.at == start + group_size * width
  claim if can_write {
    has_fields(bytes, start, width, lanes)
      and agree_before(bytes, old bytes, start)
      and writer.is_at_end(bytes)
  }

  quarters = join(lanes, width)
  if 8 * width <= max_run {
    for i in 0..2 {
      invariant writer.at == start + i * 8 * width
      invariant if can_write {
        has_quarters(bytes, start, width, quarters, 2 * i)
          and agree_before(bytes, old bytes, start)
          and writer.is_at_end(bytes)
      }

      proof if can_write {
        words_join(quarters[2 * i], quarters[2 * i + 1], 4 * width, 4 * width)
      }

      writer.put(edit bytes, quarters[2 * i] | (quarters[2 * i + 1] <<% (4 * width)), 8 * width)
    }
  } else {
    for i in 0..4 {
      invariant writer.at == start + i * 4 * width
      invariant if can_write {
        has_quarters(bytes, start, width, quarters, i)
          and agree_before(bytes, old bytes, start)
          and writer.is_at_end(bytes)
      }

      writer.put(edit bytes, quarters[i], 4 * width)
    }
  }

  proof if can_write { quarters_have_fields(bytes, start, width, quarters, lanes) }
}

inline fn read_lanes(bytes: [u8], at: Size, width: LowWidth) -> Lanes {
  require at / 8 + 3 * 6 + spare_bytes <= bytes.size
  claim has_fields(bytes, at, width, result)

  var quarters = [u64(0); 4]
  for i in 0..4 {
    start = at + i * 4 * width
    proof low_bits.shifted_load_matches(bytes, start)
    quarters[i] = bytes.load_le64(start >> 3) >> (start & 7)
  }

  lanes = split(quarters, width)
  proof quarters_have_fields(bytes, at, width, quarters, lanes)
  lanes
}

type JoinWidth = Int where 0 <= it <= 16

// Puts each four numbers, which fit in `width` bits, side by side in one word.
inline fn join(lanes: Lanes, width: JoinWidth) -> [u64; 4] {
  claim if all_fit(lanes, width) {
    are_joined(result, width, lanes) and every i in 0..4 { result[i] <= low_mask(4 * width) }
  }

  var pairs = [u32(0); 8], quarters = [u64(0); 4]
  for i in 0..8 {
    pairs[i] = u32(lanes[2 * i]) | (u32(lanes[2 * i + 1]) <<% width)
  }

  for i in 0..4 {
    quarters[i] = u64(pairs[2 * i]) | (u64(pairs[2 * i + 1]) <<% (2 * width))
  }

  proof if all_fit(lanes, width) {
    prove every i in 0..4 {
      is_joined(
        quarters[i],
        width,
        lanes[4 * i],
        lanes[4 * i + 1],
        lanes[4 * i + 2],
        lanes[4 * i + 3],
      ) and quarters[i] <= low_mask(4 * width)
    } by {
      four_join(lanes[4 * i], lanes[4 * i + 1], lanes[4 * i + 2], lanes[4 * i + 3], width)
    }
  }

  quarters
}

// Undoes `join`, and ignores any bits above the four numbers.
inline fn split(quarters: [u64; 4], width: JoinWidth) -> Lanes {
  claim are_joined(quarters, width, result)

  var pairs = [u32(0); 8], lanes = [u16(0); group_size]
  for i in 0..4 {
    pairs[2 * i] = u32.wrap(quarters[i])
    pairs[2 * i + 1] = u32.wrap(quarters[i] >> (2 * width))
  }

  for i in 0..8 {
    lanes[2 * i] = u16.wrap(pairs[i])
    lanes[2 * i + 1] = u16.wrap(pairs[i] >> width)
  }

  for i in 0..group_size { lanes[i] &= u16((1 << width) - 1) }
  prove are_joined(quarters, width, lanes) by {
    four_split(quarters[0], width)
    four_split(quarters[1], width)
    four_split(quarters[2], width)
    four_split(quarters[3], width)
  }

  lanes
}
