// How a group's 16 codes are laid out on the cable. The header is a number of four bits:
//
//   0        Every code is 0, and nothing follows.
//   1 to 13  A Rice code, in which each code is split below its (header - 1) low bits. First come the
//            16 high parts, each as that many zeros and a one, and then the 16 low parts.
//   15       The fixed-width mode. The 16 codes follow, at the width that the controller chose.
//
// The split leaves the high parts so small that they and the header are one run of bits.

import ./bits { BitWriter, bits_at }
import ./format { FixedWidth, fixed_bits, group_size, header_bits }
import ./rounding { Lanes }

const all_zero_header = 0
const fixed_header = 15

// The most that a group's high parts add up to.
const max_high_sum = 31

type LowWidth = Int where 0 <= it <= 12

// How a predicted group would be packed.
pub data Layout { low_width: LowWidth, bits: Int }

pub inline fn layout_of(codes: Lanes) -> Layout {
  var sum = u32(0)
  for i in 0..group_size { sum +%= u32(codes[i]) }
  if sum == 0 { return Layout { low_width: 0, bits: header_bits } }

  // This is close to the best split, since one more low bit costs 16 and saves about half of 32.
  low_width: LowWidth = u64(sum / (max_high_sum + 1)).bit_width()
  var high_sum = u16(0)
  for i in 0..group_size { high_sum +%= codes[i] >> low_width }
  Layout { low_width, bits: header_bits + high_sum + group_size * (1 + low_width) }
}

pub inline fn put_predicted(
  edit writer: BitWriter,
  edit bytes: [u8],
  codes: Lanes,
  layout: Layout,
) {
  if layout.bits == header_bits { return writer.put(edit bytes, all_zero_header, header_bits) }

  low_width = layout.low_width
  var highs = [u16(0); group_size], lows = [u16(0); group_size]
  for i in 0..group_size { highs[i] = codes[i] >> low_width }
  for i in 0..group_size { lows[i] = codes[i] & u16((1 << low_width) - 1) }

  var unary = u64(0)
  for i in reverse 0..group_size { unary = ((unary <<% 1) | 1) <<% Int(highs[i] & max_high_sum) }
  run = (unary <<% header_bits) | u64(low_width + 1)
  writer.put(edit bytes, run, layout.bits - group_size * low_width)
  put_lanes(edit writer, edit bytes, lows, low_width)
}

pub inline fn put_fixed(edit writer: BitWriter, edit bytes: [u8], codes: Lanes, width: FixedWidth) {
  writer.put(edit bytes, fixed_header, header_bits)
  put_lanes(edit writer, edit bytes, codes, width)
}

pub inline fn is_fixed_at(bytes: [u8], at: Size) -> Bool {
  bits_at(bytes, at, header_bits) == fixed_header
}

pub inline fn read_fixed(bytes: [u8], at: Size, width: FixedWidth) -> Lanes {
  read_lanes(bytes, at + header_bits, width)
}

// Reads a predicted group into `codes`, and returns its size. Returns none if it isn't one, or if
// it's larger than `max_bits`.
pub inline fn read_predicted(bytes: [u8], at: Size, max_bits: Int, edit codes: Lanes) -> Int? {
  run = bits_at(bytes, at, header_bits + group_size + max_high_sum)
  header = Int(run % (1 << header_bits))
  if header == all_zero_header {
    codes = [0; group_size]
    return header_bits
  }

  var unary = run >> header_bits
  if unary.count_ones() < group_size { return none }

  var highs = [u16(0); group_size], end = 0
  for i in 0..group_size {
    one_at = unary.trailing_zeros()
    highs[i] = u16.wrap(one_at - end)
    end = one_at + 1
    unary &= unary -% 1
  }

  bits = header_bits + end + group_size * (header - 1)
  if bits > min(max_bits, fixed_bits(12)) { return none }

  low_width = header - 1
  lows = read_lanes(bytes, at + header_bits + end, low_width)
  for i in 0..group_size { codes[i] = (highs[i] <<% low_width) | lows[i] }
  bits
}

// Writes 16 numbers of one width, four to a run.
inline fn put_lanes(edit writer: BitWriter, edit bytes: [u8], lanes: Lanes, width: LowWidth) {
  var pairs = [u32(0); 8], runs = [u64(0); 4]
  for i in 0..8 {
    pairs[i] = u32(lanes[2 * i]) | (u32(lanes[2 * i + 1]) <<% width)
  }

  for i in 0..4 {
    runs[i] = u64(pairs[2 * i]) | (u64(pairs[2 * i + 1]) <<% (2 * width))
  }

  for i in 0..4 { writer.put(edit bytes, runs[i], 4 * width) }
}

inline fn read_lanes(bytes: [u8], at: Size, width: LowWidth) -> Lanes {
  var runs = [u64(0); 4], pairs = [u32(0); 8], lanes = [u16(0); group_size]
  for i in 0..4 { runs[i] = bits_at(bytes, at + i * 4 * width, 4 * width) }
  for i in 0..4 {
    pairs[2 * i] = u32.wrap(runs[i])
    pairs[2 * i + 1] = u32.wrap(runs[i] >> (2 * width))
  }

  for i in 0..8 {
    lanes[2 * i] = u16.wrap(pairs[i])
    lanes[2 * i + 1] = u16.wrap(pairs[i] >> width)
  }

  for i in 0..group_size { lanes[i] &= u16((1 << width) - 1) }
  lanes
}
