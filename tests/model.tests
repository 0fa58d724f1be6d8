// A slow, plain encoder, written from FORMAT.md. It has a real queue of bits for its buffer, and
// shares no code with the package.

import ../thinwire { Format, Group, Zone }

pub data Coded { cable: List<u8>, lines: List<List<u16>>, groups: List<List<Group>> }

// `index` counts the frames that the encoder has sent before this one.
pub fn encode_frame(format: Format, frame: [List<u16>], index: Int) -> Coded {
  var buffer = Deque<Bool>(), cable = List<Bool>()
  var decoded = List<List<Int>>(), groups = List<List<Group>>()
  var earlier_level = 0, states = List<Int>()
  count = format.width.ceil_div(16)
  slot_bits = 8 * payload_size(format)
  for y, camera_line in frame {
    var pixels = camera_line.map(pixel => Int(pixel))
    while pixels.size % 16 != 0 { pixels.push(pixels[pixels.size - 2]) }
    decoded.push([])
    groups.push([])
    states.push(32 * buffer.size + strain_at(format, earlier_level))

    for n in 0..count {
      predictions = List.filled_by(16, i => predict(format, decoded, 16 * n + i, y))
      group = pixels[16 * n..16 * n + 16]
      zone = zone_of(format, camera_line[16 * n..min(16 * n + 16, format.width)])
      choice = code_group(format, earlier_level, zone, group, predictions)
      earlier_level = buffer.size
      for bit in choice.bits { buffer.push_back(bit) }
      expect buffer.size <= 8 * format.buffer_bytes
      decoded[y].extend(choice.pixels)
      groups[y].push(Group {
        ..choice.group,
        bits: u16(choice.bits.size),
        buffer_bits: u32(buffer.size),
      })

      while cable.size < y * slot_bits + slot_bits * (n + 1) / count {
        cable.push(buffer.pop_front() else false)
      }
    }
  }

  for _ in 0..format.buffer_bytes.ceil_div(payload_size(format)) * slot_bits {
    cable.push(buffer.pop_front() else false)
  }

  expect buffer.size == 0
  bytes = List.filled_by(cable.size / 8, at => number_of(cable[8 * at..8 * at + 8]))
  lines = decoded.map(line => line[..format.width].map(pixel => u16(pixel)))
  if format.band_lines is none { return Coded { cable: bytes, lines, groups } }

  slots = bytes.size / payload_size(format)
  var guarded = List<u8>()
  for slot, payload in bytes.chunks(payload_size(format)) {
    number = (index * slots + slot) % (2.pow(32) / slots * slots)
    guarded.extend(with_guard(format, payload, number, states.get(slot) else 0))
  }

  Coded { cable: guarded, lines, groups }
}

fn payload_size(format: Format) -> Int {
  if format.band_lines is none { format.slot_bytes } else { format.slot_bytes - 16 }
}

pub fn with_guard(format: Format, payload: [u8], number: Int, state: Int) -> List<u8> {
  mosaic = ["rggb", "bggr", "grbg", "gbrg"].find(format.mosaic.name) else panic("it's a mosaic")
  band = format.band_lines else panic("the format is guarded")
  var description: List<Int> = [
    format.width,
    format.height,
    format.depth,
    mosaic,
    format.slot_bytes,
    format.buffer_bytes,
    band,
  ]
  (range, dark, glare) = (2.pow(format.depth), Int(format.dark_level), Int(format.glare_level))
  if (dark, glare) != (range / 16 - 1, range * 7 / 8) { description.extend([dark, glare]) }

  slot = concat([payload, four_bytes(number), four_bytes(state)])
  check = crc_of(description.flat_map(field => four_bytes(field)) + slot)
  concat([slot, check.le_bytes()])
}

fn four_bytes(number: Int) -> List<u8> { List.filled_by(4, i => u8(number / 256.pow(i) % 256)) }

fn crc_of(bytes: [u8]) -> u64 {
  var register = u64.max_value()
  for byte in bytes {
    register ^= u64(byte)
    for _ in 0..8 {
      register = (register >> 1) ^ (if register % 2 == 1 { 0xc96c_5795_d787_0f42 } else { 0 })
    }
  }

  ~register
}

expect crc_of("123456789") == 0x995d_c9bb_df19_39fa

fn predict(format: Format, decoded: [List<Int>], x: Int, y: Int) -> Int {
  band_start = if format.band_lines is some(lines) { y / lines * lines } else { 0 }
  if y - band_start < 2 {
    return if x < 16 { 2.pow(format.depth - 1) } else { decoded[y][x / 16 * 16 - 2 + x % 2] }
  }

  reach = if format.mosaic.name[2 * (y % 2) + x % 2] == 'g' { 1 } else { 2 }
  left = if x - reach < 0 { x - reach + 2 } else { x - reach }
  right = if x + reach >= decoded[0].size { x + reach - 2 } else { x + reach }
  [decoded[y - reach][left], decoded[y - 2][x], decoded[y - reach][right]].sorted()[1]
}

fn zone_of(format: Format, measured: [u16]) -> Zone {
  if measured.all(pixel => pixel <= format.dark_level) { return :darkness }
  if measured.all(pixel => pixel >= format.glare_level) { :glare } else { :tissue }
}

fn is_marked(format: Format, zone: Zone) -> Bool {
  (middle, error) = (2.pow(format.depth - 1), error_at(format, sure_width_of(format)))
  is_clear = format.dark_level + error < middle <= format.glare_level - error
  zone is not :tissue and not is_clear
}

data Choice { bits: List<Bool>, pixels: List<Int>, group: Group }

fn code_group(
  format: Format,
  earlier_level: Int,
  zone: Zone,
  pixels: [Int],
  predictions: [Int],
) -> Choice {
  range = 2.pow(format.depth)
  zone_bit: List<Bool> = [zone is not :tissue]
  tolerance = tolerance_at(format, earlier_level, zone)

  var width = 1
  while error_at(format, width) > tolerance { width += 1 }

  step = 2 * tolerance + 1
  misses = List.filled_by(16, i => (pixels[i] - predictions[i] + tolerance).floor_div(step))
  codes = misses.map(miss => if miss < 0 { -2 * miss - 1 } else { 2 * miss })
  var bits = zone_bit + rice_bits(codes)
  if is_marked(format, zone) { bits.push(zone is :glare) }
  if bits.size <= 5 + 16 * width {
    decoded = List.filled_by(16, i => (predictions[i] + misses[i] * step).clamp(0, range - 1))
    return Choice { bits, pixels: decoded, group: Group { zone, max_error: u16(tolerance) } }
  }

  unit = 2.pow(format.depth - width)
  header = if is_marked(format, zone) and zone is :darkness { 14 } else { 15 }
  Choice {
    bits: zone_bit + bits_of(header, 4) + pixels.flat_map(pixel => bits_of(pixel / unit, width)),
    pixels: pixels.map(pixel => pixel / unit * unit + unit / 2),
    group: Group { zone, mode: :fixed_width, max_error: u16(unit / 2) },
  }
}

fn sure_width_of(format: Format) -> Int {
  var width: Int = format.depth
  while 5 + 16 * width > 8 * payload_size(format) / format.width.ceil_div(16) { width -= 1 }
  width
}

fn ladder_of(format: Format) -> List<Int> {
  var ladder: List<Int> = [0, 1, 2, 3]
  while ladder.size < 30 { ladder.push(2 * ladder[ladder.size - 2]) }
  worst_error = error_at(format, sure_width_of(format))
  ladder.filter(rung => rung <= worst_error)
}

fn strain_at(format: Format, level: Int) -> Int {
  sure_bits = 5 + 16 * sure_width_of(format)
  level * (ladder_of(format).size + 3) / (8 * format.buffer_bytes - sure_bits + 1)
}

fn tolerance_at(format: Format, level: Int, zone: Zone) -> Int {
  (ladder, strain) = (ladder_of(format), strain_at(format, level))
  ladder[(if zone is :tissue { strain - 3 } else { strain }).clamp(0, ladder.size - 1)]
}

fn error_at(format: Format, width: Int) -> Int { 2.pow(format.depth - width) / 2 }

fn rice_bits(codes: [Int]) -> List<Bool> {
  if codes.all(code => code == 0) { return bits_of(0, 4) }

  var k = 0
  while codes.sum() / 2.pow(k) >= 32 { k += 1 }
  highs = codes.flat_map(code => List.filled(code / 2.pow(k), false) + [true])
  bits_of(k + 1, 4) + highs + codes.flat_map(code => bits_of(code, k))
}

fn bits_of(number: Int, count: Int) -> List<Bool> {
  List.filled_by(count, i => number / 2.pow(i) % 2 == 1)
}

fn number_of(bits: [Bool]) -> u8 {
  var number = 0
  for bit in reverse bits { number = 2 * number + Int(bit) }
  u8(number)
}
