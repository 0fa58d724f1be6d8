import ../tests/model

fn format_with(payload_bytes: Int) -> Format {
  Format.new(16, 4, 8, payload_bytes + 16, 400, band_lines: 2)
}

// Where each slot ends, and whether it was found.
fn ends_of(format: Format, cable: [u8], piece_size: Int) -> List<(Int, Bool)> {
  var finder = Finder.new(format), ends = List<(Int, Bool)>(), at = 0
  while at < cable.size {
    (count, outcome) = finder.scan(cable[at..].first_items(piece_size))
    at += count
    if outcome is :found { expect finder.slot() == cable[at - format.slot_bytes..at] }
    if outcome is not :waiting { ends.push((at, outcome is :found)) }
  }

  ends
}

test "it finds a slot after any bytes at all, and misses one for each slot's worth before it" (
  junk: List<u8>,
  contents: List<u8>,
  piece: u8,
) {
  payload = concat([contents, [0; 3]])
  format = format_with(payload.size)
  size = format.slot_bytes
  slots = model.with_guard(format, payload, 7, 0) + model.with_guard(format, payload, 8, 0)
  missed = List.filled_by(junk.size.ceil_div(size), i => ((i + 1) * size, false))
  expect ends_of(format, junk + slots, 1 + Int(piece))
    == missed + [(junk.size + size, true), (junk.size + 2 * size, true)]
}

test "any one flipped bit makes it miss that slot, and only that one" {
  format = format_with(5)
  var cable = List.filled(3, model.with_guard(format, "abcde", 0, 0)).flat_map(slot => slot)
  cable[each(21..42)] ^= u8(1) << each(0..8)
  expect ends_of(format, cable, 100) == [(21, true), (42, false), (63, true)]
}

test "a cable that's stuck high or low has no slots" {
  cable = List.filled(63, each(u8(0), 0xff))
  expect ends_of(format_with(5), cable, 100) == [(21, false), (42, false), (63, false)]
}

test "on an undamaged cable, it doesn't see a slot that's hidden across two real ones" {
  // From byte 40 on is a sealed slot, which has the first one's guard in its payload.
  format = format_with(40)
  first = model.with_guard(format, [1; 40], 0, 0)
  hidden = model.with_guard(format, concat([first[40..], [2; 24]]), 3, 0)
  cable = first + model.with_guard(format, hidden[16..], 1, 0)
  expect cable[40..96] == hidden
  expect ends_of(format, cable, 1) == [(56, true), (112, true)]
}
