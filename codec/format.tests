test "a 400 by 400 camera on a cable of four bits a pixel" {
  format = Format.new(400, 400, depth: 10, slot_bytes: 200, buffer_bytes: 400)
  expect format.group_count() == 25 and format.white() == 1023 and format.delay() == 2

  // A group's 64 bits hold its zone, its header and the top three bits of each pixel.
  expect format.sure_width == 3 and format.worst_error() == 64
}

test "a cable that can carry every bit promises no error" {
  expect Format.new(16, 1, 10, 21, 600).worst_error() == 0
  expect Format.new(16, 1, 10, 20, 600).worst_error() == 1
}

test "a part of a group or of a slot counts as a whole one" {
  format = Format.new(17, 1, 8, 10, 591)
  expect format.group_count() == 2 and format.delay() == 60
}

test "each limit is accepted, and the number past it is refused" {
  expect Format.new(2, 1, 8, 3, 256) succeeds
  expect Format.new(65_536, 65_536, 12, 1 << 24, 1 << 24) succeeds
  expect Format.new(each(1, 65_537), 1, 8, 99, 99) fails :bad_width
  expect Format.new(16, each(0, 65_537), 8, 99, 99) fails :bad_height
  expect Format.new(16, 1, each(7, 13), 99, 99) fails :bad_depth
  expect Format.new(400, 1, 10, 65, 99) fails :cable_too_slow(66)
  expect Format.new(400, 1, 10, 66, 320) succeeds
  expect Format.new(400, 1, 10, 200, 255) fails :buffer_too_small(256)
  expect Format.new(400, 400, 10, 200, each(256, 1 << 24)) succeeds
  expect Format.new(16, 1, 8, (1 << 24) + 1, 99) fails :cable_too_fast
  expect Format.new(16, 1, 8, 99, (1 << 24) + 1) fails :buffer_too_large
}

test "the deepest pixels on the slowest cable need the largest buffer" {
  expect Format.new(400, 400, 12, 70, 383) fails :buffer_too_small(384)
  expect Format.new(400, 400, 12, 70, each(384, 600)) succeeds
}

test "README.md's buffer is enough on a cable of 70 bytes too" {
  expect Format.new(400, 400, 10, 70, 400) succeeds
}

test "a mosaic's name spells its first tile, which repeats" {
  mosaic = each(Mosaic.all)
  letters = [(4, 2), (5, 2), (4, 3), (5, 3)].map(((x, y)) => mosaic.color_at(x, y).name[..1])
  expect letters.join("") == mosaic.name
}
