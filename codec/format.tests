import ../tests/samples { with_levels }

test "a 400 by 400 camera on a cable of four bits a pixel" {
  format = Format.new(400, 400, depth: 10, slot_bytes: 200, buffer_bytes: 400)
  expect format.group_count() == 25 and format.white() == 1023 and format.delay() == 2

  // A group's 64 bits hold its zone, its header and the top three bits of each pixel.
  expect format.sure_width == 3 and format.worst_error() == 64
}

test "a cable that can carry every bit promises no error" {
  expect Format.new(16, 1, 10, 21, 600).worst_error() == 0
  expect Format.new(16, 1, 10, 20, 600).worst_error() == 1
}

test "a part of a group or of a slot counts as a whole one" {
  format = Format.new(17, 1, 8, 10, 591)
  expect format.group_count() == 2 and format.delay() == 60
}

test "each limit is accepted, and the number past it is refused" {
  expect Format.new(2, 1, 8, 3, 256) succeeds
  expect Format.new(65_536, 65_536, 12, 1 << 24, 1 << 24) succeeds
  expect Format.new(each(1, 65_537), 1, 8, 99, 99) fails :bad_width
  expect Format.new(16, each(0, 65_537), 8, 99, 99) fails :bad_height
  expect Format.new(16, 1, each(7, 13), 99, 99) fails :bad_depth
  expect Format.new(400, 1, 10, 65, 99) fails :cable_too_slow(66)
  expect Format.new(400, 1, 10, 66, 320) succeeds
  expect Format.new(400, 1, 10, 200, 255) fails :buffer_too_small(256)
  expect Format.new(400, 400, 10, 200, each(256, 1 << 24)) succeeds
  expect Format.new(16, 1, 8, (1 << 24) + 1, 99) fails :cable_too_fast(16_777_216)
  expect Format.new(16, 1, 8, 99, (1 << 24) + 1) fails :buffer_too_large
}

test "a buffer that's too small to favor tissue is refused, with the least size that would do" {
  least = samples.least_buffer(400, 10, 200)
  expect Format.new(400, 400, 10, 200, each(12, 25, least - 1)) fails :buffer_too_small(least)
  expect least <= 330
}

test "the deepest pixels on the slowest cable need the largest buffer" {
  expect Format.new(400, 400, 12, 70, 383) fails :buffer_too_small(384)
  expect Format.new(400, 400, 12, 70, each(384, 600)) succeeds
}

test "README.md's buffer is enough on a cable of 70 bytes too" {
  expect Format.new(400, 400, 10, 70, 400) succeeds
}

test "a mosaic's name spells its first tile, which repeats" {
  mosaic = each(Mosaic.all)
  letters = [(4, 2), (5, 2), (4, 3), (5, 3)].map(((x, y)) => mosaic.color_at(x, y).name[..1])
  expect letters.join("") == mosaic.name
}

test "the README's cable keeps its worst error with bands, and has one more line of delay" {
  format = Format.new(400, 400, 10, 200, 400, band_lines: 16)
  expect format.slot_bytes == 200 and format.worst_error() == 64 and format.delay() == 3
}

test "a band has an even number of lines, from 2 to 65,536" {
  expect Format.new(400, 400, 10, 200, 400, band_lines: each(2, 400, 402, 65_536)) succeeds
  expect Format.new(400, 400, 10, 200, 400, band_lines: each(-2, 0, 1, 15, 65_538)) fails :bad_band
}

test "a guarded slot's limits are 16 bytes higher" {
  too_small = each(Int.min_value(), 0, 16, 65, 81)
  expect Format.new(400, 400, 10, too_small, 400, band_lines: 16) fails :cable_too_slow(82)
  expect Format.new(400, 400, 10, each(82, (1 << 24) + 16), 400, band_lines: 16) succeeds
  expect Format.new(400, 400, 10, (1 << 24) + 17, 400, band_lines: 16) fails :cable_too_fast(
    16_777_232
  )
}

test "a guarded format is judged as one with smaller slots" (width: u8, slot: u8, buffer: u16) {
  plain = Format.new(width, 9, 10, slot, buffer) catch problem {
    expected = if problem is :cable_too_slow(least) { :cable_too_slow(least + 16) } else { problem }
    _ = Format.new(width, 9, 10, Int(slot) + 16, buffer, band_lines: 4) catch refusal {
      expect refusal == expected
      return
    }

    panic("only the guarded format was accepted")
  }

  guarded = Format.new(width, 9, 10, Int(slot) + 16, buffer, band_lines: 4)
  expect guarded.worst_error() == plain.worst_error() and guarded.delay() == plain.delay()
}

fn Format.levels(self) -> (Int, Int) { (@dark_level, @glare_level) }

test "a format tells me its levels when none are given" {
  (depth, levels) = each((8, (15, 224)), (10, (63, 896)), (12, (255, 3584)))
  expect Format.new(400, 400, depth, 200, 400).levels() == levels
}

test "either level can be given alone, and giving a default changes nothing" {
  expect with_levels(127, none, band_lines: none).levels() == (127, 896)
  expect with_levels(none, 800, band_lines: none).levels() == (63, 800)
  expect with_levels(63, 896, band_lines: none) == with_levels(none, none, band_lines: none)
}

test "the levels are from 0 to white, with the dark one below the other, guarded or not" {
  band = each(some(16), none)
  expect with_levels(-1, none, band) fails :bad_levels(-1, 896, 1023)
  expect with_levels(none, 1024, band) fails :bad_levels(63, 1024, 1023)
  expect with_levels(500, 500, band) fails :bad_levels(500, 500, 1023)
  expect with_levels(896, none, band) fails :bad_levels(896, 896, 1023)
  expect with_levels(none, 63, band) fails :bad_levels(63, 63, 1023)
  expect with_levels(Int.min_value(), Int.max_value(), band) fails :bad_levels(_, _, 1023)
  for (dark, glare) in [(0, 1023), (0, 1), (500, 501), (1022, 1023)] {
    expect with_levels(dark, glare, band).levels() == (dark, glare)
  }
}

test "a refusal of the levels says what's allowed" {
  expect "{BadFormat.bad_levels(896, 896, 1023)}"
    == "the levels have to be from 0 to 1023, with the dark level below the glare level, "
      + "but they're 896 and 896"
}

test "the levels change neither what's accepted, the worst error nor the delay" (
  width: u8,
  slot: u8,
  buffer: u16,
  a: u16,
  b: u16,
) {
  band = each(some(4), none)
  dark = Int(a) % 1023
  glare = dark + 1 + Int(b) % (1023 - dark)
  plain = Format.new(width, 9, 10, slot, buffer, :rggb, band) catch problem {
    _ = Format.new(width, 9, 10, slot, buffer, :rggb, band, dark, glare) catch refusal {
      expect refusal == problem
      return
    }

    panic("only the format with levels was accepted")
  }

  leveled = Format.new(width, 9, 10, slot, buffer, :rggb, band, dark, glare)
  expect leveled.worst_error() == plain.worst_error() and leveled.delay() == plain.delay()
}

test "the refusal of a slot that's too large gives the largest that's accepted" {
  (band_lines, most) = each((some(16), 16_777_232), (none, 16_777_216))
  expect Format.new(400, 400, 10, most, 400, :rggb, band_lines) succeeds
  expect refusal_of(400, 10, most + 1, 400, band_lines)
    == "the cable can't carry more than {most} bytes in a line time"
}

fn refusal_of(width: Int, depth: Int, slot: Int, buffer: Int, band_lines: Int?) -> Text? {
  _ = Format.new(width, 400, depth, slot, buffer, :rggb, band_lines) catch e { return "{e}" }
  none
}

// The size that a refusal's text gives.
fn limit_in(refusal: Text?) -> Int {
  text = refusal else panic("the format was accepted")
  text.words().filter_map(word => word.to_int()).first() else panic("the refusal gives no size")
}

test "any refusal of a slot or a buffer gives a size that's accepted, and the next is refused" (
  width: Width,
  depth: Depth,
  half_band: u8?,
  far: u32,
) {
  band = half_band.map(half => 2 + 2 * Int(half))
  (size, beyond) = each((-Int(far), -1), ((1 << 25) + Int(far), 1))

  slot = limit_in(refusal_of(width, depth, size, 400, band))
  expect refusal_of(width, depth, slot, 400, band) is none
  expect limit_in(refusal_of(width, depth, slot + beyond, 400, band)) == slot

  buffer = limit_in(refusal_of(width, depth, slot, size, band))
  expect refusal_of(width, depth, slot, buffer, band) is none
  expect limit_in(refusal_of(width, depth, slot, buffer + beyond, band)) == buffer
}
