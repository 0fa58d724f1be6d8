// What both ends of the cable have to agree on before the first line.

pub const group_size = 16  // Pixels are coded in groups of this many, from left to right.
pub const zone_bits = 1    // Each group starts with a bit that says whether it's tissue,
pub const header_bits = 4  // and then a header that says how it's coded.
pub const mark_bits = 1    // If it's predicted, it may end with a mark for glare or darkness.

// The coder works in 16-bit lanes, which need three bits to spare above a pixel.
pub type Depth = Int where 8 <= it <= 12

// How many of a pixel's top bits the fixed-width mode sends.
pub type FixedWidth = Int where 1 <= it <= 12

// These limits are far beyond any tiny camera, and keep every count of bits within 32 bits.
pub const max_side = 65_536
pub const max_bytes = 1 << 24

pub type Width = Int where 2 <= it <= max_side
pub type Height = Int where 1 <= it <= max_side
pub type ByteCount = Int where 1 <= it <= max_bytes

// A guarded format gives this many bytes of each slot to its guard. The rest is the slot's payload.
pub const guard_bytes = 16

pub type SlotBytes = Int where 1 <= it <= max_bytes + guard_bytes

// A band has an even number of lines, so that each starts with the mosaic's first colors.
pub type BandLines = Int where 2 <= it <= max_side and it % 2 == 0

// The colors of the first two pixels of the first line, and then of the second.
pub type Mosaic = rggb | bggr | grbg | gbrg
pub type Color = red | green | blue

pub fn Mosaic.color_at(self, x: Int, y: Int) -> Color {
  tile: [Color; 4] = match self {
    :rggb => [:red, :green, :green, :blue]
    :bggr => [:blue, :green, :green, :red]
    :grbg => [:green, :red, :blue, :green]
    :gbrg => [:green, :blue, :red, :green]
  }

  tile[2 * y.floor_mod(2) + x.floor_mod(2)]
}

// Whether a line's first pixel is green. If it isn't, its second is.
pub fn Mosaic.starts_green(self, y: Size) -> Bool {
  claim result == (@color_at(0, y) is :green) and result != (@color_at(1, y) is :green)

  (self is :grbg | :gbrg) == (y % 2 == 0)
}

pub type BadFormat =
  | bad_width
  | bad_height
  | bad_depth
  | cable_too_slow(least_bytes: Int)
  | cable_too_fast(most_bytes: Int)
  | buffer_too_small(least_bytes: Int)
  | buffer_too_large
  | bad_band
  | bad_levels(dark: Int, glare: Int, white: Int)

BadFormat is Shown {
  fn text(self) -> Text {
    match self {
      :bad_width => "the width has to be from 2 to {max_side}"
      :bad_height => "the height has to be from 1 to {max_side}"
      :bad_depth => "a pixel has to have from 8 to 12 bits"
      :cable_too_slow(least) => "the cable has to carry at least {least} bytes in a line time"
      :cable_too_fast(most) => "the cable can't carry more than {most} bytes in a line time"
      :buffer_too_small(least) => "the buffer has to hold at least {least} bytes"
      :buffer_too_large => "the buffer can't hold more than {max_bytes} bytes"
      :bad_band => "a band has to have an even number of lines, from 2 to {max_side}"
      :bad_levels(dark, glare, white) =>
        "the levels have to be from 0 to {white}, with the dark level below the glare level, "
          + "but they're {dark} and {glare}"
    }
  }
}

// A camera, and the cable that it sends down.
pub type Format {
  pub readonly width: Width,
  pub readonly height: Height,
  pub readonly depth: Depth,  // the bits in a pixel
  pub readonly mosaic: Mosaic,
  pub readonly slot_bytes: SlotBytes,  // what the cable carries in one line time
  pub readonly buffer_bytes: ByteCount,
  pub readonly band_lines: BandLines?,    // A format is guarded if it has this.
  pub readonly payload_bytes: ByteCount,  // what a slot has for the picture

  // A group is darkness if all of its pixels are at or below the first of these, and glare if
  // they're all at or above the second.
  pub readonly dark_level: u16,
  pub readonly glare_level: u16,

  // The bits of each pixel that the cable can always keep up with, whatever the picture is.
  pub readonly sure_width: FixedWidth,
}
  where sure_width <= depth,
    dark_level < glare_level < 1 << depth,
    fixed_bits(sure_width) <= 8 * payload_bytes / groups_in(width),
    slot_bytes == payload_bytes + if band_lines is none { 0 } else { guard_bytes },
    least_buffer(depth, sure_width) <= buffer_bytes

pub fn Format.new(
  width: Int,
  height: Int,
  depth: Int,
  slot_bytes: Int,
  buffer_bytes: Int,
  mosaic: Mosaic = :rggb,
  band_lines: Int? = none,
  dark_level: Int? = none,
  glare_level: Int? = none,
) -> Format fails BadFormat {
  // A guarded format is judged as an unguarded one with slots that are 16 bytes smaller.
  spec payload = if band_lines is none { slot_bytes } else { slot_bytes - 16 }

  // The bits of each pixel that a group's share of a slot has room for, after its first five.
  spec fitting = (8 * payload / max((width + 15) / 16, 1) - 5) / 16

  // README.md's rule for the least buffer.
  spec needed = 32 * (depth - min(fitting, depth) + 1)

  // By default, darkness is the bottom sixteenth of the range, and glare is the top eighth.
  spec range = 1 << min(max(depth, 8), 12)
  spec dark_asked = dark_level else (range / 16 - 1)
  spec glare_asked = glare_level else (7 * range / 8)

  claim never panics

  // It accepts just those that are within the limits, can send such a group and have that buffer.
  claim succeeds
    == (2 <= width <= 65_536
      and 1 <= height <= 65_536
      and 8 <= depth <= 12
      and (band_lines is not some(lines) or (2 <= lines <= 65_536 and lines % 2 == 0))
      and 0 <= dark_asked < glare_asked < range
      and payload <= 1 << 24
      and buffer_bytes <= 1 << 24
      and fitting >= 1
      and buffer_bytes >= needed)

  // It's the one that was asked for, and its worst error is no worse than the cable forces.
  claim if succeeds {
    (result.width, result.height, result.depth, result.mosaic) == (width, height, depth, mosaic)
      and (result.slot_bytes, result.buffer_bytes) == (slot_bytes, buffer_bytes)
      and result.band_lines == band_lines
      and result.dark_level == dark_asked
      and result.glare_level == glare_asked
      and result.payload_bytes == payload
      and result.sure_width == min(fitting, depth)
  }

  // The size that a failure asks for is the least that would do.
  claim if fails :cable_too_slow(least) {
    least_payload = least - (slot_bytes - payload)
    slot_bytes < least and 8 * (least_payload - 1) < 21 * ((width + 15) / 16) <= 8 * least_payload
  }

  claim if fails :buffer_too_small(least) { buffer_bytes < least and least == needed <= 384 }

  // And one for a slot that's too large gives the largest that would.
  claim if fails :cable_too_fast(most) {
    slot_bytes > most and most - (slot_bytes - payload) == 1 << 24
  }

  if not 2 <= width <= max_side { fail :bad_width }
  if not 1 <= height <= max_side { fail :bad_height }
  if not 8 <= depth <= 12 { fail :bad_depth }

  var band: BandLines? = none
  if band_lines is some(lines) { band = BandLines.of(lines) else fail :bad_band }

  white = (1 << depth) - 1
  dark = dark_level else default_dark_level(depth)
  glare = glare_level else default_glare_level(depth)
  if not 0 <= dark < glare <= white { fail :bad_levels(dark, glare, white) }

  groups = groups_in(width)
  guard = if band is none { 0 } else { guard_bytes }
  least_slot = guard + (groups * fixed_bits(1)).ceil_div(8)
  if slot_bytes < least_slot { fail :cable_too_slow(least_slot) }
  payload_bytes = slot_bytes - guard
  if payload_bytes > max_bytes { fail :cable_too_fast(guard + max_bytes) }

  sure_width = min(depth, (8 * payload_bytes / groups - zone_bits - header_bits) / group_size)
  least_bytes = least_buffer(depth, sure_width)
  if buffer_bytes < least_bytes { fail :buffer_too_small(least_bytes) }
  if buffer_bytes > max_bytes { fail :buffer_too_large }

  Format {
    width,
    height,
    depth,
    mosaic,
    slot_bytes,
    buffer_bytes,
    band_lines: band,
    payload_bytes,
    dark_level: u16(dark),
    glare_level: u16(glare),
    sure_width,
  }
}

pub fn Format.is_guarded(self) -> Bool { @band_lines is not none }

// It makes no difference whether they were given.
pub fn Format.has_default_levels(self) -> Bool {
  @dark_level == default_dark_level(@depth) and @glare_level == default_glare_level(@depth)
}

// No line is predicted from another band. An unguarded frame is all one band.
pub fn Format.band_height(self) -> BandLines { @band_lines else max_side }

// How many groups a line has. The last one may have fewer pixels than the others.
pub fn Format.group_count(self) -> Int {
  claim 16 * (result - 1) < @width <= 16 * result

  groups_in(@width)
}

// The value of a pixel that's saturated.
pub fn Format.white(self) -> u16 {
  claim result + 1 == 2.power(@depth)

  u16((1 << @depth) - 1)
}

// No group declares a larger error than this, even on pure noise.
pub fn Format.worst_error(self) -> Int {
  // It's half of the range of pixels that have the same top bits.
  claim if @sure_width == @depth { result == 0 } else { (2 * result) << @sure_width == 1 << @depth }

  (1 << (@depth - @sure_width)) / 2
}

// A line is decoded this many slots after the one that was sent as it went in. That's how long the
// cable takes to empty a full buffer.
pub fn Format.delay(self) -> Int {
  claim (result - 1) * @payload_bytes < @buffer_bytes <= result * @payload_bytes

  @buffer_bytes.ceil_div(@payload_bytes)
}

// A line's bits lie within its own slot and the `delay` slots after it, which have this many bytes.
pub fn Format.window_bytes(self) -> Int { (1 + @delay()) * @slot_bytes }

// The same, without their guards.
pub fn Format.payload_window(self) -> Int { (1 + @delay()) * @payload_bytes }

// A smaller buffer could run out of room before the tolerance had risen, and that would cost tissue
// as much as any other zone. `Controller.advance` has the proof that this one can't.
fn least_buffer(depth: Depth, sure_width: FixedWidth) -> Int { 32 * (depth - sure_width + 1) }

fn default_dark_level(depth: Depth) -> Int { (1 << depth) / 16 - 1 }

fn default_glare_level(depth: Depth) -> Int { (1 << depth) / 8 * 7 }

fn groups_in(width: Width) -> Int { (width + group_size - 1) / group_size }

// The size of a group in the fixed-width mode, if it sends `width` bits of each pixel.
pub fn fixed_bits(width: FixedWidth) -> Int { zone_bits + header_bits + group_size * width }
