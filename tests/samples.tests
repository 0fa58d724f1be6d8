// The formats and pictures that tests share.

import random
import ../scenes { Scene }
import ../thinwire { Depth, Format, Mosaic }

// The README's cable.
pub fn cable_format(
  band_lines: Int? = 16,
  buffer_bytes: Int = 400,
  mosaic: Mosaic = :rggb,
) -> Format {
  Format.new(400, 400, 10, 200, buffer_bytes, mosaic, band_lines)
}

// The same cable, with either level or both.
pub fn with_levels(dark: Int?, glare: Int?, band_lines: Int?) -> Format {
  Format.new(400, 400, 10, 200, 400, :rggb, band_lines, dark, glare)
}

// A generated format, small enough to run many of, and with a buffer that fills.
pub data Setup {
  width: Int where 2 <= it <= 70,
  height: Int where 1 <= it <= 30,
  depth: Depth,
  mosaic: Mosaic,
  extra_slot_bytes: Int where 0 <= it <= 120,  // beyond the least that's allowed
  extra_buffer_bytes: Int where 0 <= it <= 200,
  levels: Levels,
}

// `near` puts the glare level just above the dark one, where any error could confuse them.
pub type Levels = defaults | any_two(dark: u16, gap: u16) | near(dark: u16, gap: u8)

fn Levels.at_depth(self, depth: Depth) -> (Int?, Int?) {
  (first, beyond) = match self {
    :defaults => return (none, none)
    :any_two(dark, gap) => (Int(dark), Int(gap))
    :near(dark, gap) => (Int(dark), Int(gap) % 4)
  }

  white = 2.pow(depth) - 1
  dark_level = first % white
  (dark_level, dark_level + 1 + beyond % (white - dark_level))
}

pub fn Setup.format(self) -> Format {
  groups = @width.ceil_div(16)
  slot_bytes = (21 * groups).ceil_div(8) + @extra_slot_bytes
  buffer_bytes = least_buffer(@width, @depth, slot_bytes) + @extra_buffer_bytes
  (dark, glare) = @levels.at_depth(@depth)
  Format.new(@width, @height, @depth, slot_bytes, buffer_bytes, @mosaic, none, dark, glare)
}

// The same kinds of format, with a guard added to each slot. A band may be taller than the frame.
pub data GuardedSetup { setup: Setup, half_band: Int where 1 <= it <= 16 }

pub fn GuardedSetup.format(self) -> Format { guarded(@setup.format(), 2 * @half_band) }

pub fn guarded(plain: Format, band_lines: Int) -> Format {
  (slot_bytes, buffer_bytes) = (plain.slot_bytes + 16, plain.buffer_bytes)
  Format.new(
    plain.width,
    plain.height,
    plain.depth,
    slot_bytes,
    buffer_bytes,
    plain.mosaic,
    band_lines,
    Int(plain.dark_level),
    Int(plain.glare_level),
  )
}

// The size that `Format.new` asks for, if it's offered no buffer at all.
pub fn least_buffer(width: Int, depth: Int, slot_bytes: Int) -> Int {
  _ = Format.new(width, 1, depth, slot_bytes, 0) catch :buffer_too_small(least) { return least }
  panic("a format was accepted with no buffer")
}

pub type Picture = scene(Scene) | patches(seed: u32)

pub fn Picture.lines(self, format: Format) -> List<List<u16>> {
  match self {
    :scene(scene) => scene_lines(scene, format)
    :patches(seed) => patches(format, seed)
  }
}

pub fn scene_lines(
  scene: Scene,
  format: Format,
  frames: Int = 1,
  first_frame: Int = 0,
) -> List<List<u16>> {
  List.filled_by(frames * format.height, i => {
    scene.line(format, i % format.height, first_frame + i / format.height)
  })
}

// A line of runs, each of so many pixels with one value.
pub fn line_of_runs(runs: [(Int, Int)]) -> List<u16> {
  runs.flat_map(((value, count)) => List.filled(count, u16(value)))
}

// Patches that are black, white, gray or at the edge of a zone, with any amount of noise.
fn patches(format: Format, seed: u32) -> List<List<u16>> {
  var rng = random.new(seed), lines = List<List<u16>>()
  white = Int(format.white())
  levels = [0, Int(format.dark_level), white / 2, Int(format.glare_level), white]
  var bases = List.filled(format.width, 0), spreads = List.filled(format.width, 0)
  for row in 0..format.height {
    for start in 0..format.width by 24 {
      if row > 0 and rng.below(4) > 0 { continue }
      end = min(start + 24, format.width)
      bases[start..end].fill(levels[rng.below(5)])
      spreads[start..end].fill(2.pow(rng.below(format.depth + 1)) / 2)
    }

    lines.push(List.filled_by(format.width, x => {
      u16((bases[x] + rng.below(2 * spreads[x] + 1) - spreads[x]).clamp(0, white))
    }))
  }

  lines
}
