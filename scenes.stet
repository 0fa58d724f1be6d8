// Synthetic scenes, as a camera with a color mosaic would measure them.

pub module

import ./thinwire { Color, Format }

pub type Scene =
  | tunnel    // the inside of a wet, folded tube, with glints and a dark far end
  | chart     // color bars, a gray ramp and ever finer stripes, all with hard edges
  | noise     // every pixel is random
  | checkers  // every pixel is black or white, and unlike its neighbors of the same color
  | burst     // the tunnel, with a band of noise across its middle

// Returns one line of a scene. The same arguments always give the same pixels. From one frame to
// the next, the noise changes and the camera moves down the tunnel.
pub fn Scene.line(self, format: Format, row: Int, frame: Int = 0) -> List<u16> {
  require 0 <= row < format.height

  white = format.white()
  v = (F64(row) + 0.5) / F64(format.height)
  List.filled_by(format.width, x => {
    u = (F64(x) + 0.5) / F64(format.width)
    color = format.mosaic.color_at(x, row)
    random = hash(x, row, frame)
    match self {
      :noise => u16.wrap(random) & white
      :burst if 0.45 <= v < 0.55 => u16.wrap(random) & white
      :tunnel | :burst => measure(tunnel_light(u, v, F64(frame), color), random, white)
      :chart => measure(chart_light(u, v, color), random, white)
      :checkers => if (x / 2 + row / 2) % 2 == 0 { 0 } else { white }
    }
  })
}

// The light of one color at a point, where u and v run from 0 to 1 and a light of 1 saturates.
fn tunnel_light(u: F64, v: F64, time: F64, color: Color) -> F64 {
  across = u - 0.58
  down = v - 0.44
  bend = 0.25 * smooth_noise(3.0 * u, 3.0 * v, seed: 1)
  radius = (across * across + down * down).sqrt() * (0.9 + bend) + 0.01

  // The lamp is beside the lens, so the far end is dark. Folds crowd together toward it.
  fold = (9.0 * radius.ln() - 0.3 * time).sin()
  lamp = smooth_step(0.06, 0.6, radius) * (0.78 + 0.22 * fold)

  // Vessels follow the contour lines of some smooth noise, and absorb green and blue the most.
  contour = smooth_noise(7.0 * u, 7.0 * v, 2) + 0.2 * smooth_noise(23.0 * u, 23.0 * v, 3) - 0.6
  vessel = 1.0 - smooth_step(0.0, 0.04, contour.abs())
  tissue = match color {
    :red => 0.85 - 0.2 * vessel
    :green => 0.36 - 0.17 * vessel
    :blue => 0.27 - 0.11 * vessel
  }

  // The wet crests of the nearer folds mirror the lamp.
  wet = smooth_noise(9.0 * u, 9.0 * v, 4) * (0.5 + 0.5 * fold) * smooth_step(0.15, 0.4, radius)
  0.012 + lamp * tissue + 0.93 * smooth_step(0.6, 0.74, wet)
}

fn chart_light(u: F64, v: F64, color: Color) -> F64 {
  if v >= 0.7 {
    return if (150.0 * u * u).sin() > 0.0 { 0.8 } else { 0.05 }
  }

  if v >= 0.45 { return u }

  // The bars are white, yellow, cyan, green, magenta, red, blue and black.
  bar = (8.0 * u).to_int_clamped(0, 7)
  is_lit = match color {
    :red => bar % 4 < 2
    :green => bar < 4
    :blue => bar % 2 == 0
  }

  if is_lit { 0.92 } else { 0.03 }
}

// Adds a sensor's noise, which grows with the light, and saturates as a sensor does.
fn measure(light: F64, random: u64, white: u16) -> u16 {
  // The sum of two even draws has a standard deviation of 0.41.
  jitter = (F64(random & 0xffff) + F64((random >> 16) & 0xffff)) / 65_535.0 - 1.0
  level = light + jitter / 0.41 * (0.0015 + 0.006 * light.sqrt())
  u16((level * F64(white)).round().to_int_clamped(0, white))
}

// Varies smoothly from 0 to 1, with about one bump in each unit square.
fn smooth_noise(u: F64, v: F64, seed: Int) -> F64 {
  x = u.to_int() else panic("the point is in the picture")
  y = v.to_int() else panic("the point is in the picture")
  across = smooth_step(0.0, 1.0, u - F64(x))
  top = mix(corner(x, y, seed), corner(x + 1, y, seed), across)
  bottom = mix(corner(x, y + 1, seed), corner(x + 1, y + 1, seed), across)
  mix(top, bottom, smooth_step(0.0, 1.0, v - F64(y)))
}

fn corner(x: Int, y: Int, seed: Int) -> F64 { F64(hash(x, y, seed) >> 48) / 65_535.0 }

fn mix(a: F64, b: F64, share: F64) -> F64 { a + (b - a) * share }

// Rises smoothly from 0 to 1 as x goes from low to high.
fn smooth_step(low: F64, high: F64, x: F64) -> F64 {
  t = ((x - low) / (high - low)).clamp(0.0, 1.0)
  t * t * (3.0 - 2.0 * t)
}

fn hash(x: Int, y: Int, seed: Int) -> u64 {
  var bits = u64.wrap(x) +% (u64.wrap(y) <<% 20) +% (u64.wrap(seed) <<% 40) +% 0x9e37_79b9_7f4a_7c15
  bits = (bits ^ (bits >> 30)) *% 0xbf58_476d_1ce4_e5b9
  bits = (bits ^ (bits >> 27)) *% 0x94d0_49bb_1331_11eb
  bits ^ (bits >> 31)
}
