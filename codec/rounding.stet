// Turns a group's pixels into small codes, and the codes back into pixels that are nearly the same.
//
// Each loop here is one vector operation, once it's inlined into a `simd fn`.

import ./controller { Tolerance }
import ./format { Depth, FixedWidth, group_size }

// One number for each pixel of a group.
pub type Lanes = [u16; group_size]

// For each tolerance, nearly 2^16 divided by its step. Vectors can multiply, but not divide.
const reciprocals: List<u16> = List.filled_by(1025, tolerance => u16(65_535 / (2 * tolerance + 1)))

pub spec fn is_within(a: Int, b: Int, error: Int) -> Bool { a - error <= b <= a + error }

pub spec fn all_up_to(pixels: [u16], white: Int) -> Bool {
  every pixel in pixels { pixel <= white }
}

// Whether the code stands for a miss that brings the prediction within the tolerance of the pixel.
pub spec fn is_code_for(code: Int, pixel: Int, prediction: Int, tolerance: Int) -> Bool {
  distance = (code + 1) / 2 * (2 * tolerance + 1)
  landing = if code % 2 == 1 { prediction - distance } else { prediction + distance }
  code <= 8190 and is_within(pixel, landing, tolerance)
}

// Rounds each pixel's miss to a whole number of steps, where a step is twice the tolerance and one.
// The misses of 0, -1, 1, -2, 2… steps have the codes 0, 1, 2, 3, 4…
pub inline fn round_misses(pixels: Lanes, predictions: Lanes, tolerance: Tolerance) -> Lanes {
  proved require all_up_to(pixels, 4095) and all_up_to(predictions, 4095)
  claim every i in 0..group_size { is_code_for(result[i], pixels[i], predictions[i], tolerance) }

  reciprocal = reciprocals[tolerance]
  var codes = [u16(0); group_size]
  for i in 0..group_size {
    codes[i] = round_miss(pixels[i], predictions[i], tolerance, reciprocal)
  }

  codes
}

pub inline fn add_misses(
  codes: Lanes,
  predictions: Lanes,
  tolerance: Tolerance,
  white: u16,
) -> Lanes {
  claim every i in 0..group_size {
    result[i] == add_miss(codes[i], predictions[i], tolerance, white)
  }

  var pixels = [u16(0); group_size]
  for i in 0..group_size {
    pixels[i] = add_miss(codes[i], predictions[i], tolerance, white)
  }

  pixels
}

// Whether each code could be the miss of a real pixel.
pub inline fn are_possible(codes: Lanes, tolerance: Tolerance, white: u16) -> Bool {
  var largest = u16(0)
  for i in 0..group_size { largest = max(largest, codes[i]) }
  (Int(largest) + 1) / 2 * (2 * tolerance + 1) <= white + tolerance
}

// The fixed-width mode sends the top `width` bits of each pixel.
pub inline fn top_bits(pixels: Lanes, depth: Depth, width: FixedWidth) -> Lanes {
  require width <= depth

  var codes = [u16(0); group_size]
  for i in 0..group_size { codes[i] = pixels[i] >> (depth - width) }
  codes
}

// Returns the middle of the range of pixels that have those top bits.
pub inline fn from_top_bits(codes: Lanes, depth: Depth, width: FixedWidth) -> Lanes {
  require width <= depth

  half = u16(fixed_error(depth, width))
  var pixels = [u16(0); group_size]
  for i in 0..group_size { pixels[i] = (codes[i] <<% (depth - width)) | half }
  pixels
}

pub inline fn fixed_error(depth: Depth, width: FixedWidth) -> Int {
  require width <= depth

  (1 << (depth - width)) / 2
}

// Nothing here wraps for pixels of 12 bits. The wrapping operators keep guards out of the vectors.
inline fn round_miss(pixel: u16, prediction: u16, tolerance: Tolerance, reciprocal: u16) -> u16 {
  proved require pixel <= 4095 and prediction <= 4095 and reciprocal == 65_535 / (2 * tolerance + 1)
  claim is_code_for(result, pixel, prediction, tolerance)

  step = u16(2 * tolerance + 1)
  distance = (max(pixel, prediction) -% min(pixel, prediction)) +% u16(tolerance)
  steps = divide(distance, step, reciprocal)
  if pixel < prediction { (steps +% steps).saturating_sub(1) } else { steps +% steps }
}

inline fn divide(n: u16, step: u16, reciprocal: u16) -> u16 {
  proved require step > 0 and reciprocal == 65_535 / step
  claim result * step <= n < (result + 1) * step

  // The reciprocal was rounded down, so this quotient may be one too small.
  estimate = u16.wrap((u32(n) *% u32(reciprocal)) >> 16)
  prove 65_536 - step <= reciprocal * step <= 65_535
  prove estimate * 65_536 <= n * reciprocal < (estimate + 1) * 65_536
  prove n < (estimate + 2) * step
  if n -% estimate *% step >= step { estimate +% 1 } else { estimate }
}

// Rounding can overshoot black or white, and the real pixel is then nearer to that end.
inline fn add_miss(code: u16, prediction: u16, tolerance: Tolerance, white: u16) -> u16 {
  distance = ((code +% 1) >> 1) *% u16(2 * tolerance + 1)
  if code & 1 == 1 {
    prediction.saturating_sub(distance)
  } else {
    min(prediction +% distance, white)
  }
}
