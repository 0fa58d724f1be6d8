// Turns a group's pixels into small codes, and the codes back into pixels that are nearly the same.
//
// Each loop here is one vector operation, once it's inlined into a `simd fn`.

import ./controller { Tolerance }
import ./format { Depth, FixedWidth, group_size }

// One number for each pixel of a group.
pub type Lanes = [u16; group_size]

// For each tolerance, nearly 2^16 divided by its step. Vectors can multiply, but not divide.
const reciprocals: List<u16> = List.filled_by(1025, tolerance => u16(65_535 / (2 * tolerance + 1)))

pub spec fn is_within(a: Int, b: Int, error: Int) -> Bool { a - error <= b <= a + error }

pub spec fn all_up_to(pixels: [u16], white: Int) -> Bool {
  every pixel in pixels { pixel <= white }
}

// Whether the code stands for a miss that brings the prediction within the tolerance of the pixel.
pub spec fn is_code_for(code: Int, pixel: Int, prediction: Int, tolerance: Int) -> Bool {
  distance = (code + 1) / 2 * (2 * tolerance + 1)
  landing = if code % 2 == 1 { prediction - distance } else { prediction + distance }
  code <= 8190 and is_within(pixel, landing, tolerance)
}

// Whether the code stands for a miss that a real pixel could have.
pub spec fn is_possible(code: Int, tolerance: Int, white: Int) -> Bool {
  (code + 1) / 2 * (2 * tolerance + 1) <= white + tolerance
}

// The pixel that a predicted group's code stands for.
pub spec fn pixel_for_code(code: Int, prediction: Int, tolerance: Int, white: u16) -> u16 {
  opaque

  distance = (code + 1) / 2 * (2 * tolerance + 1)
  landing = if code % 2 == 1 { prediction - distance } else { prediction + distance }
  u16(min(max(landing, 0), Int(white)))
}

// The pixel that a fixed-width group's top bits stand for.
pub spec fn pixel_for_top(top: Int, depth: Depth, width: FixedWidth) -> u16 {
  opaque

  unit = 1 << max(depth - width, 0)
  u16((top * unit + unit / 2).floor_mod(1 << 16))
}

// Rounds each pixel's miss to a whole number of steps, where a step is twice the tolerance and one.
// The misses of 0, -1, 1, -2, 2… steps have the codes 0, 1, 2, 3, 4…
pub inline fn round_misses(pixels: Lanes, predictions: Lanes, tolerance: Tolerance) -> Lanes {
  proved require all_up_to(pixels, 4095) and all_up_to(predictions, 4095)
  claim every i in 0..group_size { is_code_for(result[i], pixels[i], predictions[i], tolerance) }

  reciprocal = reciprocals[tolerance]
  var codes = [u16(0); group_size]
  for i in 0..group_size {
    codes[i] = round_miss(pixels[i], predictions[i], tolerance, reciprocal)
  }

  codes
}

pub inline fn add_misses(
  codes: Lanes,
  predictions: Lanes,
  tolerance: Tolerance,
  white: u16,
) -> Lanes {
  claim if all_up_to(predictions, white) { all_up_to(result, white) }
  claim every i in 0..group_size {
    if is_possible(codes[i], tolerance, white) and predictions[i] <= white <= 4095 {
      result[i] == pixel_for_code(codes[i], predictions[i], tolerance, white)
    }
  }

  var pixels = [u16(0); group_size]
  for i in 0..group_size {
    pixels[i] = add_miss(codes[i], predictions[i], tolerance, white)
  }

  pixels
}

// Whether each code could be the miss of a real pixel.
pub inline fn are_possible(codes: Lanes, tolerance: Tolerance, white: u16) -> Bool {
  claim result == every i in 0..group_size { is_possible(codes[i], tolerance, white) }

  var largest = u16(0)
  for i in 0..group_size { largest = max(largest, codes[i]) }
  (Int(largest) + 1) / 2 * (2 * tolerance + 1) <= white + tolerance
}

// The fixed-width mode sends the top `width` bits of each pixel.
pub inline fn top_bits(pixels: Lanes, depth: Depth, width: FixedWidth) -> Lanes {
  require width <= depth
  claim every i in 0..group_size { result[i] == pixels[i] >> (depth - width) }

  var codes = [u16(0); group_size]
  for i in 0..group_size { codes[i] = pixels[i] >> (depth - width) }
  codes
}

// Returns the middle of the range of pixels that have those top bits.
pub inline fn from_top_bits(codes: Lanes, depth: Depth, width: FixedWidth) -> Lanes {
  require width <= depth
  claim every i in 0..group_size {
    if codes[i] < 1 << width { result[i] == pixel_for_top(codes[i], depth, width) }
  }

  claim if every code in codes { code < 1 << width } { all_up_to(result, (1 << depth) - 1) }

  half = u16(fixed_error(depth, width))
  var pixels = [u16(0); group_size]
  for i in 0..group_size { pixels[i] = (codes[i] <<% (depth - width)) | half }

  pixels
}

pub inline fn fixed_error(depth: Depth, width: FixedWidth) -> Int {
  require width <= depth

  (1 << (depth - width)) / 2
}

// Nothing here wraps for pixels of 12 bits. The wrapping operators keep guards out of the vectors.
inline fn round_miss(pixel: u16, prediction: u16, tolerance: Tolerance, reciprocal: u16) -> u16 {
  proved require pixel <= 4095 and prediction <= 4095 and reciprocal == 65_535 / (2 * tolerance + 1)
  claim is_code_for(result, pixel, prediction, tolerance)

  step = u16(2 * tolerance + 1)
  distance = (max(pixel, prediction) -% min(pixel, prediction)) +% u16(tolerance)
  steps = divide(distance, step, reciprocal)
  if pixel < prediction { (steps +% steps).saturating_sub(1) } else { steps +% steps }
}

inline fn divide(n: u16, step: u16, reciprocal: u16) -> u16 {
  proved require step > 0 and reciprocal == 65_535 / step
  claim result * step <= n < (result + 1) * step

  // The reciprocal was rounded down, so this quotient may be one too small.
  estimate = u16.wrap((u32(n) *% u32(reciprocal)) >> 16)
  prove 65_536 - step <= reciprocal * step <= 65_535
  prove estimate * 65_536 <= n * reciprocal < (estimate + 1) * 65_536
  prove n < (estimate + 2) * step
  if n -% estimate *% step >= step { estimate +% 1 } else { estimate }
}

// Rounding can overshoot black or white, and the real pixel is then nearer to that end.
inline fn add_miss(code: u16, prediction: u16, tolerance: Tolerance, white: u16) -> u16 {
  claim if prediction <= white { result <= white }
  claim if is_possible(code, tolerance, white) and prediction <= white <= 4095 {
    result == pixel_for_code(code, prediction, tolerance, white)
  }

  distance = ((code +% 1) >> 1) *% u16(2 * tolerance + 1)
  if code & 1 == 1 {
    prediction.saturating_sub(distance)
  } else {
    min(prediction +% distance, white)
  }
}

// A pixel comes back from its code within the tolerance.
pub proof fn code_comes_back(
  code: u16,
  pixel: u16,
  prediction: u16,
  tolerance: Tolerance,
  white: u16,
) {
  require is_code_for(code, pixel, prediction, tolerance), pixel <= white, prediction <= white
  claim is_possible(code, tolerance, white)
  claim is_within(pixel, pixel_for_code(code, prediction, tolerance, white), tolerance)
}

// A pixel comes back from its top bits within the fixed-width mode's error.
pub proof fn top_comes_back(pixel: u16, depth: Depth, width: FixedWidth) {
  spec top = pixel >> (depth - width)

  require width <= depth, pixel < 1 << depth

  claim top < 1 << width
  claim is_within(pixel, pixel_for_top(top, depth, width), fixed_error(depth, width))
}
