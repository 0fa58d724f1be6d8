// The three lines that each end keeps, and the predictions that it makes from them.
//
// They hold the pixels as they're decoded, at the encoder too, so both ends predict alike and
// errors don't add up from line to line.

import ./format { Format, group_size }
import ./rounding { Lanes, all_up_to }

// Each line has this many spare pixels at each end, so that those at the edge have neighbors.
const margin = 2

// All ones in the lanes that are green, for a line that starts with another color and for one that
// starts with green. An `if` on the lane's number would keep the loop from being one vector.
const green_masks: [Lanes; 2] = [every_other_lane(first: 1), every_other_lane(first: 0)]

fn every_other_lane(first: Size) -> Lanes {
  var mask = [u16(0); group_size]
  for i in first..group_size by 2 { mask[i] = 0xffff }
  mask
}

// What a line is predicted from. Each line here is a whole number of groups.
pub spec data Above {
  row: Int = 0,        // in its band
  one_up: [u16] = [],  // These are empty if the band has no such line.
  two_up: [u16] = [],
}

// What's above the next line of the frame.
pub spec fn Above.next(self, line: [u16], format: Format) -> Above {
  if @row + 1 == format.band_height() { return Above {} }
  Above { row: @row + 1, one_up: line, two_up: @one_up }
}

// FORMAT.md's prediction for pixel `x`, given the pixels of the groups to its left.
pub spec fn prediction(format: Format, above: Above, left: [u16], x: Int) -> u16 {
  opaque

  if above.row < 2 {
    return left.get(left.size - 2 + x % 2) else u16(1 << (format.depth - 1))
  }

  up = neighbor(above.two_up, x)
  if format.mosaic.color_at(x % 2, above.row % 2) is :green {
    median(neighbor(above.one_up, x - 1), up, neighbor(above.one_up, x + 1))
  } else {
    median(neighbor(above.two_up, x - 2), up, neighbor(above.two_up, x + 2))
  }
}

// The predictions for the group that follows `left`.
pub spec fn next_predictions(format: Format, above: Above, left: [u16]) -> [u16] {
  opaque

  claim result.size == group_size
  claim every i in 0..group_size { result[i] == prediction(format, above, left, left.size + i) }

  range_list(0, group_size).map(i => prediction(format, above, left, left.size + i))
}

spec fn neighbor(line: [u16], x: Int) -> u16 {
  line.get(if x < 0 { x + 2 } else if x >= line.size { x - 2 } else { x }) else 0
}

spec fn median(a: u16, b: u16, c: u16) -> u16 {
  if a <= b <= c or c <= b <= a { b } else if b <= a <= c or c <= a <= b { a } else { c }
}

// Whether each margin repeats the two pixels beside it.
spec fn has_margins(line: [u16]) -> Bool {
  end = line.size - margin
  end >= 2 * margin
    and line[0] == line[2]
    and line[1] == line[3]
    and line[end] == line[end - 2]
    and line[end + 1] == line[end - 1]
}

pub type History {
  pub readonly format: Format,
  pub readonly row: Int = 0,  // of the current line, in its frame
  band_row: Size = 0,         // and in its band
  current: List<u16>,
  above: List<u16>,
  two_above: List<u16>,
}
  where 0 <= row < format.height,
    band_row <= row,
    current.size == group_size * format.group_count() + 2 * margin,
    above.size == current.size,
    two_above.size == current.size
  claim all_up_to(@current, @format.white())
  claim all_up_to(@above, @format.white()) and all_up_to(@two_above, @format.white())
  claim @current[0] == 1 << (@format.depth - 1) and @current[1] == @current[0]
  claim has_margins(@above) and has_margins(@two_above)

// The lines from earlier bands, which are still in memory, play no part.
pub spec fn History.lines_above(self) -> Above {
  end = @current.size - margin
  Above {
    row: @band_row,
    one_up: if @band_row >= 1 { @above[margin..end] } else { [] },
    two_up: if @band_row >= 2 { @two_above[margin..end] } else { [] },
  }
}

// The pixels of the current line's first so many groups.
pub spec fn History.left_of(self, group: Int) -> [u16] {
  require 0 <= group <= @format.group_count()

  @current[margin..margin + group_size * group]
}

// A pixel of the current line.
pub spec fn History.pixel(self, x: Int) -> u16 { @current.get(margin + x) else 0 }

pub fn History.new(format: Format) -> History {
  line = List.filled(group_size * format.group_count() + 2 * margin, gray(format))
  History { format, current: line, above: line, two_above: line }
}

// Copies a camera's line to the current one. A short last group is filled by repeating the last
// pixel of each color.
pub fn History.load(edit self, pixels: [u16]) {
  require pixels.size == @format.width
  proved require all_up_to(pixels, @format.white())
  claim every x in 0..pixels.size { @pixel(x) == pixels[x] }
  claim @format == old @format and @row == old @row
  claim @lines_above() == (old self).lines_above()

  @current[margin..margin + pixels.size].copy_from(pixels)
  for x in margin + pixels.size..@current.size - margin { @current[x] = @current[x - 2] }
}

pub inline fn History.get(self, group: Int) -> Lanes {
  require 0 <= group < @format.group_count()
  claim every i in 0..group_size { result[i] == @pixel(group_size * group + i) }
  claim all_up_to(result, @format.white())

  lanes_at(@current, margin + group_size * group)
}

pub inline fn History.set(edit self, group: Int, pixels: Lanes) {
  require 0 <= group < @format.group_count()
  proved require all_up_to(pixels, @format.white())
  claim every x in 0..@format.width {
    @pixel(x) == if x / group_size == group { pixels[x % group_size] } else { (old self).pixel(x) }
  }

  claim @format == old @format and @row == old @row
  claim @left_of(group + 1) == (old self).left_of(group) + pixels
  claim @lines_above() == (old self).lines_above()

  for i in 0..group_size { @current[margin + group_size * group + i] = pixels[i] }
}

// Predicts each pixel as the median of the nearest three of its color in the lines above: to the
// left, straight up and to the right. No pixel needs its neighbor in the same group, so a whole
// group is predicted at once.
pub inline fn History.predict(self, group: Int) -> Lanes {
  require 0 <= group < @format.group_count()
  claim all_up_to(result, @format.white())
  claim result == next_predictions(@format, @lines_above(), @left_of(group))

  at = margin + group_size * group
  var predictions = [u16(0); group_size]

  // A band's first two lines have no such pixels, so they repeat the last two before the group.
  if @band_row < 2 {
    even = @current[at - 2]
    odd = @current[at - 1]
    for i in 0..group_size {
      predictions[i] = if i % 2 == 0 { even } else { odd }
    }

    prove every i in 0..group_size {
      predictions[i] == prediction(@format, @lines_above(), @left_of(group), group_size * group + i)
    } by {
      unfold prediction(@format, @lines_above(), @left_of(group), group_size * group + i)
    }

    return predictions
  }

  // Greens touch at their corners. Reds and blues are two pixels apart.
  near_left = lanes_at(@above, at - 1)
  near_right = lanes_at(@above, at + 1)
  far_left = lanes_at(@two_above, at - 2)
  far_right = lanes_at(@two_above, at + 2)
  up = lanes_at(@two_above, at)
  greens = green_masks[Int(@format.mosaic.starts_green(@band_row))]
  prove every i in 0..group_size {
    greens[i] == if @format.mosaic.color_at(i % 2, @band_row % 2) is :green { 0xffff } else { 0 }
  } by {
    cases i
  }

  for i in 0..group_size {
    invariant every done in 0..i {
      predictions[done]
        == prediction(@format, @lines_above(), @left_of(group), group_size * group + done)
    }

    left = (near_left[i] & greens[i]) | (far_left[i] & ~greens[i])
    right = (near_right[i] & greens[i]) | (far_right[i] & ~greens[i])
    predictions[i] = max(min(left, right), min(max(left, right), up[i]))
    prove predictions[i]
        == prediction(@format, @lines_above(), @left_of(group), group_size * group + i) by {
      prove left == (if greens[i] == 0 { far_left[i] } else { near_left[i] })
      prove right == (if greens[i] == 0 { far_right[i] } else { near_right[i] })
      prove predictions[i] == median(left, up[i], right)
      unfold prediction(@format, @lines_above(), @left_of(group), group_size * group + i)
    }
  }

  predictions
}

// Moves on to the next line, or after the last to the next frame, which owes nothing to this one.
pub fn History.finish_line(edit self) {
  claim every x in 0..@format.width { @last_line()[x] == (old self).pixel(x) }
  claim @format == old @format and @row == (old @row + 1) % @format.height
  claim @lines_above()
    == if @row == 0 {
      Above {}
    } else {
      (old self).lines_above().next((old self).left_of(@format.group_count()), @format)
    }

  claim @last_line() == (old self).left_of(@format.group_count())[..@format.width]

  end = @current.size - margin
  for i in 0..margin {
    @current[i] = @current[margin + i]
    @current[end + i] = @current[end - 2 + i]
  }

  swap(edit @two_above, edit @above)
  swap(edit @above, edit @current)
  @current[..margin].fill(gray(@format))
  @row = (@row + 1) % @format.height
  @band_row = if @row == 0 or @band_row + 1 == @format.band_height() { 0 } else { @band_row + 1 }
}

// Skips to the first line of a band.
pub fn History.start_band(edit self, row: Int) {
  require 0 <= row < @format.height
  claim @format == old @format and @row == row and @lines_above() == Above {}

  (@row, @band_row) = (row, 0)
}

// The line that was finished last.
pub fn History.last_line(self) -> [u16] { @above[margin..margin + @format.width] }

// What a line's first group is predicted to be, if there are no lines above.
fn gray(format: Format) -> u16 { format.white() / 2 + 1 }

inline fn lanes_at(line: [u16], at: Int) -> Lanes {
  require 0 <= at <= line.size - group_size

  var lanes = [u16(0); group_size]
  for i in 0..group_size { lanes[i] = line[at + i] }
  lanes
}
