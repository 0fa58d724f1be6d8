// Draws a frame for people to look at: the decoded picture, and beside it a map of its groups.

import thinwire { Format, Group, Line, group_size }

pub type Picture { format: Format, pixels: List<u16>, groups: List<Group> }

pub fn Picture.new(format: Format) -> Picture { Picture { format, pixels: [], groups: [] } }

pub fn Picture.add(edit self, line: Line) {
  @pixels.extend(line.pixels)
  @groups.extend(line.groups)
}

// Returns a PPM file. All of the frame's lines have to have been added.
pub fn Picture.to_ppm(self) -> List<u8> {
  var file = concat(["P6 {2 * @format.width} {@format.height} 255\n"])
  for y in 0..@format.height {
    for x in 0..@format.width { file.extend(@color_at(x, y)) }
    for x in 0..@format.width {
      file.extend(map_color(@groups[y * @format.group_count() + x / group_size], @format))
    }
  }

  file
}

// Each color is the mean of its pixels in the three by three square, brightened for a screen.
fn Picture.color_at(self, x: Int, y: Int) -> [u8; 3] {
  var sums = [0; 3], counts = [0; 3]
  for near_y in max(y - 1, 0)..min(y + 2, @format.height) {
    for near_x in max(x - 1, 0)..min(x + 2, @format.width) {
      color = Int(@format.mosaic.color_at(near_x, near_y))
      sums[color] += @pixels[near_y * @format.width + near_x]
      counts[color] += 1
    }
  }

  var rgb = [u8(0); 3]
  for color, count in counts {
    if count == 0 { continue }  // A frame of one line lacks a color.
    rgb[color] = to_byte((F64(sums[color]) / F64(count * @format.white())).pow(0.55))
  }

  rgb
}

// A group is brighter the larger its declared error. Tissue is gray, glare yellow, darkness blue,
// and the fixed-width mode red.
fn map_color(group: Group, format: Format) -> [u8; 3] {
  share = F64(group.max_error + 1).ln() / F64(format.worst_error() + 2).ln()
  light = to_byte(0.1 + 0.9 * share)
  if group.mode is :fixed_width { return [light, light / 5, light / 5] }
  match group.zone {
    :tissue => [light, light, light]
    :glare => [light, light, 0]
    :darkness => [light / 4, light / 2, light]
  }
}

fn to_byte(share: F64) -> u8 { u8((255.0 * share).round().to_int_clamped(0, 255)) }
