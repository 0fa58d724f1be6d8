// Each group's zone is that of what the camera measured.

import ./samples { cable_format, line_of_runs, scene_lines }
import ./video { send_frame, zones_of }
import ../scenes { Scene }
import ../thinwire { Format, Zone }

test "tissue below darkness or glare is told from it at once, even when the buffer is full" {
  (slot_bytes, upper, zone, lower) =
    each((200, u16(10), Zone.darkness, u16(70)), (200, 10, :darkness, 200), (70, 1015, :glare, 760))
  format = Format.new(400, 400, 10, slot_bytes, 400)

  // Noise in the rest of the line keeps the buffer nearly full.
  var camera = scene_lines(:noise, format)
  for row in 0..400 {
    camera[row][352..].fill(if row < 20 { upper } else { lower })
  }

  for row, line in send_frame(format, camera) {
    expect zones_of([line])[22..] == [if row < 20 { zone } else { Zone.tissue }; 3]
  }
}

test "one pixel past a threshold makes its group tissue, from the first line on" {
  pixels = line_of_runs([(63, 31), (64, 1), (896, 31), (895, 1), (0, 8), (1023, 8)])
  zones: List<Zone> = [:darkness, :tissue, :glare, :tissue, :tissue]
  lines = send_frame(Format.new(80, 4, 10, 40, 600), List.filled(4, pixels))
  expect lines.map(line => zones_of([line])) == List.filled(4, zones)
}

test "the pixels that fill a short last group don't count" {
  (last, zone) = each((u16(10), Zone.darkness), (1000, :glare))
  pixels = List.filled(16, u16(500)) + [last]
  zones: List<Zone> = [:tissue, zone]
  lines = send_frame(Format.new(17, 3, 10, 16, 600), List.filled(3, pixels))
  expect lines.map(line => zones_of([line])) == List.filled(3, zones)
}

test "the tunnel and the chart have so many groups of tissue, glare and darkness" {
  (scene, counts) = each((Scene.tunnel, [9004, 131, 865]), (:chart, [7535, 1255, 1210]))
  format = cable_format(band_lines: none)
  found = zones_of(send_frame(format, scene_lines(scene, format)))
  expect Zone.all.map(zone => found.count(other => other == zone)) == counts
}
