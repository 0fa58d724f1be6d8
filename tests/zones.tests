// Each group's zone is that of what the camera measured.

import ../scenes { Scene }
import ../thinwire { Decoder, Encoder, Format, Line, Zone }

fn zones_of(line: Line) -> List<Zone> { line.groups.map(group => group.zone) }

// Sends a frame, and returns each line's zones, which both ends have to agree on.
fn zones_sent(format: Format, camera: fn(Int) -> List<u16>) -> List<List<Zone>> {
  var encoder = Encoder.new(format), decoder = Decoder.new(format)
  var near = List<List<Zone>>(), far = List<List<Zone>>()
  for row in 0..format.height {
    decoder.decode(encoder.encode(camera(row)), received => {
      if received is :decoded(line) { far.push(zones_of(line)) }
    })

    near.push(zones_of(encoder.last_line() else panic("a line was just coded")))
  }

  expect far == near
  far
}

test "tissue below darkness or glare is told from it at once, even when the buffer is full" {
  (slot_bytes, upper, zone, lower) =
    each((200, u16(10), Zone.darkness, u16(70)), (200, 10, :darkness, 200), (70, 1015, :glare, 760))
  format = Format.new(400, 400, 10, slot_bytes, 400)
  lines = zones_sent(format, row => {
    // Noise in the rest of the line keeps the buffer nearly full.
    var pixels = Scene.noise.line(format, row)
    pixels[352..].fill(if row < 20 { upper } else { lower })
    pixels
  })

  for row, zones in lines {
    expect zones[22..] == [if row < 20 { zone } else { Zone.tissue }; 3]
  }
}

test "one pixel past a threshold makes its group tissue, from the first line on" {
  var pixels = List<u16>()
  for (value, count) in [(63, 31), (64, 1), (896, 31), (895, 1), (0, 8), (1023, 8)] {
    pixels.grow_by(count, u16(value))
  }

  zones: List<Zone> = [:darkness, :tissue, :glare, :tissue, :tissue]
  expect zones_sent(Format.new(80, 4, 10, 40, 600), _ => pixels) == List.filled(4, zones)
}

test "the pixels that fill a short last group don't count" {
  (last, zone) = each((u16(10), Zone.darkness), (1000, :glare))
  pixels = List.filled(16, u16(500)) + [last]
  zones: List<Zone> = [:tissue, zone]
  expect zones_sent(Format.new(17, 3, 10, 16, 600), _ => pixels) == List.filled(3, zones)
}

test "the tunnel and the chart have so many groups of tissue, glare and darkness" {
  (scene, counts) = each((Scene.tunnel, [9004, 131, 865]), (:chart, [7535, 1255, 1210]))
  format = Format.new(400, 400, 10, 200, 400)
  found = zones_sent(format, row => scene.line(format, row)).flat_map(zones => zones)
  expect Zone.all.map(zone => found.count(other => other == zone)) == counts
}
