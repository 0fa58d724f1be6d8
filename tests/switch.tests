// A cable that switches between encoders that are in step, so that their slots' numbers run on.

import ./link { Kept, Video, decode_all, film_lines, keep }
import ../scenes { Scene }
import ../thinwire { Decoder, Format }

// A new encoder codes one frame of the tunnel.
fn tunnel(format: Format, frame: Int) -> Video {
  film_lines(format, List.filled_by(400, row => Scene.tunnel.line(format, row, frame)))
}

test "after a switch, the rows from the next band on are the second encoder's" {
  (slot, last_of_first, next_band) = each((267, 263, 272), (123, 119, 128), (272, 268, 272))
  format = Format.new(400, 400, 10, 200, 400, band_lines: 16)
  (first, second) = (tunnel(format, 0), tunnel(format, 1))
  lines = decode_all(format, concat([first.cable[..200 * slot], second.cable[200 * slot..]]), 999)
  expect lines.map(line => line.row) == List.filled_by(400, row => row)
  for row in 0..=last_of_first { expect lines[row] == first.promised[row] }
  for row in next_band..400 { expect lines[row] == second.promised[row] }
}

test "so they are after a switch at any slot of the tunnel, and every line is on time" {
  set_time_limit(120s)
  (band_lines, buffer_bytes, delay) = each((16, 400, 3), (2, 400, 3), (16, 4000, 22))
  format = Format.new(400, 400, 10, 200, buffer_bytes, band_lines: band_lines)
  (first, second) = (tunnel(format, 0), tunnel(format, 1))
  var before = Decoder.new(format)
  for switch in 1..400 + delay {
    if line_with_slot(edit before, first, switch - 1) is some(line) {
      expect line == first.promised[line.row]
    }

    var decoder = copy before
    for slot in switch..400 + delay {
      if line_with_slot(edit decoder, second, slot) is some(line)
          and line.row / band_lines * band_lines >= switch {
        expect line == second.promised[line.row]
      }
    }
  }
}

// Gives a decoder one of a video's slots, and expects just the row that's due with its last byte.
fn line_with_slot(edit decoder: Decoder, video: Video, slot: Int) -> Kept? {
  format = copy decoder.format
  (start, end) = (slot * format.slot_bytes, (slot + 1) * format.slot_bytes)
  var lines = List<Kept>()
  decoder.decode(video.cable[start..end - 1], _ => panic("a line came before its slot's last byte"))
  decoder.decode(video.cable[end - 1..end], received => lines.push(keep(received)))
  row = slot % (format.height + format.delay()) - format.delay()
  expect lines.map(line => line.row) == if row < 0 { [] } else { [row] }
  lines.pop()
}
