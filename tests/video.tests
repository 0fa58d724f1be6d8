// Helpers that film a video through an encoder, and play a cable's bytes to a decoder.

import ./samples { Picture, cable_format, scene_lines }
import ../thinwire { Decoder, Encoder, Format, Group, Received, Zone }

// A line that's kept. A lost one has no frame, pixels or groups.
pub data Kept { frame: Int? = none, row: Int, pixels: List<u16> = [], groups: List<Group> = [] }

pub fn keep(received: Received) -> Kept {
  match received {
    :decoded(line) => Kept {
      frame: line.frame,
      row: line.row,
      pixels: copy line.pixels,
      groups: copy line.groups,
    }
    :lost(row) => Kept { row }
  }
}

pub fn lost_rows(first: Int, last: Int) -> List<Kept> {
  List.filled_by(last - first + 1, i => Kept { row: first + i })
}

// What the camera measured, what `encode` returned, and each line as `last_line` gave it.
pub data Video { camera: List<List<u16>>, cable: List<u8>, promised: List<Kept> }

pub fn film(format: Format, pictures: [Picture]) -> Video {
  film_lines(format, pictures.flat_map(picture => picture.lines(format)))
}

pub fn film_lines(format: Format, take camera: List<List<u16>>) -> Video {
  var encoder = Encoder.new(format), cable = List<u8>(), promised = List<Kept>()
  for i, pixels in camera {
    bytes = encoder.encode(pixels)
    slots = if (i + 1) % format.height == 0 { 1 + format.delay() } else { 1 }
    expect bytes.size == slots * format.slot_bytes
    cable.extend(bytes)
    promised.push(keep(:decoded(encoder.last_line() else panic("a line was just coded"))))
    expect promised[i].frame == if format.is_guarded() { some(i / format.height) } else { none }
  }

  Video { camera, cable, promised }
}

// A new encoder codes so many frames of the tunnel.
pub fn tunnel(format: Format = cable_format(), frames: Int = 3, first_frame: Int = 0) -> Video {
  film_lines(format, scene_lines(:tunnel, format, frames, first_frame))
}

pub fn decode_all(format: Format, cable: [u8], piece_size: Int) -> List<Kept> {
  var decoder = Decoder.new(format), lines = List<Kept>()
  for piece in cable.chunks(piece_size) {
    decoder.decode(piece, received => lines.push(keep(received)))
  }

  lines
}

// Gives a decoder one of a cable's slots, and expects just the row that's due with its last byte.
pub fn line_with_slot(edit decoder: Decoder, cable: [u8], slot: Int) -> Kept? {
  format = copy decoder.format
  (start, end) = (slot * format.slot_bytes, (slot + 1) * format.slot_bytes)
  var lines = List<Kept>()
  decoder.decode(cable[start..end - 1], _ => panic("a line came before its slot's last byte"))
  decoder.decode(cable[end - 1..end], received => lines.push(keep(received)))
  row = slot % (format.height + format.delay()) - format.delay()
  expect lines.map(line => line.row) == if row < 0 { [] } else { [row] }
  lines.pop()
}

// Returns the lines that arrive, which have to be all of them, as the encoder promised.
pub fn send_frame(format: Format, camera: [List<u16>]) -> List<Kept> {
  video = film_lines(format, copy camera)
  lines = decode_all(format, video.cable, 999)
  expect lines == video.promised and lines.size == format.height
  lines
}

pub fn zones_of(lines: [Kept]) -> List<Zone> {
  lines.flat_map(line => line.groups.map(group => group.zone))
}
