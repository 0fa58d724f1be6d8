import ../tests/model
import ../tests/samples { scene_lines }
import ../tests/video { film_lines, keep }

// A frame has 10 lines in bands of 4, and with a delay of 3 it has 13 slots.
fn small_format() -> Format { Format.new(160, 10, 8, 96, 200, band_lines: 4) }

// Gives a reader these slots of two frames of noise, which keeps the buffer busy. Returns the
// number of each line that comes out.
fn lines_from(slots: [Int]) -> List<Int> {
  format = small_format()
  noise = film_lines(format, scene_lines(:noise, format, frames: 2))
  var reader = BandReader.new(format), lines = List<Int>()
  for slot in slots {
    if not reader.add(noise.cable[96 * slot..96 * (slot + 1)]) { continue }
    line = keep(:decoded(reader.last_line()))
    line_number = slot / 13 * 10 + line.row
    expect line.row == slot % 13 - 3 and line == noise.promised[line_number]
    lines.push(line_number)
  }

  lines
}

test "it reads on from the first slot that starts a band" {
  (first_slot, first_line) = each((0, 0), (1, 4), (4, 4), (8, 8), (9, 10), (12, 10), (14, 14))
  expect lines_from(List.filled_by(26 - first_slot, i => first_slot + i))
    == List.filled_by(20 - first_line, i => first_line + i)
}

test "a slot that's missing, repeated or from another frame ends the run" {
  expect lines_from([0, 1, 2, 3, 4, each(6, 4, 18), 6, 7, 8, 9, 10, 11, 12]) == [0, 1, 8, 9]
}

test "any slots in any order give only lines that were sent" (runs: List<(u8, u8)>) {
  _ = lines_from(
    runs.flat_map(((first, count)) => List.filled_by(count % 9, i => (first + i) % 26))
  )
}

test "a sealed slot that no encoder could send loses its band, and not the next" {
  // The first state is of a buffer that's overfull, and the last payload has an impossible header.
  (state, byte) = each((32 * 1601, u8(0)), (31, 0), (0, 14 << 1))
  format = small_format()
  var reader = BandReader.new(format)
  for number in 0..4 {
    expect not reader.add(model.with_guard(format, [byte; 80], number, state))
  }

  // Zeros are a flat picture, and its first row comes out with slot 7.
  for number in 4..13 {
    expect reader.add(model.with_guard(format, [0; 80], number, 0)) == (number >= 7)
  }
}
