// What a decoder hands to its caller.

import ./cable { line_on, shows }
import ./format { Format }
import ./line { Line }

// Each row comes out as one of these. A line is lost if the decoder can't read it: its bytes were
// damaged, the decoder joined after its band had started, or the encoder has another format. The
// rest of its band is then lost too. An unguarded frame is all one band.
pub type Received = decoded(Line) | lost(row: Int)

pub spec fn Received.row(self) -> Int {
  match self {
    :decoded(line) => line.row
    :lost(row) => row
  }
}

// Whether the caller is given the line that the cable has, or is told that it's lost.
// `number` is the line's. A caller's claim may pass it by that label.
pub spec fn Received.is_line_on(self, bytes: [u8], format: Format, number: Int) -> Bool {
  match self {
    :decoded(line) =>
      line_on(bytes, format, number) is some(read) and shows(line, read, format, number)
    :lost(row) => line_on(bytes, format, number) is none and row == number % format.height
  }
}

// Always call `receive` through this. A claim can name its calls, but not those of a parameter.
pub fn hand_over(received: Received, receive: fn(Received)) { receive(received) }
