// Times a guarded decoder's search through bytes that have no slots, and then gives it a video. It
// panics if the search is slower than the README's cable, or if the picture doesn't come back.

import random
import thinwire { Decoder, Encoder, Format }
import ../scenes { Scene }

const cable_bytes_a_second = 2_500_001

fn search(name: Str, format: Format, junk: [u8]) {
  var decoder = Decoder.new(format)
  start = Clock.monotonic()
  decoder.decode(junk, received => if received is :decoded(_) { panic("junk gave a line") })
  rate = F64(junk.size) / (Clock.monotonic() - start).float_seconds()
  Console.print("{name}, slots of {format.slot_bytes}: searched at {(rate / 1e6).to_fixed(0)} MB/s")
  if rate <= F64(cable_bytes_a_second) { panic("the search can't keep up with the cable") }

  var encoder = Encoder.new(format), decoded = 0
  for i in 0..3 * format.height {
    bytes = encoder.encode(Scene.tunnel.line(format, i % format.height, i / format.height))
    decoder.decode(bytes, received => if received is :decoded(_) { decoded += 1 })
  }

  if decoded != 3 * format.height { panic("only {decoded} lines were decoded") }
}

fn main() {
  var rng = random.new(1)
  for (height, slot_bytes) in [(400, 200), (400, 82), (4, 1 << 16), (1, (1 << 24) + 16)] {
    format = Format.new(400, height, 10, slot_bytes, 400, band_lines: 16)
    size = max(cable_bytes_a_second, 2 * slot_bytes + 1)
    search("random bytes", format, List.filled_by(size, _ => u8(rng.below(256))))
    search("zeros", format, List.filled(size, u8(0)))
  }
}
