// Times each end of the cable on one core, for ten seconds of video from a 400 by 400 camera.

import thinwire { Decoder, Encoder, Format }
import ../scenes { Scene }

const passes = 30
const frames = 10  // in a pass, which is enough that the processor can't learn their branches

// Returns the speed of the fastest pass, since other work on the machine can only slow one down.
fn megapixels_a_second<E>(format: Format, pass: fn() fails E) -> Text {
  var best = 1h
  for _ in 0..passes {
    start = Clock.monotonic()
    pass()
    best = min(best, Clock.monotonic() - start)
  }

  (F64(frames * format.width * format.height) / best.float_seconds() / 1e6).to_fixed(0)
}

fn time(scene: Scene, format: Format) {
  lines = List.filled_by(frames * format.height, i => {
    scene.line(format, i % format.height, i / format.height)
  })

  var encoder = Encoder.new(format), cable = List<u8>()
  encoding = megapixels_a_second(format, () => {
    cable.clear()
    for line in lines { cable.extend(encoder.encode(line)) }
  })

  var decoder = Decoder.new(format), decoded = 0
  decoding = megapixels_a_second(format, () => {
    decoder.decode(cable, received => if received is :decoded(_) { decoded += 1 })
  })

  Console.print(
    "{scene.name}: {decoded} lines, encoded at {encoding}, decoded at {decoding} Mpixel/s"
  )
}

fn main() {
  format = Format.new(400, 400, depth: 10, slot_bytes: 200, buffer_bytes: 400)
  for scene in Scene.all { time(scene, format) }

  Console.print("\nWith bands of 16:")
  guarded = Format.new(400, 400, depth: 10, slot_bytes: 200, buffer_bytes: 400, band_lines: 16)
  for scene in Scene.all { time(scene, guarded) }
}
