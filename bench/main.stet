// Times each end of the cable on one core, for ten seconds of video from a 400 by 400 camera.

import thinwire { Decoder, Encoder, Format }
import ../scenes { Scene }

const frames = 300
const distinct_frames = 10  // enough that the processor can't learn their branches

fn speed(format: Format, start: MonotonicTime) -> Text {
  pixels = F64(frames * format.width * format.height)
  (pixels / (Clock.monotonic() - start).float_seconds() / 1e6).to_fixed(0)
}

fn time(scene: Scene, format: Format) {
  lines = List.filled_by(distinct_frames * format.height, i => {
    scene.line(format, i % format.height, i / format.height)
  })

  var encoder = Encoder.new(format), cable = List<u8>()
  encode_start = Clock.monotonic()
  for _ in 0..frames / distinct_frames {
    cable.clear()
    for line in lines { cable.extend(encoder.encode(line)) }
  }

  encode_speed = speed(format, encode_start)

  var decoder = Decoder.new(format), decoded = 0
  decode_start = Clock.monotonic()
  for _ in 0..frames / distinct_frames {
    decoder.decode(cable, received => if received is :decoded(_) { decoded += 1 })
  }

  decode_speed = speed(format, decode_start)
  Console.print(
    "{scene.name}: {decoded} lines, encoded at {encode_speed} and decoded at {decode_speed} Mpixel/s"
  )
}

fn main() {
  format = Format.new(400, 400, depth: 10, slot_bytes: 200, buffer_bytes: 400)
  for scene in Scene.all { time(scene, format) }
}
