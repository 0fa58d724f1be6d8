// Sends a frame of each test scene down a simulated cable, and reports how it arrived.

import cli
import io
import thinwire { Decoder, Encoder, Format, Line, Zone, group_size }
import ./picture { Picture }
import ../scenes { Scene }

// Sends test scenes down a simulated cable.
data Options {
  width: Int = 400,
  height: Int = 400,
  depth: Int = 10,      // bits in a pixel
  slot: Int = 200,      // bytes that the cable carries in a line time
  buffer: Int = 400,    // bytes that the buffer holds
  band: Int?,           // lines in a band, which guards the cable
  dark: Int?,           // the dark level, at or below which a group is darkness
  glare: Int?,          // the glare level, at or above which a group is glare
  pictures: cli.File?,  // a folder to draw each scene in, as SCENE.ppm
}

Options is cli.Cli { pictures as "--pictures FOLDER" }

// What arrived of one frame.
type Tally {
  lines: Int = 0,
  peak_bits: u32 = 0,
  fixed_groups: Int = 0,
  worst_error: Int = 0,
  pixels: [Int; 3] = [0; 3],  // for each zone
  errors: [Int; 3] = [0; 3],
}

fn Tally.add(edit self, camera: [u16], line: Line) {
  @lines += 1
  for group in line.groups {
    @peak_bits = max(@peak_bits, group.buffer_bits)
    if group.mode is :fixed_width { @fixed_groups += 1 }
  }

  for x, pixel in line.pixels {
    group = line.groups[x / group_size]
    error = (Int(pixel) - camera[x]).abs()
    if error > group.max_error {
      panic("pixel {x} of line {line.row} is beyond its declared error")
    }

    @worst_error = max(@worst_error, error)
    @pixels[Int(group.zone)] += 1
    @errors[Int(group.zone)] += error
  }
}

fn Tally.mean_error(self, zone: Zone) -> Text {
  count = @pixels[Int(zone)]
  if count == 0 { "-" } else { (F64(@errors[Int(zone)]) / F64(count)).to_fixed(1) }
}

fn send(scene: Scene, format: Format, show: fn(Line)) -> Tally {
  var encoder = Encoder.new(format), decoder = Decoder.new(format), tally = Tally {}
  for row in 0..format.height {
    bytes = encoder.encode(scene.line(format, row))
    decoder.decode(bytes, received => {
      :decoded(line) = received else panic("a line was lost on a cable that damages nothing")
      tally.add(scene.line(format, line.row), line)
      show(line)
    })
  }

  tally
}

fn print_row(name: Str, cells: [Text]) {
  Console.print(name.pad_end(8) + cells.map(cell => cell.pad_start(10)).join(""))
}

fn report(format: Format, folder: Path?) {
  rate = F64(8 * format.slot_bytes) / F64(format.width)
  Console.print("{format.depth}-bit pixels on a cable of {rate.to_fixed(1)} bits a pixel")
  Console.print("delay: {format.delay().with_noun("line", "lines")}")
  Console.print("largest error allowed: {format.worst_error()} of {format.white()}\n")
  print_row("", ["lines", "buffer", "fixed", "largest", "mean in", "mean in", "mean in"])
  print_row("scene", ["out", "peak", "width", "error", "tissue", "glare", "darkness"])
  for scene in Scene.all {
    var picture = Picture.new(format)
    tally = send(scene, format, line => if folder is not none { picture.add(line) })
    if folder is some(path) {
      io.make_folders(path)
      io.save("{path}/{scene.name}.ppm", picture.to_ppm())
    }

    peak = 100.0 * F64(tally.peak_bits) / F64(8 * format.buffer_bytes)
    fixed = 100.0 * F64(tally.fixed_groups) / F64(format.height * format.group_count())
    cells: List<Text> = [
      "{tally.lines}",
      "{peak.to_fixed(1)}%",
      "{fixed.to_fixed(1)}%",
      "{tally.worst_error}",
    ]
    print_row(scene.name, cells + Zone.all.map(zone => tally.mean_error(zone)))
  }
}

fn main() -> u8 {
  options = cli.read<Options>("demo") catch e { return cli.report(e) }
  format = Format.new(
    options.width,
    options.height,
    options.depth,
    options.slot,
    options.buffer,
    band_lines: options.band,
    dark_level: options.dark,
    glare_level: options.glare,
  ) catch e {
    return cli.report(cli.invalid("demo", "{e}"))
  }

  report(format, options.pictures?.path())
  0
}
