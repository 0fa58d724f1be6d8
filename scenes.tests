import ./thinwire { Depth }

fn pixels_of(scene: Scene, format: Format, frame: Int = 0) -> List<u16> {
  List.filled_by(format.height, row => scene.line(format, row, frame)).flat_map(line => line)
}

test "every scene fills its frame with pixels of the format's depth" (depth: Depth, frame: Int) {
  format = Format.new(21, 10, depth, 99, 600)
  for scene in Scene.all {
    pixels = pixels_of(scene, format, frame)
    expect pixels.size == 210 and pixels.all(pixel => pixel <= format.white())
  }
}

test "a frame repeats exactly, and the next one differs" {
  format = Format.new(32, 8, 10, 99, 600)
  scene = each(Scene.tunnel, :chart, :noise, :burst)
  expect pixels_of(scene, format, 5) == pixels_of(scene, format, 5)
  expect pixels_of(scene, format, 5) != pixels_of(scene, format, 6)
}

test "the tunnel has both glare and darkness" {
  pixels = pixels_of(:tunnel, Format.new(64, 64, 10, 99, 600))
  expect pixels.count(pixel => pixel >= 896) > 40 and pixels.count(pixel => pixel < 64) > 200
}

test "each pixel measures one color" {
  // The chart's sixth bar is red.
  line = Scene.chart.line(Format.new(16, 16, 8, 99, 600, :grbg), 0)
  expect line[10] < 20 and line[11] > 220
}
