test "a red tile is drawn red, beside the map of its groups" {
  var picture = Picture.new(Format.new(2, 2, 8, 3, 600))
  picture.add(Line { row: 0, pixels: [255, 0], groups: [Group {}] })
  picture.add(Line {
    row: 1,
    pixels: [0, 0],
    groups: [Group { mode: :fixed_width, max_error: 64 }],
  })

  pixels = copy try picture.to_ppm().strip_prefix("P6 4 2 255\n")
  expect pixels[..12] == [255, 0, 0, 255, 0, 0, 26, 26, 26, 26, 26, 26]
  expect pixels[12..] == [255, 0, 0, 255, 0, 0, 254, 50, 50, 254, 50, 50]
}
