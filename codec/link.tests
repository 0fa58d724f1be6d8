import ../tests/samples { Picture, Setup, guarded }

// The claims only see lines that go through `hand_over`. This sees all that the caller is given.
test "a video that stops anywhere comes out as proved, however it's cut up" (
  setup: Setup,
  picture: Picture,
  dropped: u8,
  pieces: List<u8>,
) {
  format = if each(false, true) { guarded(setup.format(), band_lines: 4) } else { setup.format() }
  var camera = picture.lines(format) + Picture.scene(:burst).lines(format)
  camera.truncate(camera.size - Int(dropped) % (camera.size + 1))
  var count = 0
  send_video(format, camera, pieces.map(size => Size(size)), received => {
    :decoded(line) = received else panic("a line was lost on a cable that damages nothing")
    expect line.row == count % format.height
    for x, measured in camera[count] {
      expect (Int(line.pixels[x]) - measured).abs() <= line.groups[x / 16].max_error
    }

    count += 1
  })

  expect count == camera.size - min(camera.size % format.height, format.delay())
}
