import ./model
import ./samples { GuardedSetup, Picture, Setup, guarded, least_buffer }
import ../scenes { Scene }
import ../thinwire { Encoder, Format }

fn expect_same_as_model(format: Format, pictures: [Picture]) {
  var encoder = Encoder.new(format)
  for index, picture in pictures {
    frame = picture.lines(format)
    expected = model.encode_frame(format, frame, index)
    var cable = List<u8>()
    for row, pixels in frame {
      cable.extend(encoder.encode(pixels))
      line = encoder.last_line() else panic("a line was just coded")
      expect line.row == row and line.groups == expected.groups[row]
      expect line.pixels == expected.lines[row]
    }

    expect cable == expected.cable
  }
}

test "the encoder sends what the model does" (setup: Setup, first: Picture, second: Picture) {
  expect_same_as_model(setup.format(), [first, second])
}

test "it does in a guarded format" (setup: GuardedSetup, first: Picture, second: Picture) {
  expect_same_as_model(setup.format(), [first, second])
}

test "it does for every scene, on slow and fast cables" {
  (depth, slot_bytes) = (each(8, 10, 12), each(16, 41, 150))
  format = Format.new(90, 48, depth, slot_bytes, least_buffer(90, depth, slot_bytes))
  pictures = Scene.all.map(scene => Picture.scene(scene))
  expect_same_as_model(format, pictures)
  expect_same_as_model(guarded(format, band_lines: 10), pictures)
}

test "it does with levels that need marks" {
  (dark, glare) = each((0, 1), (100, 300), (447, 575), (511, 512), (900, 1000))
  slot_bytes = each(16, 41, 150)
  buffer_bytes = least_buffer(90, 10, slot_bytes)
  format = Format.new(90, 48, 10, slot_bytes, buffer_bytes, dark_level: dark, glare_level: glare)
  pictures = Scene.all.map(scene => Picture.scene(scene)) + [:patches(1), :patches(2)]
  expect_same_as_model(format, pictures)
  expect_same_as_model(guarded(format, band_lines: 10), pictures)
}
