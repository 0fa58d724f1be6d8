// These keep the pictures good, where the package's own tests only keep them within their bounds.

test "the tunnel arrives nearly exact at four bits a pixel, and darkness takes most of the error" {
  tally = send(:tunnel, Format.new(400, 400, 10, 200, 400), _ => {})
  expect tally.lines == 400 and tally.worst_error <= 8 and tally.fixed_groups < 12
  tissue = try tally.mean_error(:tissue).to_float()
  expect tissue < 0.75 and tissue < try tally.mean_error(:darkness).to_float()
}

test "precision comes back within a few lines of a burst of noise" {
  format = Format.new(160, 200, 10, 80, 256)
  var encoder = Encoder.new(format), errors = List<u16>()
  for row in 0..format.height {
    _ = encoder.encode(Scene.burst.line(format, row))
    errors.push(try (try encoder.last_line()).groups.map(group => group.max_error).max())
  }

  // The noise is in lines 90 to 109.
  expect errors[90..110].has(64) and errors[117..].all(error => error <= 12)
}

// README.md has the rows with bands.
test "the least buffer gives nearly as good a tunnel as a large one" {
  (band_lines, buffer_bytes, fixed_percent, means) = each(
    (some(16), 256, "0.5", "1.1 1.5 2.2"),
    (16, 400, "0.5", "1.1 1.2 2.2"),
    (16, 4000, "0.4", "1.0 1.4 2.1"),
    (none, 256, "0.1", "0.7 0.9 1.6"),
    (none, 400, "0.1", "0.7 0.7 1.8"),
    (none, 4000, "0.1", "0.6 0.9 1.8"),
  )
  tally = send(:tunnel, Format.new(400, 400, 10, 200, buffer_bytes, :rggb, band_lines), _ => {})
  expect Zone.all.map(zone => tally.mean_error(zone)).join(" ") == means
  expect (100.0 * F64(tally.fixed_groups) / F64(400 * 25)).to_fixed(1) == fixed_percent
}

// The mean and the most, with a bit flipped in each slot of the tunnel in turn.
fn lines_lost_to_a_flip(format: Format) -> (Text, Int) {
  var encoder = Encoder.new(format), cable = List<u8>(), losses = List<Int>()
  for row in 0..format.height { cable.extend(encoder.encode(Scene.tunnel.line(format, row))) }
  for at in 0..cable.size by format.slot_bytes {
    var decoder = Decoder.new(format), lost = 0
    cable[at] ^= 1
    decoder.decode(cable, received => if received is :lost(_) { lost += 1 })
    cable[at] ^= 1
    losses.push(lost)
  }

  ((F64(losses.sum()) / F64(losses.size)).to_fixed(1), losses.max() else panic("there are slots"))
}

// README.md has this table.
test "a smaller band loses fewer lines to a flipped bit, and has more error" {
  set_time_limit(120s)
  (band_lines, error, mean_lost, most_lost) = each(
    (2, "2.68", "4.5", 5),
    (4, "1.66", "5.5", 7),
    (8, "1.27", "7.4", 11),
    (16, "1.09", "11.4", 19),
    (32, "1.01", "19.0", 35),
    (64, "0.97", "34.3", 67),
    (400, "0.92", "202.0", 400),
  )
  format = Format.new(400, 400, 10, 200, 400, band_lines: band_lines)
  tally = send(:tunnel, format, _ => {})
  tissue = Int(Zone.tissue)
  expect (F64(tally.errors[tissue]) / F64(tally.pixels[tissue])).to_fixed(2) == error
  expect lines_lost_to_a_flip(format) == (mean_lost, most_lost)
}
