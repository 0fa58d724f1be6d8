// These keep the pictures good, where the package's own tests only keep them within their bounds.

test "the tunnel arrives nearly exact at four bits a pixel, and darkness takes most of the error" {
  tally = send(:tunnel, Format.new(400, 400, 10, 200, 400), _ => {})
  expect tally.lines == 400 and tally.worst_error <= 8 and tally.fixed_groups < 12
  tissue = try tally.mean_error(:tissue).to_float()
  expect tissue < 1.0 and tissue < try tally.mean_error(:darkness).to_float()
}

test "precision comes back within a few lines of a burst of noise" {
  format = Format.new(160, 100, 10, 80, 160)
  var encoder = Encoder.new(format), errors = List<u16>()
  for row in 0..format.height {
    _ = encoder.encode(Scene.burst.line(format, row))
    errors.push(try (try encoder.last_line()).groups.map(group => group.max_error).max())
  }

  // The noise is in lines 45 to 54.
  expect errors[45..55].has(64) and errors[62..].all(error => error <= 12)
}

// README.md has this table.
test "a smaller buffer gives more error all over the tunnel, and stops favoring tissue" {
  (buffer_bytes, fixed_percent, means) = each(
    (400, "0.1", "0.6 0.5 1.7"),
    (100, "0.1", "0.7 0.9 1.1"),
    (25, "1.5", "1.8 1.5 0.5"),
    (12, "32.3", "7.2 4.8 1.3"),
    (8, "100.0", "34.8 61.5 -"),
  )
  tally = send(:tunnel, Format.new(400, 400, 10, 200, buffer_bytes), _ => {})
  expect Zone.all.map(zone => tally.mean_error(zone)).join(" ") == means
  expect (100.0 * F64(tally.fixed_groups) / F64(400 * 25)).to_fixed(1) == fixed_percent
}
