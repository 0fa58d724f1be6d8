// These keep the pictures good, where the package's own tests only keep them within their bounds.

test "the tunnel arrives nearly exact at four bits a pixel, and darkness takes most of the error" {
  tally = send(:tunnel, Format.new(400, 400, 10, 200, 400), _ => {})
  expect tally.lines == 400 and tally.worst_error <= 8 and tally.fixed_groups < 12
  tissue = try tally.mean_error(:tissue).to_float()
  expect tissue < 0.75 and tissue < try tally.mean_error(:darkness).to_float()
}

test "precision comes back within a few lines of a burst of noise" {
  format = Format.new(160, 200, 10, 80, 256)
  var encoder = Encoder.new(format), errors = List<u16>()
  for row in 0..format.height {
    _ = encoder.encode(Scene.burst.line(format, row))
    errors.push(try (try encoder.last_line()).groups.map(group => group.max_error).max())
  }

  // The noise is in lines 90 to 109.
  expect errors[90..110].has(64) and errors[117..].all(error => error <= 12)
}

// README.md has this table.
test "the least buffer gives nearly as good a tunnel as a large one" {
  (buffer_bytes, fixed_percent, means) =
    each((256, "0.1", "0.7 0.9 1.6"), (400, "0.1", "0.7 0.7 1.8"), (4000, "0.1", "0.6 0.9 1.8"))
  tally = send(:tunnel, Format.new(400, 400, 10, 200, buffer_bytes), _ => {})
  expect Zone.all.map(zone => tally.mean_error(zone)).join(" ") == means
  expect (100.0 * F64(tally.fixed_groups) / F64(400 * 25)).to_fixed(1) == fixed_percent
}
