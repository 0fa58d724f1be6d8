// These keep the pictures good, where the package's own tests only keep them within their bounds.

test "the tunnel arrives nearly exact at four bits a pixel, and darkness takes most of the error" {
  tally = send(:tunnel, Format.new(400, 400, 10, 200, 400), _ => {})
  expect tally.lines == 400 and tally.worst_error <= 8 and tally.fixed_groups < 12
  tissue = try tally.mean_error(:tissue).to_float()
  expect tissue < 1.0 and tissue < try tally.mean_error(:darkness).to_float()
}

test "precision comes back within a few lines of a burst of noise" {
  format = Format.new(160, 100, 10, 80, 160)
  var encoder = Encoder.new(format), errors = List<u16>()
  for row in 0..format.height {
    _ = encoder.encode(Scene.burst.line(format, row))
    errors.push(try (try encoder.last_line()).groups.map(group => group.max_error).max())
  }

  // The noise is in lines 45 to 54.
  expect errors[45..55].has(64) and errors[62..].all(error => error <= 12)
}
