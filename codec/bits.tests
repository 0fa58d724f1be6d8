test "bits fill each byte from its low end" {
  var bytes = [u8(0); 12], writer = BitWriter {}
  writer.put(edit bytes, 0b101, 3)
  writer.put(edit bytes, 0b11_00001, 7)
  writer.put_zeros(7)
  writer.put(edit bytes, 1, 1)
  expect bytes[..4] == [0b00001_101, 0b11, 0b10, 0] and writer.at == 18
}

test "runs read back, with zeros between them" (runs: List<(u64, RunSize, u8, Bool)>) {
  var bytes = List.filled(40 * runs.size + spare_bytes, u8(0)), writer = BitWriter {}
  for (value, size, zeros, is_resumed) in runs {
    if is_resumed { writer = BitWriter.resume(bytes, writer.at) }
    writer.put(edit bytes, value % (u64(1) << size), size)
    writer.put_zeros(zeros)
  }

  var at = 0
  for (value, size, zeros, _) in runs {
    expect bits_at(bytes, at, size) == value % (u64(1) << size)
    for bit in 0..Int(zeros) { expect bits_at(bytes, at + size + bit, 1) == 0 }
    at += size + zeros
  }

  expect writer.at == at
}
