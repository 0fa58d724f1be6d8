import ./format { Mosaic }

fn history_of(lines: [[u8]], height: Int, mosaic: Mosaic = :rggb) -> History {
  var history = History.new(Format.new(lines[0].size, height, 8, 99, 600, mosaic))
  for line in lines {
    history.load(line.map(pixel => u16(pixel)))
    history.finish_line()
  }

  history
}

test "the first two lines are predicted from the left, starting at gray" {
  var history = History.new(Format.new(32, 4, 8, 99, 600))
  for _ in 0..2 {
    history.load(List.filled_by(32, x => u16(x)))
    expect history.predict(0) == [128; 16]
    expect history.predict(1)[..4] == [14, 15, 14, 15]
    history.finish_line()
  }
}

test "later lines take the median of three pixels of their color" {
  history = history_of([[10, 1, 50, 2, 20, 99], [60, 200, 70, 200, 80, 200]], height: 3)

  // The reds are the medians of (10, 10, 50), (10, 50, 20) and (50, 20, 20), and the greens of
  // (60, 1, 70), (70, 2, 80) and (80, 99, 80).
  expect history.predict(0)[..6] == [10, 60, 20, 70, 20, 80]
}

test "a flat color is predicted exactly, in every mosaic and at both edges" {
  mosaic = each(Mosaic.all)
  lines = List.filled_by(4, y => List.filled_by(19, x => u8(50 * Int(mosaic.color_at(x, y)))))
  row = each(2, 3)
  var history = history_of(lines[..row].map(line => line[..]), 4, mosaic)
  history.load(lines[row].map(pixel => u16(pixel)))
  for group in 0..2 { expect history.predict(group) == history.get(group) }
}

test "a new frame forgets the last one" {
  history = history_of([[1, 2], [3, 4], [5, 6]], height: 3)
  expect history.last_line() == [5, 6]
  expect history.row == 0 and history.predict(0) == [128; 16]
}

test "a band forgets the one above it, and so does a frame whose last band was short" {
  var history = History.new(Format.new(2, 7, 8, 99, 600, band_lines: 4))
  for row in 0..16 {
    expect history.predict(0) == [if row % 7 is 0 | 1 | 4 | 5 { u16(128) } else { 9 }; 16]
    history.load([9, 9])
    history.finish_line()
  }
}
