// A frame has 10 lines in bands of 4, and with a delay of 2 it has 12 slots.
fn small_format() -> Format { Format.new(16, 10, 8, 36, 40, band_lines: 4) }

const missed = -1

// How many lines come out with each slot, which is its number if it's found.
fn lines_for(slots: [Int]) -> List<Int> {
  var schedule = Schedule.new(small_format()), lines = List<Int>()
  for slot in slots {
    lines.push(if slot == missed { schedule.pass() } else { schedule.find(u32(slot)) })
    expect schedule.row() == lines.sum() % 10
  }

  lines
}

test "a line comes out with each slot after a frame's first two, whichever are missed" (
  frame: u16,
  are_missed: [Bool; 30],
) {
  slots = List.filled_by(30, i => if are_missed[i] { missed } else { 12 * Int(frame) + i })
  expect lines_for(slots) == List.filled_by(30, i => Int(i % 12 >= 2))
}

test "lost lines fill in for slots that were dropped" {
  expect lines_for([0, 1, 2, missed, 7, 8]) == [0, 0, 1, 1, 4, 1]
}

test "a slot of another frame ends this one, and whole frames go unreported" {
  expect lines_for([0, 1, 2, 3, each(16, 28, 1204)]) == [0, 0, 1, 1, 8 + 3]
  expect lines_for([0, 1, each(14, 26)]) == [0, 0, 1]
}

test "after added bytes it waits for the cable, if the next band's first line isn't out yet" {
  expect lines_for([0, 1, 2, missed, missed, 4, 5]) == [0, 0, 1, 1, 1, 0, 1]
  expect lines_for([2, missed, missed, missed, 4, 5, 6]) == [1, 1, 1, 1, 0, 0, 1]
  expect lines_for([2, missed, missed, missed, missed, 4, 5]) == [1, 1, 1, 1, 1, 5 + 3, 1]
}

test "it waits across the end of a frame too" {
  expect lines_for([10, missed, missed, missed, 11, 12, 13, 14]) == [9, 1, 0, 0, 0, 0, 0, 1]
}

test "a camera that starts again starts a new frame, even if its first slot is missed" {
  expect lines_for([0, 1, 2, 3, 1, 2]) == [0, 0, 1, 1, 8, 1]
  expect lines_for([11, 0, 1, 2]) == [10, 0, 0, 1]
}

test "a decoder that joins fills in the start of the frame, whichever frame that is" {
  first = each(0, 12, 1200)
  expect lines_for([missed, first + 7, first + 8]) == [0, 6, 1]
  expect lines_for([first + 11, first + 12]) == [10, 0]
}

test "nothing happens where the numbers go back to 0" {
  // 2^32 is four more than a multiple of 12.
  last = (1 << 32) - 5
  expect lines_for([last - 1, last, 0, 1, 2]) == [9, 1, 0, 0, 1]
  expect lines_for([last - 1, missed, missed, last, 0, 1, 2]) == [9, 1, 0, 0, 0, 0, 1]
}

test "any numbers at all keep the rows in order" (slots: List<u32?>) {
  lines = lines_for(slots.map(slot => if slot is some(number) { Int(number) } else { missed }))
  expect lines.all(count => 0 <= count < 20)
}
