// Decodes a guarded cable, whatever has happened to it.

import ./band_reader { BandReader }
import ./decoder { Received, hand_over }
import ./finder { Finder }
import ./format { Format }
import ./guard { number_of }
import ./schedule { Schedule }

pub type GuardedDecoder {
  pub readonly format: Format,
  finder: Finder,
  reader: BandReader,
  schedule: Schedule,
}
  claim @format.is_guarded() and @finder.slot_bytes == @format.slot_bytes
  claim @reader.format == @format and @schedule.format == @format

pub fn GuardedDecoder.new(format: Format) -> GuardedDecoder {
  require format.is_guarded()

  GuardedDecoder {
    format,
    finder: Finder.new(format),
    reader: BandReader.new(format),
    schedule: Schedule.new(format),
  }
}

pub fn GuardedDecoder.decode(edit self, bytes: [u8], receive: fn(Received)) {
  var rest = bytes
  while not rest.is_empty() {
    decreases rest.size

    (count, outcome) = @finder.scan(rest)
    rest = rest[count..]
    match outcome {
      :waiting => {}
      :missed => @miss_slot(receive)
      :found => @take_slot(receive)
    }
  }
}

pub fn GuardedDecoder.bytes_to_next_line(self) -> Int {
  @finder.bytes_to_next_slot() + @schedule.slots_to_wait() * @format.slot_bytes
}

fn GuardedDecoder.miss_slot(edit self, receive: fn(Received)) {
  @reader.end_run()
  row = @schedule.row()
  if @schedule.pass() > 0 { hand_over(:lost(row), receive) }
}

fn GuardedDecoder.take_slot(edit self, receive: fn(Received)) {
  slot = @finder.slot()
  is_decoded = @reader.add(slot)
  first_row = @schedule.row()
  lines = @schedule.find(number_of(slot))
  for index in 0..lines {
    if is_decoded and index == lines - 1 {
      hand_over(:decoded(@reader.last_line()), receive)
    } else {
      hand_over(:lost((first_row + index) % @format.height), receive)
    }
  }
}
