// Decodes a guarded cable, whatever has happened to it.

import ./band_reader { BandReader }
import ./decoder { Received, hand_over }
import ./finder { Finder }
import ./format { Format }
import ./guard { number_of }
import ./schedule { Schedule }

spec data Progress { lines: Int = 0 }

pub type GuardedDecoder {
  pub readonly format: Format,
  finder: Finder,
  reader: BandReader,
  schedule: Schedule,
  so_far: ProofOnly<Progress> = proof_only(Progress {}),
}
  claim @format.is_guarded() and @finder.slot_bytes == @format.slot_bytes
  claim @reader.format == @format and @schedule.format == @format
  claim 0 <= @so_far.lines and @schedule.row() == @so_far.lines % @format.height

pub spec fn GuardedDecoder.bytes_given(self) -> [u8] { @finder.given.bytes }
pub spec fn GuardedDecoder.lines_out(self) -> Int { @so_far.lines }

pub fn GuardedDecoder.new(format: Format) -> GuardedDecoder {
  require format.is_guarded()

  GuardedDecoder {
    format,
    finder: Finder.new(format),
    reader: BandReader.new(format),
    schedule: Schedule.new(format),
  }
}

pub fn GuardedDecoder.decode(edit self, bytes: [u8], receive: fn(Received)) {
  spec all = (old self).bytes_given() + bytes

  claim @format == old @format and @bytes_given() == all
  claim hand_over.calls.size == @lines_out() - (old self).lines_out() except [receive]
  claim before hand_over(received, _) {
    received.row() == ((old self).lines_out() + hand_over.calls.size) % old @format.height
  } except [receive]

  var rest = bytes
  while not rest.is_empty() {
    decreases rest.size
    invariant @format == old @format and @bytes_given() + rest == all
    invariant hand_over.calls.size == @lines_out() - (old self).lines_out()

    (count, outcome) = @finder.scan(rest)
    rest = rest[count..]
    match outcome {
      :waiting => {}
      :missed => @miss_slot(receive)
      :found => @take_slot(receive)
    }
  }
}

pub fn GuardedDecoder.bytes_to_next_line(self) -> Int {
  @finder.bytes_to_next_slot() + @schedule.slots_to_wait() * @format.slot_bytes
}

fn GuardedDecoder.miss_slot(edit self, receive: fn(Received)) {
  claim @format == old @format and identical(@finder, old @finder)
  claim hand_over.calls.size == @lines_out() - (old self).lines_out() except [receive]
  claim before hand_over(received, _) {
    received.row() == ((old self).lines_out() + hand_over.calls.size) % old @format.height
  } except [receive]

  @reader.end_run()
  row = @schedule.row()
  lines = @schedule.pass()
  @so_far = proof_only(Progress { lines: @so_far.lines + lines })
  if lines > 0 { hand_over(:lost(row), receive) }
}

fn GuardedDecoder.take_slot(edit self, receive: fn(Received)) {
  claim @format == old @format and identical(@finder, old @finder)
  claim hand_over.calls.size == @lines_out() - (old self).lines_out() except [receive]
  claim before hand_over(received, _) {
    received.row() == ((old self).lines_out() + hand_over.calls.size) % old @format.height
  } except [receive]

  slot = @finder.slot()
  is_decoded = @reader.add(slot)
  first_row = @schedule.row()
  lines = @schedule.find(number_of(slot))
  @so_far = proof_only(Progress { lines: @so_far.lines + lines })
  for index in 0..lines {
    invariant hand_over.calls.size == index

    if is_decoded and index == lines - 1 {
      hand_over(:decoded(@reader.last_line()), receive)
    } else {
      hand_over(:lost((first_row + index) % @format.height), receive)
    }
  }
}
