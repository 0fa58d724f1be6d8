// Decodes a guarded cable, whatever has happened to it.

part proofs/guarded

import ./band_reader { BandReader }
import ./finder { Finder, Outcome, ends_with }
import ./format { Format }
import ./guard { frame_slots, is_sealed, number_count, number_of, seed_of }
import ./received { Received, hand_over }
import ./run { has_only_sent_slots }
import ./schedule { Schedule }
import ./sent { Sent, band_index, lines_before, one_more_slot }

spec data Progress { lines: Int = 0 }

pub type GuardedDecoder {
  pub readonly format: Format,
  finder: Finder,
  reader: BandReader,
  schedule: Schedule,
  so_far: ProofOnly<Progress> = proof_only(Progress {}),
}
  claim @format.is_guarded() and @finder.slot_bytes == @format.slot_bytes
  claim @reader.format == @format and @schedule.format == @format
  claim 0 <= @so_far.lines and @schedule.row() == @so_far.lines % @format.height
  claim @finder.seed == seed_of(@format)

  // These compare it with any encoder that its bytes could have come from.
  claim every sent: Sent {
    if sent.is_valid(@format) and sent.is_all_that_passes(@finder.given.bytes, @format) {
      has_only_sent_slots(@reader.run(), sent, @format)
    }
  }

  claim every sent: Sent, switch: Int {
    if sent.is_valid(@format) and sent.arrives_intact_from(@finder.given.bytes, @format, switch) {
      is_in_step(@finder, @reader, @schedule, @so_far.lines, sent, switch)
    }
  }

// Whether each part is where it should be on a cable that damages nothing.
spec fn is_in_step(
  finder: Finder,
  reader: BandReader,
  schedule: Schedule,
  lines: Int,
  sent: Sent,
  switch: Int,
) -> Bool {
  format = reader.format
  index = finder.given.bytes.size / format.slot_bytes
  not finder.is_searching
    and finder.given.bytes.size + finder.bytes_to_next_slot() == (index + 1) * format.slot_bytes
    and schedule.due == index % number_count(format)
    and lines == lines_before(format, index)
    and if reader.run() is some(run) {
      run.matches_sent_up_to(sent, format, switch, index)
        and run.row == max(index % frame_slots(format) - format.delay(), 0)
    } else {
      index % frame_slots(format) == 0
    }
}

pub spec fn GuardedDecoder.bytes_given(self) -> [u8] { @finder.given.bytes }
pub spec fn GuardedDecoder.lines_out(self) -> Int { @so_far.lines }

pub fn GuardedDecoder.new(format: Format) -> GuardedDecoder {
  require format.is_guarded()

  GuardedDecoder {
    format,
    finder: Finder.new(format),
    reader: BandReader.new(format),
    schedule: Schedule.new(format),
  }
}

pub fn GuardedDecoder.decode(edit self, bytes: [u8], receive: fn(Received)) {
  spec all = (old self).bytes_given() + bytes

  claim @format == old @format and @bytes_given() == all
  claim hand_over.calls.size == @lines_out() - (old self).lines_out() except [receive]
  claim before hand_over(received, _) {
    received.row() == ((old self).lines_out() + hand_over.calls.size) % old @format.height
  } except [receive]

  // As long as no damaged slot passes its check, each line that's decoded is one that was sent.
  claim before hand_over(received, _) {
    every sent: Sent {
      if sent.is_valid(old @format)
          and sent.is_all_that_passes(all, old @format)
          and received is :decoded(line) {
        sent.has_line(line, old @format)
      }
    }
  } except [receive]

  // With no damage, every line comes out with the slot that it should. It's decoded as it was sent,
  // unless its band started before a switch of encoders.
  claim before hand_over(received, _) {
    line_number = (old self).lines_out() + hand_over.calls.size
    every sent: Sent, switch: Int {
      if sent.is_valid(old @format)
          and sent.arrives_intact_from(all, old @format, switch)
          and band_index(old @format, line_number) >= switch {
        received is :decoded(line) and sent.is_line(line_number, line, old @format)
      }
    }
  } except [receive]

  claim every sent: Sent, switch: Int {
    if sent.is_valid(@format) and sent.arrives_intact_from(all, @format, switch) {
      @lines_out() == lines_before(@format, all.size / @format.slot_bytes)
    }
  }

  var rest = bytes
  while not rest.is_empty() {
    decreases rest.size
    invariant @format == old @format and @bytes_given() + rest == all
    invariant hand_over.calls.size == @lines_out() - (old self).lines_out()

    spec earlier = @lines_out()
    first_row = @schedule.row()
    step = @advance(rest)
    rest = rest[step.bytes..]
    prove @bytes_given().is_prefix_of(all)
    prove every sent: Sent, switch: Int {
      if sent.arrives_intact_from(all, @format, switch) {
        sent.arrives_intact_from(@bytes_given(), @format, switch)
      }
    } by {
      sent.intact_in_prefix(@bytes_given(), all, @format, switch)
    }

    for index in 0..step.lines {
      invariant hand_over.calls.size == earlier - (old self).lines_out() + index

      if step.ends_decoded and index == step.lines - 1 {
        hand_over(:decoded(@reader.last_line()), receive)
      } else {
        hand_over(:lost((first_row + index) % @format.height), receive)
      }
    }
  }
}

pub fn GuardedDecoder.bytes_to_next_line(self) -> Int {
  @finder.bytes_to_next_slot() + @schedule.slots_to_wait() * @format.slot_bytes
}

// How many bytes were taken, and how many lines come out with them. All but the last are lost.
data Step { bytes: Size, lines: Int = 0, ends_decoded: Bool = false }

// Takes bytes until a slot is found or missed, or they run out.
fn GuardedDecoder.advance(edit self, bytes: [u8]) -> Step {
  require not bytes.is_empty()

  spec format = old @format
  spec line_number = (old self).lines_out()

  claim @format == format and 1 <= result.bytes <= bytes.size
  claim @bytes_given() == (old self).bytes_given() + bytes[..result.bytes]
  claim 0 <= result.lines <= 2 * format.height and @lines_out() == line_number + result.lines
  claim if result.ends_decoded and result.lines > 0 {
    @reader.last_line().row == (@lines_out() - 1) % format.height
  }

  // These are `decode`'s claims about what was sent, for one step.
  claim every sent: Sent {
    if sent.is_valid(format)
        and sent.is_all_that_passes(@bytes_given(), format)
        and result.ends_decoded {
      sent.has_line(@reader.last_line(), format)
    }
  }

  claim every sent: Sent, switch: Int {
    if sent.is_valid(format)
        and sent.arrives_intact_from(@bytes_given(), format, switch)
        and result.lines > 0 {
      result.lines == 1
        and (band_index(format, line_number) < switch
          or (result.ends_decoded and sent.is_line(line_number, @reader.last_line(), format)))
    }
  }

  (count, outcome) = @finder.scan(bytes)
  var step = Step { bytes: count }
  match outcome {
    :waiting => {}
    :missed => {
      @reader.end_run()
      step.lines = @schedule.pass()
    }
    :found => {
      step.ends_decoded = @reader.add(@finder.slot())
      step.lines = @schedule.find(number_of(@finder.slot()))
    }
  }

  @so_far = proof_only(Progress { lines: @so_far.lines + step.lines })
  proof step_keeps_claims(old self, Advanced {
    finder: @finder,
    reader: @reader,
    schedule: @schedule,
    outcome,
    step,
  })

  step
}
