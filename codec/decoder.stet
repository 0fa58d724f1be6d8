// The far end of the cable.

import ./cable { are_due, payload_needed }
import ./format { Format }
import ./guarded { GuardedDecoder }
import ./received { Received, hand_over }
import ./sent { Sent, band_index, lines_before }
import ./unguarded { UnguardedDecoder }

type Kind = unguarded(UnguardedDecoder) | guarded(GuardedDecoder)

pub type Decoder { pub readonly format: Format, kind: Kind }
  claim match @kind {
    :unguarded(inner) => inner.format == @format and not @format.is_guarded()
    :guarded(inner) => inner.format == @format and @format.is_guarded()
  }

pub spec fn Decoder.bytes_given(self) -> [u8] {
  match @kind {
    :unguarded(inner) => inner.bytes_given()
    :guarded(inner) => inner.bytes_given()
  }
}

pub spec fn Decoder.lines_out(self) -> Int {
  match @kind {
    :unguarded(inner) => inner.lines_out()
    :guarded(inner) => inner.lines_out()
  }
}

pub fn Decoder.new(format: Format) -> Decoder {
  claim never panics
  claim result.format == format and result.bytes_given() == [] and result.lines_out() == 0
  claim result.bytes_to_next_line() == (1 + format.delay()) * format.slot_bytes

  if format.is_guarded() {
    return Decoder { format, kind: :guarded(GuardedDecoder.new(format)) }
  }

  Decoder { format, kind: :unguarded(UnguardedDecoder.new(format)) }
}

// Takes the cable's next bytes, in pieces of any size, and calls `receive` for each line that they
// complete. Unless the format is guarded, the first byte of all has to be the first of a frame.
// It's inline so that small pieces cost little.
pub inline fn Decoder.decode(edit self, bytes: [u8], receive: fn(Received)) {
  spec all = (old self).bytes_given() + bytes
  spec is_unguarded = not (old self).format.is_guarded()

  claim @format == old @format and @bytes_given() == all

  // Whatever arrives, the rows come out in order, from 0 to the last and round again.
  claim hand_over.calls.size == @lines_out() - (old self).lines_out() except [receive]
  claim before hand_over(received, _) {
    received.row() == ((old self).lines_out() + hand_over.calls.size) % old @format.height
  } except [receive]

  // Without guards, it hands over each line that has come due, however the bytes are cut up.
  claim if is_unguarded { are_due(@format, @lines_out(), all.size) }
  claim before hand_over(received, _) {
    line_number = (old self).lines_out() + hand_over.calls.size
    if is_unguarded {
      payload_needed(old @format, line_number) <= all.size
        and received.is_line_on(all, old @format, line_number)
    }
  } except [receive]

  // With guards, as long as no damaged slot passes its check, each line that's decoded is one that
  // was sent.
  claim before hand_over(received, _) {
    every sent: Sent {
      if sent.is_valid(old @format)
          and sent.is_all_that_passes(all, old @format)
          and received is :decoded(line) {
        sent.has_line(line, old @format)
      }
    }
  } except [receive]

  // With no damage, every line comes out with the slot that it should. It's decoded as it was sent,
  // unless its band started before a switch of encoders.
  claim before hand_over(received, _) {
    line_number = (old self).lines_out() + hand_over.calls.size
    every sent: Sent, switch: Int {
      if sent.is_valid(old @format)
          and sent.arrives_intact_from(all, old @format, switch)
          and band_index(old @format, line_number) >= switch {
        received is :decoded(line) and sent.is_line(line_number, line, old @format)
      }
    }
  } except [receive]

  claim every sent: Sent, switch: Int {
    if sent.is_valid(@format) and sent.arrives_intact_from(all, @format, switch) {
      @lines_out() == lines_before(@format, all.size / @format.slot_bytes)
    }
  }

  match edit @kind {
    :unguarded(inner) => inner.decode(bytes, receive)
    :guarded(inner) => inner.decode(bytes, receive)
  }
}

// How many more bytes have to arrive before the next line comes out. Just after bytes were dropped
// from a guarded cable or added to it, the line may come sooner or later than that.
pub fn Decoder.bytes_to_next_line(self) -> Int {
  match @kind {
    :unguarded(inner) => inner.bytes_to_next_line()
    :guarded(inner) => inner.bytes_to_next_line()
  }
}
