// The far end of the cable.

import ./bits { bits_at }
import ./cable { are_due, payload_needed }
import ./controller { Controller, GroupBits, Plan }
import ./format { Format, fixed_bits, group_size, mark_bits, zone_bits }
import ./guarded { GuardedDecoder }
import ./history { History }
import ./line { Group, Line, Mode, describe, keeps_limits }
import ./packing { group_reach, is_dark_fixed_at, is_fixed_at, read_fixed, read_predicted }
import ./reading { GroupRead, LineRead, LineStart, read_group, read_groups, read_line, says_tissue }
import ./received { Received, hand_over }
import ./rounding { Lanes, add_misses, all_up_to, are_possible, from_top_bits }
import ./sent { Sent, band_index, lines_before }
import ./unguarded { UnguardedDecoder }
import ./zone { Zone, decoded_zone, has_mark, needs_marks }

type Kind = unguarded(UnguardedDecoder) | guarded(GuardedDecoder)

pub type Decoder { pub readonly format: Format, kind: Kind }
  claim match @kind {
    :unguarded(inner) => inner.format == @format and not @format.is_guarded()
    :guarded(inner) => inner.format == @format and @format.is_guarded()
  }

pub spec fn Decoder.bytes_given(self) -> [u8] {
  match @kind {
    :unguarded(inner) => inner.bytes_given()
    :guarded(inner) => inner.bytes_given()
  }
}

pub spec fn Decoder.lines_out(self) -> Int {
  match @kind {
    :unguarded(inner) => inner.lines_out()
    :guarded(inner) => inner.lines_out()
  }
}

pub fn Decoder.new(format: Format) -> Decoder {
  claim never panics
  claim result.format == format and result.bytes_given() == [] and result.lines_out() == 0
  claim result.bytes_to_next_line() == (1 + format.delay()) * format.slot_bytes

  if format.is_guarded() {
    return Decoder { format, kind: :guarded(GuardedDecoder.new(format)) }
  }

  Decoder { format, kind: :unguarded(UnguardedDecoder.new(format)) }
}

// Takes the cable's next bytes, in pieces of any size, and calls `receive` for each line that they
// complete. Unless the format is guarded, the first byte of all has to be the first of a frame.
pub fn Decoder.decode(edit self, bytes: [u8], receive: fn(Received)) {
  spec all = (old self).bytes_given() + bytes
  spec is_unguarded = not (old self).format.is_guarded()

  claim @format == old @format and @bytes_given() == all

  // Whatever arrives, the rows come out in order, from 0 to the last and round again.
  claim hand_over.calls.size == @lines_out() - (old self).lines_out() except [receive]
  claim before hand_over(received, _) {
    received.row() == ((old self).lines_out() + hand_over.calls.size) % old @format.height
  } except [receive]

  // Without guards, it hands over each line that has come due, however the bytes are cut up.
  claim if is_unguarded { are_due(@format, @lines_out(), all.size) }
  claim before hand_over(received, _) {
    line_number = (old self).lines_out() + hand_over.calls.size
    if is_unguarded {
      payload_needed(old @format, line_number) <= all.size
        and received.is_line_on(all, old @format, line_number)
    }
  } except [receive]

  // With guards, as long as no damaged slot passes its check, each line that's decoded is one that
  // was sent.
  claim before hand_over(received, _) {
    every sent: Sent {
      if sent.is_valid(old @format)
          and sent.is_all_that_passes(all, old @format)
          and received is :decoded(line) {
        sent.has_line(line, old @format)
      }
    }
  } except [receive]

  // With no damage, every line comes out with the slot that it should. It's decoded as it was sent,
  // unless its band started before a switch of encoders.
  claim before hand_over(received, _) {
    line_number = (old self).lines_out() + hand_over.calls.size
    every sent: Sent, switch: Int {
      if sent.is_valid(old @format)
          and sent.arrives_intact_from(all, old @format, switch)
          and band_index(old @format, line_number) >= switch {
        received is :decoded(line) and sent.is_line(line_number, line, old @format)
      }
    }
  } except [receive]

  claim every sent: Sent, switch: Int {
    if sent.is_valid(@format) and sent.arrives_intact_from(all, @format, switch) {
      @lines_out() == lines_before(@format, all.size / @format.slot_bytes)
    }
  }

  match edit @kind {
    :unguarded(inner) => inner.decode(bytes, receive)
    :guarded(inner) => inner.decode(bytes, receive)
  }
}

// How many more bytes have to arrive before the next line comes out. Just after bytes were dropped
// from a guarded cable or added to it, the line may come sooner or later than that.
pub fn Decoder.bytes_to_next_line(self) -> Int {
  match @kind {
    :unguarded(inner) => inner.bytes_to_next_line()
    :guarded(inner) => inner.bytes_to_next_line()
  }
}

// Fills in the current line. Returns false at a group that's too large or has impossible codes.
pub simd fn decode_groups(
  edit controller: Controller,
  edit history: History,
  edit groups: [Group],
  window: [u8],
) -> Bool {
  require controller.format == history.format, groups.size == history.format.group_count()
  proved require window.size == history.format.payload_window() + group_reach
  proved require controller.fractions_so_far == 0

  spec start = LineStart { controller: old controller, above: (old history).lines_above() }

  // It gives just what the bytes mean.
  claim result == (read_line(window, start) is not none)
  claim if read_line(window, start) is some(line) {
    line.controller == controller
      and line.pixels == history.left_of(history.format.group_count())
      and line.groups == groups
  }

  claim history.lines_above() == start.above
  claim if result {
    controller.fractions_so_far == 0 and keeps_limits(groups, history.format)
  }

  claim controller.format == old controller.format
  claim history.format == old history.format and history.row == old history.row

  format = history.format
  has_marks = needs_marks(format)

  // What was left in the buffer from earlier lines went down the cable first.
  var at: Size = controller.level
  for index in 0..groups.size {
    // The controller's level says where the next group starts.
    invariant controller.accounts_for(at, index)
    invariant keeps_limits(groups[..index], format)

    // The groups so far are what the bytes mean.
    invariant read_groups(window, start, index)
      == LineRead { controller, at, pixels: history.left_of(index), groups: groups[..index] }

    spec before = LineRead {
      controller,
      at,
      pixels: history.left_of(index),
      groups: groups[..index],
    }

    // The group can be read without leaving the window.
    prove (at + zone_bits) / 8 + group_reach <= window.size by {
      controller.within_window(at, index)
    }

    predictions = history.predict(index)
    is_tissue = bits_at(window, at, zone_bits) == 0
    plan = controller.plan(is_tissue)

    proof reading.next_group_reads(window, start, index, before, predictions, plan)
    var pixels = [u16(0); group_size]

    // Each call is inlined, so a group with no mark doesn't spend time on one.
    found = if has_marks and not is_tissue {
      get_group(window, at, edit pixels, predictions, is_tissue, is_marked: true, plan, format)
    } else {
      get_group(window, at, edit pixels, predictions, is_tissue, is_marked: false, plan, format)
    }

    (zone, mode, bits) = found else return false
    history.set(index, pixels)
    groups[index] = describe(controller, zone, plan, mode, bits)
    at += bits + controller.advance(bits)
  }

  true
}

// Reads a group into `pixels`, and returns its zone, its mode and its size.
inline fn get_group(
  window: [u8],
  at: Size,
  edit pixels: Lanes,
  predictions: Lanes,
  is_tissue: Bool,
  is_marked: Bool,
  plan: Plan,
  format: Format,
) -> (Zone, Mode, GroupBits)? {
  require plan.fixed_width <= format.depth, (at + zone_bits) / 8 + group_reach <= window.size
  proved require all_up_to(predictions, format.white())
  proved require is_tissue == says_tissue(window, at), is_marked == has_mark(is_tissue, format)
  claim if result is some((zone, mode, bits)) {
    read_group(window, at, plan, predictions, format) == GroupRead { zone, mode, bits, pixels }
      and all_up_to(pixels, format.white())
  } else {
    read_group(window, at, plan, predictions, format) is none
  }

  header_at = at + zone_bits
  if is_fixed_at(window, header_at) {
    is_dark = is_dark_fixed_at(window, header_at)
    if is_dark and not is_marked { return none }

    tops = read_fixed(window, header_at, plan.fixed_width)
    pixels = from_top_bits(tops, format.depth, plan.fixed_width)
    proof reading.fixed_group_reads(window, at, plan, predictions, format, tops, pixels)
    mark = if is_marked { some(not is_dark) } else { none }
    zone = decoded_zone(is_tissue, mark, pixels[0], format.white())
    return (zone, :fixed_width, fixed_bits(plan.fixed_width))
  }

  var codes = [u16(0); group_size]
  other_bits = zone_bits + if is_marked { mark_bits } else { 0 }
  size = try read_predicted(window, header_at, plan.max_bits() - other_bits, edit codes)
  if not are_possible(codes, plan.tolerance, format.white()) { return none }

  pixels = add_misses(codes, predictions, plan.tolerance, format.white())
  mark = if is_marked { some(bits_at(window, header_at + size, mark_bits) == 1) } else { none }
  (decoded_zone(is_tissue, mark, pixels[0], format.white()), :predicted, other_bits + size)
}
