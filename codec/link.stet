// The rules of the whole link, proved on the calls that a user makes.
//
// These functions are here to carry their claims, and the package never runs them.

import ./cable { are_due, frame_number, shows }
import ./decoder { Decoder }
import ./encoder { Encoder }
import ./format { Format }
import ./line { Group, has_true_zones, keeps_limits }
import ./received { Received, hand_over }
import ./rounding { all_up_to, is_within }
import ./sent { band_index, payload_in }

spec fn could_measure(format: Format, pixels: [u16]) -> Bool {
  pixels.size == format.width and all_up_to(pixels, format.white())
}

// Whether each group fitted in the buffer and is in the zone of what the camera measured, and each
// pixel is within its group's declared error.
spec fn is_faithful(camera: [u16], pixels: [u16], groups: [Group], format: Format) -> Bool {
  opaque

  keeps_limits(groups, format)
    and has_true_zones(groups, camera, format)
    and every x, measured in camera {
      pixels.get(x) is some(pixel)
        and groups.get(x / 16) is some(group)
        and is_within(measured, pixel, group.max_error)
    }
}

// Sends some lines through a new encoder and a new decoder, and cuts the cable's bytes into pieces
// of the given sizes, with the rest as a last piece.
pub fn send_video(format: Format, camera: [List<u16>], piece_sizes: [Size], receive: fn(Received)) {
  proved require every pixels in camera { could_measure(format, pixels) }
  claim succeeds

  // The lines come out in order. None is lost, and each is faithful to the one that went in.
  claim before hand_over(received, _) {
    line_number = hand_over.calls.size
    line_number < camera.size
      and received is :decoded(line)
      and line.frame == frame_number(format, line_number)
      and line.row == line_number % format.height
      and line.pixels.size == format.width
      and is_faithful(camera[line_number], line.pixels, line.groups, format)
  } except [receive]

  // They all come out, apart from the last `delay` of a frame that isn't finished.
  claim if succeeds {
    hand_over.calls.size == camera.size - min(camera.size % format.height, format.delay())
  } except [receive]

  var near_end = Encoder.new(format), wire = List<u8>()
  for line_number, pixels in camera {
    invariant near_end.format == format and near_end.bytes_sent() == wire
    invariant near_end.lines_coded().size == line_number
    invariant every earlier, line in near_end.lines_coded() {
      is_faithful(camera[earlier], line.pixels, line.groups, format)
    }

    send_line(edit near_end, pixels, edit wire)
  }

  var far_end = Decoder.new(format), at: Size = 0
  for piece in 0..piece_sizes.size + 1 {
    invariant far_end.format == format and at <= wire.size and far_end.bytes_given() == wire[..at]
    invariant far_end.lines_out() == hand_over.calls.size

    // The last piece takes all the bytes that are left.
    invariant piece <= piece_sizes.size or at == wire.size

    end = if piece_sizes.get(piece) is some(size) { min(at + size, wire.size) } else { wire.size }
    receive_bytes(near_end, edit far_end, wire[at..end], receive)
    at = end
  }

  proof sent.payload_of_lines(format, camera.size, wire.size)
  proof cable.lines_due_from(format, camera.size, far_end.lines_out())
}

// One call of `encode`, whatever the encoder has seen before. A function that returns a place can't
// have claims of its own.
pub fn send_line(edit near_end: Encoder, pixels: [u16], edit wire: List<u8>) {
  proved require wire == near_end.bytes_sent()

  spec format = old near_end.format
  spec line_number = (old near_end).lines_coded().size

  claim succeeds == could_measure(format, pixels)
  claim if fails { identical(near_end, old near_end) }
  claim near_end.format == format and wire == near_end.bytes_sent()

  // The cable runs at its fixed rate.
  claim if succeeds {
    wire.size
      == old wire.size
        + format.slot_bytes
          * if (line_number + 1) % format.height > 0 { 1 } else { 1 + format.delay() }
  }

  // There's one more line, which is what `last_line` gives, and is faithful to the camera's.
  claim if succeeds {
    near_end.lines_coded().size == line_number + 1
      and (old near_end).lines_coded().is_prefix_of(near_end.lines_coded())
  }

  claim if succeeds {
    coded = near_end.lines_coded()[line_number]
    near_end.last_line() is some(line)
      and shows(line, coded, format, line_number)
      and is_faithful(pixels, coded.pixels, coded.groups, format)
  }

  proof cable.next_slot(format, line_number)
  wire.extend(near_end.encode(pixels))
}

// One call of `decode`, at any time, on the next of the bytes that an encoder has returned.
pub fn receive_bytes(near_end: Encoder, edit far_end: Decoder, bytes: [u8], receive: fn(Received)) {
  spec arrived = (old far_end).bytes_given() + bytes

  proved require far_end.format == near_end.format, arrived.is_prefix_of(near_end.bytes_sent())
  claim far_end.format == near_end.format and far_end.bytes_given() == arrived

  // Each line comes out as soon as it's due, with the pixels and settings that `last_line` gave.
  claim are_due(near_end.format, far_end.lines_out(), payload_in(near_end.format, arrived.size))
  claim hand_over.calls.size == far_end.lines_out() - (old far_end).lines_out() except [receive]
  claim before hand_over(received, _) {
    line_number = (old far_end).lines_out() + hand_over.calls.size
    line_number < near_end.lines_coded().size
      and received is :decoded(line)
      and shows(line, near_end.lines_coded()[line_number], near_end.format, line_number)
  } except [receive]

  prove every line_number in 0..arrived.size {
    if not near_end.format.is_guarded()
        and cable.payload_needed(near_end.format, line_number) <= arrived.size {
      line_number < near_end.lines_coded().size
        and cable.line_on(arrived, near_end.format, line_number)
          == near_end.lines_coded()[line_number]
    }
  } by {
    near_end.line_reads_back(arrived, line_number)
  }

  proof if near_end.format.is_guarded() {
    near_end.sent().intact_with_no_switch(arrived, near_end.format)
  }

  proof sent.lines_before_are_due(near_end.format, arrived.size / near_end.format.slot_bytes)
  far_end.decode(bytes, receive)
}

// One call of `decode` on a guarded cable, with any bytes flipped, dropped, added or out of order.
// - It assumes that no damaged slot passes its check. README.md gives the odds of that.
// - That also means that the slots' numbers haven't gone back to 0.
pub fn receive_damaged(
  near_end: Encoder,
  edit far_end: Decoder,
  bytes: [u8],
  receive: fn(Received),
) {
  spec format = near_end.format

  proved require far_end.format == format, format.is_guarded()
  proved require near_end.sent().is_all_that_passes(far_end.bytes_given() + bytes, format)

  // A line that's given as decoded has the frame, row, pixels and settings that `last_line` gave.
  claim before hand_over(received, _) {
    if received is :decoded(line) {
      any line_number, coded in near_end.lines_coded() { shows(line, coded, format, line_number) }
    }
  } except [receive]

  far_end.decode(bytes, receive)
}

// One call of `decode` on a guarded cable that has one encoder's slots before the one at `switch`,
// and another's from there on.
pub fn receive_switched(
  first: Encoder,
  second: Encoder,
  switch: Size,
  edit far_end: Decoder,
  bytes: [u8],
  receive: fn(Received),
) {
  spec format = second.format
  spec cut = switch * format.slot_bytes
  spec arrived = (old far_end).bytes_given() + bytes

  proved require first.format == format, far_end.format == format, format.is_guarded()
  proved require cut <= first.bytes_sent().size, cut <= second.bytes_sent().size
  proved require arrived.is_prefix_of(first.bytes_sent()[..cut] + second.bytes_sent()[cut..])

  // Each line comes out as soon as it's due.
  claim are_due(format, far_end.lines_out(), payload_in(format, arrived.size))
  claim hand_over.calls.size == far_end.lines_out() - (old far_end).lines_out() except [receive]

  // Every band that starts at the switch or later is as the second encoder's `last_line` gave it.
  claim before hand_over(received, _) {
    line_number = (old far_end).lines_out() + hand_over.calls.size
    if band_index(format, line_number) >= switch {
      line_number < second.lines_coded().size
        and received is :decoded(line)
        and shows(line, second.lines_coded()[line_number], format, line_number)
    }
  } except [receive]

  proof second.sent().intact_after_switch(first.sent(), arrived, format, switch)
  proof sent.lines_before_are_due(format, arrived.size / format.slot_bytes)
  far_end.decode(bytes, receive)
}
