// What each end asks the heap for as it's made. It's proved that neither allocates after that.

import sim
import ./samples { guarded, least_buffer }
import ../thinwire { Decoder, Encoder, Format, Height, Width }

test "each end holds three lines and the buffer, however tall the picture is" (
  width: Width,
  height: Height,
  extra_slot_bytes: u16,
  extra_buffer_bytes: u16,
) {
  slot_bytes = 3 * width.ceil_div(16) + Int(extra_slot_bytes)
  buffer_bytes = least_buffer(width, 12, slot_bytes) + extra_buffer_bytes
  format = Format.new(width, height, 12, slot_bytes, buffer_bytes)
  limit = 7 * width + format.buffer_bytes + 2 * slot_bytes + 256
  expect 6 * width <= sim.bytes_allocated(() => { _ = Encoder.new(format) }) <= limit
  expect 6 * width <= sim.bytes_allocated(() => { _ = Decoder.new(format) }) <= limit
}

test "with guards, each end holds a few more slots" (
  width: Width,
  height: Height,
  extra_slot_bytes: u16,
  extra_buffer_bytes: u16,
) {
  payload_bytes = 3 * width.ceil_div(16) + Int(extra_slot_bytes)
  buffer_bytes = least_buffer(width, 12, payload_bytes) + extra_buffer_bytes
  format = guarded(Format.new(width, height, 12, payload_bytes, buffer_bytes), band_lines: 16)
  encoder_limit = 7 * width + (format.delay() + 2) * format.slot_bytes + 256
  decoder_limit = 7 * width + buffer_bytes + 4 * format.slot_bytes + 4 * format.delay() + 256
  expect 6 * width <= sim.bytes_allocated(() => { _ = Encoder.new(format) }) <= encoder_limit
  expect 6 * width <= sim.bytes_allocated(() => { _ = Decoder.new(format) }) <= decoder_limit
}
