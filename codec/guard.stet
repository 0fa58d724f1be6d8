// The 16 bytes that end each slot of a guarded format, after its payload:
//
//   4 bytes  The slot's number, which runs on from frame to frame.
//   4 bytes  The controller's state as the slot's line went in, so a decoder can start at a band.
//   8 bytes  A CRC-64 of the format and the rest of the slot.

part proofs/guard

import crc
import ./format { Format, guard_bytes, max_bytes, max_side }

const check_bytes = 8

// A frame has a slot for each line, and then those of its pause.
pub fn frame_slots(format: Format) -> Int {
  claim 1 <= format.delay() and result <= max_side + max_bytes.ceil_div(3)

  format.height + format.delay()
}

// Numbers go back to 0 after this many slots, which is all the whole frames that 32 bits can count.
pub fn number_count(format: Format) -> Int {
  claim result % frame_slots(format) == 0 and 759 * frame_slots(format) <= result <= 1 << 32

  (1 << 32) / frame_slots(format) * frame_slots(format)
}

// The number of the frame that a slot is in.
pub fn frame_of(format: Format, slot_number: u32) -> Int { slot_number / frame_slots(format) }

// What each slot's check starts from, so that no slot passes in another format.
pub fn seed_of(format: Format) -> u64 {
  claim never panics

  fields: [Int; 7] = [
    format.width,
    format.height,
    format.depth,
    Int(format.mosaic),
    format.slot_bytes,
    format.buffer_bytes,
    format.band_height(),
  ]

  var seed = u64(0)
  for field in fields { seed = crc.crc64(seed, u32(field).le_bytes()) }

  // The default levels are left out, so such a format still suits an end that has no others.
  if format.has_default_levels() { return seed }

  seed = crc.crc64(seed, u32(format.dark_level).le_bytes())
  crc.crc64(seed, u32(format.glare_level).le_bytes())
}

// One of the slots or the payloads in some bytes.
pub spec fn piece(bytes: [u8], size: Int, index: Int) -> [u8] {
  opaque

  start = max(index * size, 0)
  bytes[min(start, bytes.size)..min(start + max(size, 0), bytes.size)]
}

// Whether a slot is this payload, with a guard that has this number.
pub spec fn wraps(slot: [u8], payload: [u8], format: Format, slot_number: Int) -> Bool {
  opaque

  format.is_guarded()
    and slot.size == format.slot_bytes
    and slot[..format.payload_bytes] == payload
    and is_sealed(slot, seed_of(format))
    and number_of(slot) == slot_number
}

// Whether the slots are the first so many of these payloads, numbered in turn, and the first has
// this state.
pub spec fn wraps_all(
  slots: [u8],
  payloads: [u8],
  format: Format,
  first_number: Int,
  state: u32,
  count: Int,
) -> Bool {
  (size, payload) = (format.slot_bytes, format.payload_bytes)
  format.is_guarded()
    and 1 <= count
    and slots.size == count * size
    and state_of(slots[..size]) == state
    and every i in 0..count {
      wraps(piece(slots, size, i), piece(payloads, payload, i), format, first_number + i)
    }
}

// Turns payloads into whole slots, each with its guard. Only the first is sent with a line, so only
// that has a state.
//
// The payloads start `guard_bytes` into `slots`. The first moves back to make room for its guard,
// so sealing one slot leaves alone all that follows its payload.
pub fn seal_all(
  edit slots: [u8],
  format: Format,
  seed: u64,
  first_number: u32,
  state: u32,
  count: Size,
) {
  require format.is_guarded(), 1 <= count, count * format.slot_bytes <= slots.size
  require first_number + count <= 1 << 32
  proved require seed == seed_of(format)

  spec size = format.slot_bytes
  spec payload = format.payload_bytes
  spec payloads = (old slots)[guard_bytes..]

  claim every i in 0..count {
    wraps(piece(slots, size, i), piece(payloads, payload, i), format, first_number + i)
  }

  claim state_of(slots[..size]) == state
  claim slots[count * size..] == (old slots)[count * size..]

  for index in reverse 0..count {
    invariant slots[guard_bytes..guard_bytes + index * payload] == payloads[..index * payload]
    invariant every i in index..count {
      wraps(piece(slots, size, i), piece(payloads, payload, i), format, first_number + i)
    }

    spec before = slots
    start = index * format.slot_bytes
    slots.copy_items(guard_bytes + index * format.payload_bytes, start, format.payload_bytes)
    slot_number = u32(first_number + index)
    own_state = if index == 0 { state } else { 0 }
    seal(edit slots[start..start + format.slot_bytes], seed, slot_number, own_state)
    prove piece(payloads, payload, index)
      == before[guard_bytes..][index * payload..(index + 1) * payload]
    prove every i in index + 1..count { piece(slots, size, i) == piece(before, size, i) }
  }
}

fn seal(edit slot: [u8], seed: u64, slot_number: u32, state: u32) {
  require slot.size >= guard_bytes
  claim is_sealed(slot, seed) and number_of(slot) == slot_number and state_of(slot) == state
  claim slot[..slot.size - guard_bytes] == (old slot)[..slot.size - guard_bytes]

  slot.store_le32(slot.size - guard_bytes, slot_number)
  slot.store_le32(slot.size - guard_bytes + 4, state)
  slot.store_le64(slot.size - check_bytes, crc.crc64(seed, slot[..slot.size - check_bytes]))
}

pub fn is_sealed(slot: [u8], seed: u64) -> Bool {
  require slot.size >= guard_bytes

  end = slot.size - check_bytes
  slot.load_le64(end) == crc.crc64(seed, slot[..end])
}

pub fn number_of(slot: [u8]) -> u32 {
  require slot.size >= guard_bytes

  slot.load_le32(slot.size - guard_bytes)
}

pub fn state_of(slot: [u8]) -> u32 {
  require slot.size >= guard_bytes

  slot.load_le32(slot.size - guard_bytes + 4)
}
