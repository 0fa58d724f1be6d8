// The 16 bytes that end each slot of a guarded format, after its payload:
//
//   4 bytes  The slot's number, which runs on from frame to frame.
//   4 bytes  The controller's state as the slot's line went in, so a decoder can start at a band.
//   8 bytes  A CRC-64 of the format and the rest of the slot.

import crc
import ./format { Format, guard_bytes }

const check_bytes = 8

// A frame has a slot for each line, and then those of its pause.
pub fn frame_slots(format: Format) -> Int { format.height + format.delay() }

// Numbers go back to 0 after this many slots, which is all the whole frames that 32 bits can count.
pub fn number_count(format: Format) -> Int { (1 << 32) / frame_slots(format) * frame_slots(format) }

// What each slot's check starts from, so that no slot passes in another format.
pub fn seed_of(format: Format) -> u64 {
  fields: [Int; 7] = [
    format.width,
    format.height,
    format.depth,
    Int(format.mosaic),
    format.slot_bytes,
    format.buffer_bytes,
    format.band_height(),
  ]

  var seed = u64(0)
  for field in fields { seed = crc.crc64(seed, u32(field).le_bytes()) }
  seed
}

// Fills in the guard of a slot that has its payload.
pub fn seal(edit slot: [u8], seed: u64, number: u32, state: u32) {
  require slot.size >= guard_bytes

  slot.store_le32(slot.size - guard_bytes, number)
  slot.store_le32(slot.size - guard_bytes + 4, state)
  slot.store_le64(slot.size - check_bytes, crc.crc64(seed, slot[..slot.size - check_bytes]))
}

pub fn is_sealed(slot: [u8], seed: u64) -> Bool {
  require slot.size >= guard_bytes

  end = slot.size - check_bytes
  slot.load_le64(end) == crc.crc64(seed, slot[..end])
}

pub fn number_of(slot: [u8]) -> u32 {
  require slot.size >= guard_bytes

  slot.load_le32(slot.size - guard_bytes)
}

pub fn state_of(slot: [u8]) -> u32 {
  require slot.size >= guard_bytes

  slot.load_le32(slot.size - guard_bytes + 4)
}
