// Finds the slots in a guarded cable's bytes.
//
// A slot is due one slot's bytes after the one before. If it isn't there, the finder tries every
// byte as the end of one. It never searches an undamaged cable, so no picture can mislead it there.

import crc
import ./format { Format, SlotBytes, guard_bytes }
import ./guard { is_sealed, seed_of }

pub type Outcome =
  | waiting  // It needs more bytes.
  | found    // A sealed slot ends here.
  | missed   // None has ended for a slot's bytes.

pub type Finder {
  pub readonly slot_bytes: SlotBytes,
  pub readonly seed: u64,
  recent: List<u8>,  // the slot that was found or missed last, and then the bytes since
  filled: Size = 0,  // how many of those there are
  pub readonly is_searching: Bool = false,
  rolling: RollingCheck,
  pub readonly given: ProofOnly<Given> = proof_only(Given {}),
} where guard_bytes <= slot_bytes, recent.size == 2 * slot_bytes, filled < slot_bytes
  // It holds the last bytes that it was given.
  claim ends_with(
    @given.bytes,
    @recent[if @is_searching { 0 } else { @slot_bytes }..@slot_bytes + @filled],
  )

pub spec data Given { bytes: [u8] = [] }

pub spec fn ends_with(bytes: [u8], end: [u8]) -> Bool {
  end.size <= bytes.size and bytes[bytes.size - end.size..] == end
}

pub fn Finder.new(format: Format) -> Finder {
  require format.is_guarded()

  seed = seed_of(format)
  recent = List.filled(2 * format.slot_bytes, u8(0))
  rolling = RollingCheck.new(seed, zeros: recent[..format.slot_bytes])
  Finder { slot_bytes: format.slot_bytes, seed, recent, rolling }
}

// Takes bytes until a slot is found or missed, or they run out. Returns how many it took.
pub fn Finder.scan(edit self, bytes: [u8]) -> (Size, Outcome) {
  require not bytes.is_empty()
  claim 1 <= result.0 <= bytes.size and @given.bytes == old @given.bytes + bytes[..result.0]
  claim @slot_bytes == old @slot_bytes and @seed == old @seed

  // The slot is the last bytes that arrived, and it's found just when it's sealed.
  claim if result.1 is not :waiting {
    ends_with(@given.bytes, @slot())
      and @bytes_to_next_slot() == @slot_bytes
      and @is_searching == (result.1 is :missed)
      and @is_searching == not is_sealed(@slot(), @seed)
  }

  // Unless it's searching, it only looks where a slot is due.
  claim if not old @is_searching {
    wanted = (old self).bytes_to_next_slot()
    result.0 == min(bytes.size, wanted)
      and (result.1 is :waiting) == (bytes.size < wanted)
      and (result.1 is not :waiting
        or (not @is_searching and @bytes_to_next_slot() == wanted - bytes.size))
  }

  size = @slot_bytes
  due_in = @bytes_to_next_slot()
  var count = min(bytes.size, due_in), may_be_sealed = false
  @recent[size + @filled..size + @filled + count].copy_from(bytes[..count])
  if @is_searching
      and @rolling.search(@recent[@filled..@filled + count], bytes[..count]) is some(used) {
    (count, may_be_sealed) = (used, true)
  }

  @given = proof_only(Given { bytes: @given.bytes + bytes[..count] })
  if not may_be_sealed and count < due_in {
    @filled += count
    return (count, :waiting)
  }

  @recent.copy_items(@filled + count, 0, size)
  @filled = 0
  @is_searching = not is_sealed(@recent[..size], @seed)
  if not @is_searching { return (count, :found) }

  @rolling.check = crc.crc64(@seed, @recent[..size])
  (count, :missed)
}

// The slot that was just found.
pub fn Finder.slot(self) -> [u8] { @recent[..@slot_bytes] }

pub fn Finder.bytes_to_next_slot(self) -> Int { @slot_bytes - @filled }

// Any bytes that are followed by their own CRC-64 have this one.
const sealed_check = crc.crc64(0, [0; 8])

// The CRC of the last slot's worth of bytes. It moves on by a byte in the same time however large a
// slot is, since a CRC is linear: each bit of the byte that leaves has a fixed effect to undo.
type RollingCheck { check: u64 = 0, zero_effect: u64, bit_effects: [u64; 8] }

fn RollingCheck.new(seed: u64, zeros: [u8]) -> RollingCheck {
  after_zero = crc.crc64(crc.crc64(seed, [0]), zeros)
  var bit_effects = [u64(0); 8]
  for bit in 0..8 {
    bit_effects[bit] = after_zero ^ crc.crc64(crc.crc64(seed, [u8(1) << bit]), zeros)
  }

  RollingCheck { zero_effect: after_zero ^ crc.crc64(seed, zeros), bit_effects }
}

// Moves on until it has a sealed slot's check, and returns how many bytes that took.
fn RollingCheck.search(edit self, leaving: [u8], arriving: [u8]) -> Size? {
  require leaving.size == arriving.size
  claim if result is some(count) { 1 <= count <= arriving.size }

  for at, byte in leaving {
    var effect = @zero_effect
    for bit in 0..8 { effect ^= @bit_effects[bit] *% u64((byte >> bit) & 1) }
    @check = crc.crc64(@check, arriving[at..at + 1]) ^ effect
    if @check == sealed_check { return at + 1 }
  }

  none
}
