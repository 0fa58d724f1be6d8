// Numbers a guarded encoder's slots, and gives each its guard.

import ./format { Format, guard_bytes }
import ./guard { frame_of, number_count, seal_all, seed_of, wraps_all }

spec data Sealed { bytes: [u8] = [] }

pub type Sealer {
  pub readonly format: Format,
  seed: u64,
  pub readonly next_number: u32 = 0,
  pub readonly last_frame: Int = 0,  // the number of the frame that the last slot was in
  so_far: ProofOnly<Sealed> = proof_only(Sealed {}),
}
  claim @format.is_guarded() and @seed == seed_of(@format)

// All the slots that it has sealed.
pub spec fn Sealer.wire(self) -> [u8] { @so_far.bytes }

pub fn Sealer.new(format: Format) -> Sealer {
  require format.is_guarded()

  Sealer { format, seed: seed_of(format) }
}

// Seals the slots that are sent for one line, in place, as `seal_all` does.
pub fn Sealer.seal(edit self, edit output: [u8], state: u32, count: Size) {
  proved require 1 <= count, count * @format.slot_bytes <= output.size
  proved require @next_number + count <= number_count(@format)

  spec format = old @format
  spec size = format.slot_bytes

  claim @format == format and @wire() == (old self).wire() + output[..count * size]
  claim @next_number == (old @next_number + count) % number_count(format)
  claim @last_frame == frame_of(format, old @next_number)
  claim output[count * size..] == (old output)[count * size..]
  claim wraps_all(
    output[..count * size],
    (old output)[guard_bytes..],
    format,
    old @next_number,
    state,
    count,
  )

  seal_all(edit output, @format, @seed, @next_number, state, count)
  proof guard.pieces_of_start(output, size, count)
  @last_frame = frame_of(@format, @next_number)
  @next_number = u32((@next_number + count) % number_count(@format))
  @so_far = proof_only(Sealed { bytes: @so_far.bytes + output[..count * size] })
}
