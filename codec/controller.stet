// Watches the output buffer, and chooses how much error each group may have.
//
// It never sees a pixel. It's only told whether a group is tissue and its size, which the decoder
// knows too, so each end runs a controller of its own and they arrive at the same settings.

import ./format { FixedWidth, Format, fixed_bits, group_size, max_bytes }

pub type BitCount = Int where 0 <= it <= 8 * max_bytes
pub type GroupBits = Int where 0 <= it <= fixed_bits(12)
pub type Tolerance = Int where 0 <= it <= 1024

// As the buffer fills, the tolerance climbs this ladder, as far as the format's worst error. Two
// rungs save about a bit a pixel.
const ladder: [Tolerance; 21] = [
  0, 1, 2, 3, 4, 6, 8, 12, 16, 24, 32, 48, 64, 96, 128, 192, 256, 384, 512, 768, 1024,
]

// Tissue stays this many rungs below glare and darkness.
const tissue_lag = 3

// The settings for one group.
pub data Plan {
  tolerance: Tolerance,     // the error that a predicted group may have
  fixed_width: FixedWidth,  // what it falls back to
}

// If a predicted group would be larger than this, it falls back.
pub fn Plan.max_bits(self) -> GroupBits { fixed_bits(@fixed_width) }

pub type Controller {
  pub readonly format: Format,
  pub readonly level: BitCount = 0,  // what's waiting in the buffer

  // How far up the ladder the level was one group ago. Since it's a group late, the processor can
  // start on a group before it knows the size of the one before.
  strain: Int where 0 <= it <= 23 = 0,

  // A slot's bits are shared out evenly among a line's groups. Each gets `drain`, and one more
  // whenever the fractions of a bit that are left over have added up to a whole one.
  drain: BitCount,
  fraction: BitCount,
  pub readonly fractions_so_far: BitCount = 0,

  top_rung: Int where 0 <= it <= 20,
}
  // Whatever came before, the buffer has room for the largest group that the strain allows.
  claim @level + size_limit(@format, @top_rung, @strain) <= 8 * @format.buffer_bytes

  // The cable takes a group of the sure width away as fast as it's made.
  claim fixed_bits(@format.sure_width) <= @drain <= 8 * @format.payload_bytes
  claim @drain * @format.group_count() + @fraction == 8 * @format.payload_bytes
  claim 0 <= @fraction < @format.group_count() and 0 <= @fractions_so_far < @format.group_count()
  claim @strain <= @top_rung + tissue_lag
  claim ladder[@top_rung] == @format.worst_error()

  // The strain is late by no more than the largest group can add to the level.
  claim (@level - group_size * (@format.depth - @format.sure_width)) * (@top_rung + tissue_lag + 1)
    < (@strain + 1) * (8 * @format.buffer_bytes - fixed_bits(@format.sure_width) + 1)

// A group has no more bits of each pixel, beyond the sure width, than the strain has steps left.
spec fn size_limit(format: Format, top_rung: Int, strain: Int) -> Int {
  fixed_bits(format.sure_width)
    + group_size * min(format.depth - format.sure_width, max(top_rung + tissue_lag - strain, 0))
}

pub fn Controller.new(format: Format) -> Controller {
  dropped_bits = format.depth - format.sure_width
  Controller {
    format,
    drain: 8 * format.payload_bytes / format.group_count(),
    fraction: 8 * format.payload_bytes % format.group_count(),
    top_rung: max(2 * dropped_bits - 2, dropped_bits),
  }
}

// All that one line's controller hands on to the next, as a guarded slot carries it.
pub fn Controller.state(self) -> u32 { u32(32 * @level + @strain) }

// The controller at the start of a line that had this state. It's none if no controller could have.
pub fn Controller.resume(format: Format, state: u32) -> Controller? {
  empty = Controller.new(format)
  (level, strain) = (Int(state) / 32, Int(state) % 32)

  // These are the type's claims on the level and the strain.
  steps = empty.top_rung + tissue_lag + 1
  dropped_bits = format.depth - format.sure_width
  most_level = 8 * format.buffer_bytes - fixed_bits(format.sure_width)
  if strain >= steps { return none }
  if level + group_size * min(dropped_bits, steps - 1 - strain) > most_level { return none }
  if (level - group_size * dropped_bits) * steps >= (strain + 1) * (most_level + 1) { return none }

  Controller { ..empty, level, strain }
}

// Between lines, the state is all that there is to a controller.
pub proof fn Controller.resumes(self) {
  require @fractions_so_far == 0
  claim Controller.resume(@format, @state()) == self

  prove @drain == 8 * @format.payload_bytes / @format.group_count()
  prove @top_rung == Controller.new(@format).top_rung
}

// Whether the bits before `at`, counted from the start of a line's slot, are just those that the
// cable has taken in the time of so many groups and those that are still in the buffer.
pub spec fn Controller.accounts_for(self, at: Int, groups: Int) -> Bool {
  (at - @level) * @format.group_count() + @fractions_so_far == groups * 8 * @format.payload_bytes
}

// Since the buffer is never overfull, a group starts within the slots that each end has in memory.
pub proof fn Controller.within_window(self, at: Int, groups: Int) {
  require @accounts_for(at, groups), 0 <= groups < @format.group_count()
  claim at <= 8 * @format.payload_window()

  prove at - @level <= 8 * @format.payload_bytes
}

// In a line's time, the cable takes exactly one slot.
pub proof fn Controller.line_is_whole(self, at: Int) {
  require @accounts_for(at, @format.group_count())
  claim at - @level == 8 * @format.payload_bytes and @fractions_so_far == 0
}

// How many more bits the buffer can take.
pub fn Controller.room(self) -> Int { 8 * @format.buffer_bytes - @level }

// Whether the next group may be this large.
pub spec fn Controller.allows(self, bits: Int) -> Bool {
  bits <= size_limit(@format, @top_rung, @strain)
}

pub fn Controller.plan(self, is_tissue: Bool) -> Plan {
  // The group fits in the buffer, whether it's predicted or falls back.
  claim @allows(result.max_bits()) and result.max_bits() <= @room()

  // Neither way is worse than the format promises.
  claim result.tolerance <= @format.worst_error()
  claim @format.sure_width <= result.fixed_width <= @format.depth

  rung = if is_tissue { max(@strain - tissue_lag, 0) } else { min(@strain, @top_rung) }
  tolerance = ladder[rung]

  // The fixed-width mode keeps to the tolerance too.
  Plan { tolerance, fixed_width: @format.depth - u64(tolerance).bit_width() }
}

// What `advance` leaves, and the zeros that it returns.
pub spec fn Controller.after(self, bits: GroupBits) -> (Controller, BitCount) {
  require @allows(bits)

  var next = self
  zeros = next.advance(bits)
  (next, zeros)
}

// Puts a group in the buffer, and lets the cable run for one group's time. The cable can't stop, so
// if the buffer runs dry it sends zeros. Returns how many it sent.
pub fn Controller.advance(edit self, bits: GroupBits) -> BitCount {
  proved require @allows(bits)
  claim @format == old @format

  // What leaves the buffer, with the zeros, is a group's share of a slot, to within a bit.
  claim (old @level + bits + result - @level) * @format.group_count() + @fractions_so_far
    == 8 * @format.payload_bytes + old @fractions_so_far

  // The rungs are spread evenly over the levels that the buffer can be at between groups.
  level_count = 8 * @format.buffer_bytes - fixed_bits(@format.sure_width) + 1
  @strain = @level * (@top_rung + tissue_lag + 1) / level_count

  // The buffer is so large that no group raises the strain by more than two steps, and that each
  // step that's left has room for four bits of each pixel.
  spec dropped_bits = @format.depth - @format.sure_width
  spec steps = @top_rung + tissue_lag + 1
  prove @top_rung == max(2 * dropped_bits - 2, dropped_bits)
  prove 8 * dropped_bits * steps <= level_count by { cases dropped_bits }
  prove @strain <= old @strain + 2
  prove dropped_bits == 0 or 64 * (steps - 1 - @strain) < level_count - @level

  var sent: Int = @drain
  @fractions_so_far += @fraction
  if @fractions_so_far >= @format.group_count() {
    @fractions_so_far -= @format.group_count()
    sent += 1
  }

  waiting = @level + bits
  @level = max(waiting - sent, 0)
  max(sent - waiting, 0)
}
