// Says how many lines a guarded decoder has to hand over, as each slot is found or missed.
//
// A missed slot is taken to be the one that was due, so flipped bits don't upset the timing. The
// next slot that's found says where the cable really is.

import ./format { Format }
import ./guard { frame_slots, number_count }

pub type Schedule {
  pub readonly format: Format,
  pub readonly due: u32 = 0,  // the number of the first slot that hasn't been passed
  last_found: u32? = none,
}

pub fn Schedule.new(format: Format) -> Schedule { Schedule { format } }

// The row that's to be handed over next.
pub fn Schedule.row(self) -> Int { rows_before(@format, @due) }

// How many slots have to pass before the one that it comes out with.
pub fn Schedule.slots_to_wait(self) -> Int { max(@format.delay() - @due % frame_slots(@format), 0) }

// Passes the slot that's due, and returns how many lines come out with it, which is 0 or 1.
pub fn Schedule.pass(edit self) -> Int {
  claim @format == old @format
  claim result == Int((old self).slots_to_wait() == 0)
    and @due == (old @due + 1) % number_count(@format)
  claim @row() == ((old self).row() + result) % @format.height

  proof guard.place_is_kept(@format, @due + 1)
  lines = Int(@slots_to_wait() == 0)
  @due = u32((Int(@due) + 1) % number_count(@format))
  lines
}

// Moves to a slot that was found, and returns how many lines come out. Those that fill in for a
// break are first, and then comes the slot's own, if it has one.
pub fn Schedule.find(edit self, slot_number: u32) -> Int {
  spec own_row = slot_number % frame_slots(old @format) - (old self).format.delay()

  claim @format == old @format
  claim 0 <= result <= 2 * @format.height and @row() == ((old self).row() + result) % @format.height
  claim if result > 0 and own_row >= 0 {
    ((old self).row() + result - 1) % @format.height == own_row
  }

  // The slot that's due has just its own line.
  claim if slot_number == old @due and slot_number < number_count(@format) {
    result == Int(own_row >= 0) and @due == (slot_number + 1) % number_count(@format)
  }

  if @last_found is none { @join(slot_number) }
  must_wait = @can_wait_from(slot_number)
  @last_found = slot_number
  if must_wait { return 0 }

  // Unless the slot is further on in the same frame, a frame that's been started has to end first.
  slots = frame_slots(@format)
  is_further_on = slot_number / slots == @due / slots and slot_number >= @due
  end = if is_further_on or @row() == 0 { 0 } else { @format.height }
  skipped = end + rows_before(@format, slot_number) - @row()
  @due = slot_number
  skipped + @pass()
}

// Until a slot is found, the count is from the decoder's first byte, and the frame is unknown.
// Takes this slot for the last one counted that has its place in a frame, or else for one in the
// first.
fn Schedule.join(edit self, slot_number: u32) {
  claim @format == old @format and @row() == (old self).row()
  claim if slot_number == old @due and slot_number < number_count(@format) { @due == slot_number }

  slots = frame_slots(@format)
  behind = (Int(@due) - slot_number).floor_mod(slots)
  lead = if behind <= @due { behind } else { behind - slots }
  proof guard.place_is_kept(@format, slot_number + lead)
  @due = u32((slot_number + lead) % number_count(@format))
}

// Added bytes make the count run ahead of the cable. The cable is left to catch up, unless it has
// gone backward, or the next line that it could give has already been called lost.
fn Schedule.can_wait_from(self, slot_number: u32) -> Bool {
  lead = @lead_over(slot_number)
  if @last_found is some(last) and lead > @lead_over(last) { return false }
  0 < lead <= slots_to_band(@format, slot_number) + @format.delay()
}

fn Schedule.lead_over(self, slot_number: u32) -> Int {
  (Int(@due) - slot_number).floor_mod(number_count(@format))
}

// How many of its frame's lines come out before this slot.
fn rows_before(format: Format, slot_number: u32) -> Int {
  max(slot_number % frame_slots(format) - format.delay(), 0)
}

// How many slots it is from this one to the first that starts a band, which may be itself.
fn slots_to_band(format: Format, slot_number: u32) -> Int {
  place = slot_number % frame_slots(format)
  band_start = place.round_up(format.band_height())
  (if band_start < format.height { band_start } else { frame_slots(format) }) - place
}
