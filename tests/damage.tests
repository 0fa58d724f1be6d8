// The rules in NOTES.md for a guarded cable, on generated formats and damage.

import random
import ./samples { GuardedSetup, Picture }
import ./video { Kept, Video, decode_all, film, keep, lost_rows }
import ../thinwire { Decoder, Format }

type Filler = noise | zeros | echo  // An echo repeats the bytes that came just before it.

// `slots` and `bytes` add up to a break's size, where `bytes` is cut down to less than a slot.
type Harm = flip(mask: u8) | drop(slots: u8, bytes: u8) | add(slots: u8, bytes: u8, filler: Filler)

// It's that many whole slots after the last accident ended, and that far into a slot.
data Accident { slots_later: Int where 0 <= it <= 40, byte: u8, harm: Harm }

// What arrives, and the slots that the rules let the decoder treat as damaged.
data Damaged { cable: List<u8>, bad_slots: Set<Int> }

// The last frame's last slot is left whole, so that every break has an end.
fn damage(format: Format, sent: [u8], accidents: [Accident]) -> Damaged {
  size = format.slot_bytes
  var cable = List<u8>(), bad_slots = Set<Int>(), at = 0, rng = random.new(1)
  for accident in accidents {
    start = max(at, (at / size + accident.slots_later) * size + accident.byte % size)
    (dropped, added) = match accident.harm {
      :flip(_) => (1, 1)
      :drop(slots, bytes) => (slots * size + bytes % size, 0)
      :add(slots, bytes, _) => (0, slots * size + bytes % size)
    }

    if start + max(dropped, 1) > sent.size - size { break }
    cable.extend(sent[at..start])
    at = start + dropped
    for _ in 0..added {
      cable.push(match accident.harm {
        :flip(mask) => sent[start] ^ mask
        :add(_, _, :echo) if added <= cable.size => cable[cable.size - added]
        :add(_, _, :noise) => u8(rng.below(256))
        else => 0
      })
    }

    last = max(start, at - 1) / size + if accident.harm is :flip(_) { 0 } else { 2 }
    for slot in start / size..=last { bad_slots.add(slot) }
  }

  cable.extend(sent[at..])
  Damaged { cable, bad_slots }
}

fn may_be_lost(format: Format, bad_slots: Set<Int>, number: Int) -> Bool {
  band = format.band_lines else panic("the format is guarded")
  (frame, row) = (number / format.height, number % format.height)
  bad_slots.any(slot => {
    place = slot - frame * (format.height + format.delay())
    last_row = if place < format.height {
      place / band * band + band - 1
    } else {
      format.height - 1
    }

    0 <= place and place - format.delay() <= row <= last_row
  })
}

// Checks what holds whatever the damage is. Returns the number of each line that's decoded, and
// none for each that's lost.
fn expect_rules(format: Format, video: Video, damaged: Damaged, piece_size: Int) -> List<Int?> {
  (size, frame_slots) = (format.slot_bytes, format.height + format.delay())
  var slot_numbers = Map<List<u8>, Int>()
  for number, slot in video.cable.chunks(size) { slot_numbers[copy slot] = number }

  var decoder = Decoder.new(format), lines = List<Kept>(), numbers = List<Int?>()
  for at, byte in damaged.cable {
    decoder.decode([byte], received => {
      line = keep(received)
      expect line.row == lines.size % format.height
      var number: Int? = none
      if received is :decoded(_) {
        // It comes with the last byte of the slot that's `delay` after its own, as it was sent.
        slot = slot_numbers.get(damaged.cable[at + 1 - size..at + 1]) else panic("it's out of time")
        expect slot % frame_slots == line.row + format.delay()
        number = slot / frame_slots * format.height + line.row
        expect line == video.promised[slot / frame_slots * format.height + line.row]
      }

      lines.push(line)
      numbers.push(number)
    })
  }

  expect decode_all(format, damaged.cable, piece_size) == lines
  for round in numbers.chunks(format.height) {
    expect Set.of(round.filter_map(number => number.map(n => n / format.height))).size <= 1
  }

  for number in 0..video.promised.size {
    expect numbers.has(number) or may_be_lost(format, damaged.bad_slots, number)
  }

  numbers
}

fn expect_each_once(numbers: [Int?], video: Video) {
  expect numbers.size == video.promised.size
  for i, number in numbers { expect number is none or number == i }
}

fn four_frames(format: Format, picture: Picture) -> Video {
  film(format, [picture, :scene(:noise), picture, :scene(:tunnel)])
}

test "the rules hold for any accidents" (
  setup: GuardedSetup,
  picture: Picture,
  accidents: List<Accident>,
  piece: u8,
) {
  format = setup.format()
  video = four_frames(format, picture)
  _ = expect_rules(format, video, damage(format, video.cable, accidents), 1 + Int(piece))
}

test "with flipped bits and one short break, every line comes out exactly once" (
  setup: GuardedSetup,
  picture: Picture,
  flips: [(u8, u8, u8); 6],
  flips_before: u8,
  short_break: Accident,
) {
  format = setup.format()
  video = four_frames(format, picture)
  var accidents =
    flips.map(((slots, byte, mask)) => Accident { slots_later: slots % 4, byte, harm: :flip(mask) })
  harm: Harm = match short_break.harm {
    :flip(mask) => :flip(mask)
    :drop(_, bytes) => :drop(0, bytes)
    :add(_, bytes, filler) => :add(0, bytes, filler)
  }

  accidents.insert(flips_before % 7, Accident { ..short_break, harm })
  expect_each_once(expect_rules(format, video, damage(format, video.cable, accidents), 50), video)
}

test "so it does with many short breaks, if there's a whole slot after each" (
  setup: GuardedSetup,
  breaks: List<(u8, u8, u8, Filler?)>,
) {
  format = setup.format()
  video = four_frames(format, :scene(:chart))
  accidents = breaks.map(((slots, byte, bytes, filler)) => Accident {
    slots_later: 2 + slots % 3,
    byte,
    harm: if filler is some(added) { :add(0, bytes, added) } else { :drop(0, bytes) },
  })

  expect_each_once(expect_rules(format, video, damage(format, video.cable, accidents), 50), video)
}

// These have frames of a few slots, with delays of 1 and 3, and a short last band.
fn tiny_format() -> Format {
  (height, slot_bytes, buffer_bytes) = each((1, 48, 32), (3, 48, 32), (5, 33, 40))
  Format.new(2, height, 8, slot_bytes, buffer_bytes, band_lines: 2)
}

test "every line comes out exactly once after a short break at each edge of each slot" {
  format = tiny_format()
  video = four_frames(format, :scene(:noise))
  last = u8(format.slot_bytes - 1)
  for slots_later in 0..2 * (format.height + format.delay()) {
    for byte in [0, 1, last - 8, last] {
      for bytes in [1, 2, last] {
        for harm in [Harm.drop(0, bytes), :add(0, bytes, :zeros), :add(0, bytes, :echo)] {
          damaged = damage(format, video.cable, [Accident { slots_later, byte, harm }])
          expect_each_once(expect_rules(format, video, damaged, 7), video)
        }
      }
    }
  }
}

test "a decoder can join at every byte, of the first frame or a later one" {
  format = tiny_format()
  video = four_frames(format, :scene(:noise))
  size = format.slot_bytes
  frame_bytes = (format.height + format.delay()) * size
  for start in 0..3 * frame_bytes {
    harm = Harm.drop(u8(start / size), u8(start % size))
    damaged = damage(format, video.cable, [Accident { slots_later: 0, byte: 0, harm }])
    numbers = expect_rules(format, video, damaged, 7)
    if start % frame_bytes < size {
      expect numbers.size == (4 - start / frame_bytes) * format.height
    }
  }
}

test "no gap of whole frames is taken for none" {
  format = tiny_format()
  video = film(format, List.filled_by(302, i => Picture.patches(u32(i))))
  size = format.slot_bytes
  frame_slots = format.height + format.delay()
  for frames in [1, 2, 99, 100, 128, 256, 300] {
    cable = concat([video.cable[..size], video.cable[(1 + frames * frame_slots) * size..]])
    bad_slots = Set.of(List.filled_by(frames * frame_slots + 2, i => i + 1))
    _ = expect_rules(format, video, Damaged { cable, bad_slots }, 100)
  }
}

test "a restart loses the rest of a frame that has a row out, and any other goes unreported" (
  setup: GuardedSetup,
  rows: u8,
) {
  format = setup.format()
  (before, after) = (four_frames(format, :scene(:chart)), film(format, [:scene(:burst)]))
  (frames, rows_in) = (each(0, 1, 2), rows % format.height)
  rows_out = max(rows_in - format.delay(), 0)
  cut = (frames * (format.height + format.delay()) + rows_in) * format.slot_bytes
  lost = if rows_out > 0 { lost_rows(rows_out, format.height - 1) } else { [] }
  expect decode_all(format, concat([before.cable[..cut], after.cable]), 99)
    == before.promised[..frames * format.height + rows_out] + lost + after.promised
}
