part of guarded

// A decoder's parts at the end of `advance`, and what happened in that call.
spec data Advanced {
  finder: Finder,
  reader: BandReader,
  schedule: Schedule,
  outcome: Outcome,
  step: Step,
}

// What the parts' own claims say of that call, as far as the lemmas below need it.
spec fn Advanced.follows(self, before: GuardedDecoder) -> Bool {
  format = before.format
  (given, slot) = (@finder.given.bytes, @finder.slot())
  still_wanted = before.finder.bytes_to_next_slot() - (given.size - before.bytes_given().size)
  @reader.format == format
    and @finder.slot_bytes == format.slot_bytes
    and before.bytes_given().is_prefix_of(given)
    and (@outcome is :waiting
      or (ends_with(given, slot)
        and (before.finder.is_searching or still_wanted == 0)
        and (@outcome is :found) == is_sealed(slot, seed_of(format))))
    and match @outcome {
      :waiting => @reader.run() == before.reader.run()
        and @schedule.due == before.schedule.due
        and @step.lines == 0
        and not @step.ends_decoded
        and (before.finder.is_searching
          or (not @finder.is_searching and @finder.bytes_to_next_slot() == still_wanted))
      :missed => @reader.run() is none and not @step.ends_decoded
      :found => not @finder.is_searching
        and @finder.bytes_to_next_slot() == format.slot_bytes
        and @reader.has_added(slot, before.reader.run(), @step.ends_decoded)
        and (number_of(slot) != before.schedule.due
          or number_of(slot) >= number_count(format)
          or (@step.lines == Int(number_of(slot) % frame_slots(format) >= format.delay())
            and @schedule.due == (number_of(slot) + 1) % number_count(format)))
    }
}

// All that `advance` has to prove about what was sent.
proof fn step_keeps_claims(before: GuardedDecoder, after: Advanced) {
  spec format = before.format
  spec given = after.finder.given.bytes
  spec last = after.step.lines - 1

  require after.follows(before)

  claim last < 0
    or (before.schedule.row() + last) % format.height == (before.lines_out() + last) % format.height

  claim every sent: Sent {
    if sent.is_valid(format) and sent.is_all_that_passes(given, format) { after.reads_only(sent) }
  } by {
    damaged_step(before, after, sent)
  }

  claim every sent: Sent, switch: Int {
    if sent.is_valid(format) and sent.arrives_intact_from(given, format, switch) {
      after.keeps_step(before.lines_out(), sent, switch)
    }
  } by {
    // The bytes before these were undamaged too, so it was in step then.
    sent.intact_in_prefix(before.bytes_given(), given, format, switch)
    undamaged_step(before, after, sent, switch)
  }
}

// Whether the run, and any line that was decoded, are of what was sent.
spec fn Advanced.reads_only(self, sent: Sent) -> Bool {
  has_only_sent_slots(@reader.run(), sent, @reader.format)
    and (not @step.ends_decoded or sent.has_line(@reader.last_line(), @reader.format))
}

// With damage, a slot that's found is one that was sent, so the run still has only those.
proof fn damaged_step(before: GuardedDecoder, after: Advanced, sent: Sent) {
  spec format = before.format
  spec given = after.finder.given.bytes

  require after.follows(before), sent.is_valid(format), sent.is_all_that_passes(given, format)

  claim after.reads_only(sent)

  // That held of the run before this slot.
  sent.passes_in_prefix(before.bytes_given(), given, format)
  prove has_only_sent_slots(before.reader.run(), sent, format)
  if after.outcome is :found {
    slot = after.finder.slot()
    sent.last_slot_passes(given, format)
    prove number_of(slot) < sent.slot_count(format) and slot == sent.slot(format, number_of(slot))
    sent.slot_is_sealed(format, number_of(slot))
    run.slot_is_read(sent, format, 0, number_of(slot), slot, before.reader.run())

    // So a line that it gives is the one that the slot's number stands for.
    prove not after.step.ends_decoded
      or sent.is_line(lines_before(format, number_of(slot)), after.reader.last_line(), format)
  }
}

// Whether the parts are still in step, and at most the line with this number came out. That's as it
// was sent, unless its band started before the switch.
spec fn Advanced.keeps_step(self, line_number: Int, sent: Sent, switch: Int) -> Bool {
  format = @reader.format
  is_in_step(@finder, @reader, @schedule, line_number + @step.lines, sent, switch)
    and @step.lines <= 1
    and (@step.lines == 0
      or band_index(format, line_number) < switch
      or (@step.ends_decoded and sent.is_line(line_number, @reader.last_line(), format)))
}

// With no damage, the next slot is found where it's due, and all the parts move on by one.
proof fn undamaged_step(before: GuardedDecoder, after: Advanced, sent: Sent, switch: Int) {
  spec format = before.format
  spec given = after.finder.given.bytes

  require after.follows(before), sent.is_valid(format)
  require sent.arrives_intact_from(given, format, switch)
  require is_in_step(
    before.finder,
    before.reader,
    before.schedule,
    before.lines_out(),
    sent,
    switch,
  )

  claim after.keeps_step(before.lines_out(), sent, switch)

  index = before.bytes_given().size / format.slot_bytes
  if after.outcome is :waiting {
    prove given.size / format.slot_bytes == index
  } else {
    slot = after.finder.slot()
    prove given.size / format.slot_bytes == index + 1
    sent.last_slot_is_due(given, format, switch, index)
    prove slot == given[given.size - format.slot_bytes..]
    prove after.outcome is :found
    prove if before.reader.run() is some(run) { run.next_number == index % number_count(format) }
    run.slot_is_read(sent, format, switch, index, slot, before.reader.run())
    guard.place_is_kept(format, index)
    guard.numbers_count_on(format, index, 1)
    guard.next_place(format, index)
    one_more_slot(format, index)
  }
}
