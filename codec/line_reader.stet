// Decodes lines from the slots' payloads, for both kinds of decoder. It's up to the caller to say
// where a band starts, and with what controller.

import ./bits { bits_at }
import ./cable
import ./controller { Controller, GroupBits, Plan }
import ./format { Format, fixed_bits, group_size, mark_bits, zone_bits }
import ./history { Above, History }
import ./line { Group, Line, Mode, describe, keeps_limits }
import ./packing { group_reach, is_dark_fixed_at, is_fixed_at, read_fixed, read_predicted }
import ./reading { GroupRead, LineRead, LineStart, read_group, read_groups, read_line, says_tissue }
import ./rounding { Lanes, add_misses, all_up_to, are_possible, from_top_bits }
import ./zone { Zone, decoded_zone, has_mark, needs_marks }

pub type LineReader {
  pub readonly format: Format,
  controller: Controller,
  history: History,
  groups: List<Group>,
  window: List<u8>,  // the payloads, from that of the slot that was sent as the next line went in
  filled: Size = 0,  // how much of the window has arrived
  is_band_readable: Bool = false,
} where filled + group_reach <= window.size
  claim @controller.format == @format and @history.format == @format
  claim @groups.size == @format.group_count()
    and @window.size == @format.payload_window() + group_reach
  claim not @is_band_readable or @controller.fractions_so_far == 0

pub spec fn LineReader.payloads(self) -> [u8] { @window[..@filled] }

// What the next line starts from. It's none if the rest of the band is lost.
pub spec fn LineReader.start(self) -> LineStart? {
  if not @is_band_readable { return none }
  LineStart { controller: @controller, above: @history.lines_above() }
}

pub fn LineReader.new(format: Format) -> LineReader {
  claim result.format == format and result.row() == 0 and result.payloads() == []

  LineReader {
    format,
    controller: Controller.new(format),
    history: History.new(format),
    groups: List.filled(format.group_count(), Group {}),
    window: List.filled(format.payload_window() + group_reach, 0),
  }
}

// The next line's row.
pub fn LineReader.row(self) -> Int { @history.row }

// How many more bytes of payload it needs before it can decode that line. This is asked for every
// piece of the cable, and `payload_window` would take a division.
pub fn LineReader.bytes_wanted(self) -> Int { @window.size - group_reach - @filled }

pub inline fn LineReader.store(edit self, payload: [u8]) {
  require payload.size <= @bytes_wanted()
  claim @format == old @format and @row() == (old self).row() and @start() == (old self).start()
  claim @payloads() == (old self).payloads() + payload

  @window[@filled..@filled + payload.size].copy_from(payload)
  @filled += payload.size
}

// Drops the payloads that it has. The next that it's given is that of this row's slot.
pub fn LineReader.skip_to(edit self, row: Int) {
  require 0 <= row < @format.height
  claim @format == old @format and @row() == row and @payloads() == [] and @start() is none

  @history.start_band(row)
  (@filled, @is_band_readable) = (0, false)
}

// Makes the next line a band's first. With no controller, the whole band is lost.
pub fn LineReader.start_band(edit self, first: Controller?) {
  proved require first is not some(controller)
    or (controller.format == @format and controller.fractions_so_far == 0)
  claim @format == old @format and @row() == (old self).row()
  claim @payloads() == (old self).payloads()
  claim if first is some(controller) {
    @start() == LineStart { controller, above: Above {} }
  } else {
    @start() is none
  }

  @is_band_readable = first is not none
  if first is some(controller) { @controller = controller }
  @history.start_band(@history.row)
}

// Decodes the next line, and moves the window on. Returns false if the line is lost.
pub fn LineReader.decode_line(edit self) -> Bool {
  proved require @bytes_wanted() == 0

  spec window = (old self).payloads()

  claim @format == old @format and @row() == ((old self).row() + 1) % @format.height
  claim @payloads() == if @row() == 0 { [] } else { window[@format.payload_bytes..] }
  claim @last_line().row == (old self).row()

  // It gives just what the window means.
  claim if (old self).start() is some(start) and read_line(window, start) is some(line) {
    result
      and @last_line().pixels.is_prefix_of(line.pixels)
      and @last_line().groups == line.groups
      and (@row() == 0 or @start() == start.after(line, @format))
  } else {
    not result and @start() is none
  }

  // Whatever arrived, no group is declared to be worse than the format allows.
  claim if result { keeps_limits(@last_line().groups, @format) }

  if @is_band_readable {
    proof if @start() is some(start) { cable.window_is_enough(window, @window, start) }
    @is_band_readable = decode_groups(edit @controller, edit @history, edit @groups, @window)
  }

  @history.finish_line()

  // The last line's window ends where its frame does.
  @filled = if @history.row == 0 { 0 } else { @filled - @format.payload_bytes }
  @window.copy_items(@format.payload_bytes, 0, @filled)
  @is_band_readable
}

// The line that was just decoded. Its frame's number isn't in the payloads, so it has none.
pub fn LineReader.last_line(self) -> Line {
  row = (if @history.row == 0 { @format.height } else { @history.row }) - 1
  Line { row, pixels: @history.last_line(), groups: @groups }
}

// Fills in the current line. Returns false at a group that's too large or has impossible codes.
simd fn decode_groups(
  edit controller: Controller,
  edit history: History,
  edit groups: [Group],
  window: [u8],
) -> Bool {
  require controller.format == history.format, groups.size == history.format.group_count()
  proved require window.size == history.format.payload_window() + group_reach
  proved require controller.fractions_so_far == 0

  spec start = LineStart { controller: old controller, above: (old history).lines_above() }

  // It gives just what the bytes mean.
  claim result == (read_line(window, start) is not none)
  claim if read_line(window, start) is some(line) {
    line.controller == controller
      and line.pixels == history.left_of(history.format.group_count())
      and line.groups == groups
  }

  claim history.lines_above() == start.above
  claim if result {
    controller.fractions_so_far == 0 and keeps_limits(groups, history.format)
  }

  claim controller.format == old controller.format
  claim history.format == old history.format and history.row == old history.row

  format = history.format
  has_marks = needs_marks(format)

  // What was left in the buffer from earlier lines went down the cable first.
  var at: Size = controller.level
  for index in 0..groups.size {
    // The controller's level says where the next group starts.
    invariant controller.accounts_for(at, index)
    invariant keeps_limits(groups[..index], format)

    // The groups so far are what the bytes mean.
    invariant read_groups(window, start, index)
      == LineRead { controller, at, pixels: history.left_of(index), groups: groups[..index] }

    spec before = LineRead {
      controller,
      at,
      pixels: history.left_of(index),
      groups: groups[..index],
    }

    // The group can be read without leaving the window.
    prove (at + zone_bits) / 8 + group_reach <= window.size by {
      controller.within_window(at, index)
    }

    predictions = history.predict(index)
    is_tissue = bits_at(window, at, zone_bits) == 0
    plan = controller.plan(is_tissue)

    proof reading.next_group_reads(window, start, index, before, predictions, plan)
    var pixels = [u16(0); group_size]

    // Each call is inlined, so a group with no mark doesn't spend time on one.
    found = if has_marks and not is_tissue {
      get_group(window, at, edit pixels, predictions, is_tissue, is_marked: true, plan, format)
    } else {
      get_group(window, at, edit pixels, predictions, is_tissue, is_marked: false, plan, format)
    }

    (zone, mode, bits) = found else return false
    history.set(index, pixels)
    groups[index] = describe(controller, zone, plan, mode, bits)
    at += bits + controller.advance(bits)
  }

  true
}

// Reads a group into `pixels`, and returns its zone, its mode and its size.
inline fn get_group(
  window: [u8],
  at: Size,
  edit pixels: Lanes,
  predictions: Lanes,
  is_tissue: Bool,
  is_marked: Bool,
  plan: Plan,
  format: Format,
) -> (Zone, Mode, GroupBits)? {
  require plan.fixed_width <= format.depth, (at + zone_bits) / 8 + group_reach <= window.size
  proved require all_up_to(predictions, format.white())
  proved require is_tissue == says_tissue(window, at), is_marked == has_mark(is_tissue, format)
  claim if result is some((zone, mode, bits)) {
    read_group(window, at, plan, predictions, format) == GroupRead { zone, mode, bits, pixels }
      and all_up_to(pixels, format.white())
  } else {
    read_group(window, at, plan, predictions, format) is none
  }

  header_at = at + zone_bits
  if is_fixed_at(window, header_at) {
    is_dark = is_dark_fixed_at(window, header_at)
    if is_dark and not is_marked { return none }

    tops = read_fixed(window, header_at, plan.fixed_width)
    pixels = from_top_bits(tops, format.depth, plan.fixed_width)
    proof reading.fixed_group_reads(window, at, plan, predictions, format, tops, pixels)
    mark = if is_marked { some(not is_dark) } else { none }
    zone = decoded_zone(is_tissue, mark, pixels[0], format.white())
    return (zone, :fixed_width, fixed_bits(plan.fixed_width))
  }

  var codes = [u16(0); group_size]
  other_bits = zone_bits + if is_marked { mark_bits } else { 0 }
  size = try read_predicted(window, header_at, plan.max_bits() - other_bits, edit codes)
  if not are_possible(codes, plan.tolerance, format.white()) { return none }

  pixels = add_misses(codes, predictions, plan.tolerance, format.white())
  mark = if is_marked { some(bits_at(window, header_at + size, mark_bits) == 1) } else { none }
  (decoded_zone(is_tissue, mark, pixels[0], format.white()), :predicted, other_bits + size)
}
