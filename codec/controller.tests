import ./format { header_bits, zone_bits }
import ../tests/samples

// Between groups, a buffer of 3,200 bits always has room for one of 53.
type Level = Int where 0 <= it <= 3147

// A controller whose buffer was at this level one group ago.
fn controller_at(level: Level) -> Controller {
  format = Format.new(400, 400, 10, 200, 400) catch e { panic("{e}") }
  var controller = Controller { ..Controller.new(format), level }
  _ = controller.advance(zone_bits + header_bits)
  controller
}

test "an empty buffer loses nothing, even in glare" {
  plan = controller_at(0).plan(is_tissue: each(true, false))
  expect plan == Plan { tolerance: 0, fixed_width: 10 }
}

test "glare and darkness are loosened first" {
  levels = [196, 197, 786, 787, 1600, 3147]
  expect levels.map(level => controller_at(level).plan(false).tolerance) == [0, 1, 3, 4, 16, 64]
  expect levels.map(level => controller_at(level).plan(true).tolerance) == [0, 0, 0, 1, 6, 64]
}

test "the tolerance follows the level a group later" {
  var controller = Controller.new(Format.new(400, 400, 10, 200, 256))
  for _ in 0..2 { expect controller.advance(164) == 0 }
  expect controller.level == 200 and controller.plan(is_tissue: false).tolerance == 0
  expect controller.advance(4) == 0 and controller.level == 140
  expect controller.plan(is_tissue: false) == Plan { tolerance: 1, fixed_width: 9 }
}

test "an idle cable sends a slot of zeros in each line time, spread evenly" {
  var controller = Controller.new(Format.new(48, 1, 8, 10, 600))
  var padding = List<Int>()
  for _ in 0..6 { padding.push(controller.advance(0)) }
  expect padding == [26, 27, 27, 26, 27, 27]
}

test "there's always room to fall back" (slot: u8, buffer: u8, groups: List<(Bool, Bool)>) {
  slot_bytes = 8 + Int(slot)
  format = Format.new(48, 1, 12, slot_bytes, samples.least_buffer(48, 12, slot_bytes) + buffer)
  var controller = Controller.new(format)
  for (is_tissue, is_noise) in groups {
    plan = controller.plan(is_tissue)
    expect plan.max_bits() <= controller.room()
    expect plan.fixed_width >= format.sure_width and plan.tolerance <= format.worst_error()
    _ = controller.advance(if is_noise { plan.max_bits() } else { zone_bits + header_bits })
  }
}
