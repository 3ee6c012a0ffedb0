// Why the rows of the load tree give the same answers as a total for each frame would.

part of loads

spec fn own_time(own: [u32], slot: Slot) -> Int { own.get(slot.index()) else 0 }

// The time that a frame has from the slots of this period and the shorter ones.
spec fn time_up_to(own: [u32], period: Int, frame: Int) -> Int {
  if period < 1 { return 0 }
  (own.get(period + frame % period) else 0) + time_up_to(own, period / 2, frame)
}

spec fn time_above(own: [u32], slot: Slot) -> Int {
  decreases slot.period

  if slot.period == 1 {
    0
  } else {
    own_time(own, slot.parent()) + time_above(own, slot.parent())
  }
}

spec fn lane_of(rows: [Row], slot: Slot, lane: slots.Level) -> Int {
  if slot.index() < rows.size { rows[slot.index()][lane] } else { 0 }
}

// What a lane of a slot's row should be, going by the rows of its halves.
spec fn due_lane(frames: Period, own: [u32], rows: [Row], slot: Slot, lane: slots.Level) -> Int {
  if slot.period >= frames { return own_time(own, slot) }
  a = lane_of(rows, slot.halves().0, lane)
  b = lane_of(rows, slot.halves().1, lane)
  own_time(own, slot) + if lane <= level_of(slot.period) { max(a, b) } else { min(a, b) }
}

spec fn is_up_to_date(frames: Period, own: [u32], rows: [Row], slot: Slot) -> Bool {
  opaque
  slot.period > frames or every lane in 0..16 {
    lane_of(rows, slot, lane) == due_lane(frames, own, rows, slot, lane)
  }
}

// A lane of a slot's row, with its ancestors' time put back.
spec fn Loads.lane_total(self, slot: Slot, lane: slots.Level) -> Int {
  time_above(@own, slot) + lane_of(@rows, slot, lane)
}

// Bringing a row up to date can only put its parent's out of date.
proof fn edit_row(frames: Period, own: [u32], rows: [Row], slot: Slot, row: Row) {
  require slot.period <= frames, rows.size == 2 * frames
  require every other: Slot { other == slot or is_up_to_date(frames, own, rows, other) }
  require every lane in 0..16 { row[lane] == due_lane(frames, own, rows, slot, lane) }
  claim every other: Slot {
    (slot.period > 1 and other == slot.parent())
      or is_up_to_date(frames, own, rows.with_item_at(slot.index(), row), other)
  }

  slots.indexes_differ(slot)
}

proof fn time_follows_edit(own: [u32], slot: Slot, time: u32, period: Period, frame: Size) {
  require slot.index() < own.size
  decreases period
  claim time_up_to(own.with_item_at(slot.index(), time), period, frame)
    == time_up_to(own, period, frame)
      + if slot.period <= period and slot.has(frame) { time - own_time(own, slot) } else { 0 }

  if period > 1 { time_follows_edit(own, slot, time, period / 2, frame) }
}

proof fn time_in_slot(own: [u32], slot: Slot, frame: Int) {
  require slot.has(frame)
  decreases slot.period
  claim time_up_to(own, slot.period, frame) == own_time(own, slot) + time_above(own, slot)

  if slot.period > 1 { time_in_slot(own, slot.parent(), frame) }
}

proof fn time_doubles(own: [u32], period: Period) {
  require 4 * period <= own.size
  claim every phase in 0..period {
    time_up_to(own, 2 * period, phase) == time_up_to(own, period, phase) + own[2 * period + phase]
  }

  claim every frame in period..2 * period {
    time_up_to(own, 2 * period, frame)
      == time_up_to(own, period, frame - period) + own[2 * period + frame]
  } by {
    slot = Slot { period, phase: frame - period }
    time_in_slot(own, slot, frame)
    time_in_slot(own, slot, frame - period)
  }
}

proof fn lanes_of_halves(loads: Loads, slot: Slot, lane: slots.Level) {
  require slot.period < loads.frames

  spec a = loads.lane_total(slot.halves().0, lane)
  spec b = loads.lane_total(slot.halves().1, lane)
  claim loads.lane_total(slot, lane) == if 1 << lane <= slot.period { max(a, b) } else { min(a, b) }

  prove is_up_to_date(loads.frames, loads.own, loads.rows, slot)
}

// A lane for the slot's own period, or a shorter one, has the time of the slot's busiest frame.
proof fn lane_is_busiest(loads: Loads, slot: Slot, lane: slots.Level) {
  require 1 << lane <= slot.period <= loads.frames
  decreases loads.frames - slot.period
  claim loads.is_under(slot, loads.lane_total(slot, lane))
  claim not loads.is_under(slot, loads.lane_total(slot, lane) - 1)

  if slot.period == loads.frames {
    time_in_slot(loads.own, slot, slot.phase)
  } else {
    lanes_of_halves(loads, slot, lane)
    (first, second) = slot.halves()
    lane_is_busiest(loads, first, lane)
    lane_is_busiest(loads, second, lane)
    prove every frame in 0..loads.frames {
      slot.has(frame) == (first.has(frame) or second.has(frame))
    } by {
      slots.halves_share(slot, frame)
    }
  }
}

// A lane for a longer period is no more than that of any slot within the branch.
proof fn lane_is_least(loads: Loads, branch: Slot, slot: Slot, lane: slots.Level) {
  require slot.is_within(branch), slot.period <= 1 << lane <= loads.frames
  decreases slot.period
  claim loads.lane_total(branch, lane) <= loads.lane_total(slot, lane)

  if slot != branch {
    slots.parent_is_within(slot, branch)
    lanes_of_halves(loads, slot.parent(), lane)
    lane_is_least(loads, branch, slot.parent(), lane)
  }
}
