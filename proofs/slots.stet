// The arithmetic of slots, so that other proofs can treat them as a tree.

part of slots

pub proof fn periods_double(shorter: Period, longer: Period) {
  claim if shorter < longer { 2 * shorter <= longer }
}

pub proof fn indexes_differ(slot: Slot) {
  claim every other: Slot { other == slot or other.index() != slot.index() }
}

// Each of a slot's frames is in just one of its halves.
pub proof fn halves_share(slot: Slot, frame: Int) {
  require slot.period < longest_period
  claim slot.has(frame) == (slot.halves().0.has(frame) or slot.halves().1.has(frame))
  claim not (slot.halves().0.has(frame) and slot.halves().1.has(frame))

  if frame >= 0 { remainders_nest(frame, slot.period, 2 * slot.period) }
}

pub proof fn remainders_nest(frame: Int, shorter: Period, longer: Period) {
  require frame >= 0, shorter <= longer
  claim frame % longer % shorter == frame % shorter

  cases level_of(shorter), level_of(longer)
}

// Two slots that share a frame lie one within the other, and share all of the inner one's frames.
pub proof fn slots_nest(inner: Slot, outer: Slot, frame: Int) {
  require inner.has(frame)
  claim inner.is_within(outer) == (outer.period <= inner.period and outer.has(frame))
}

pub proof fn halves_are_within(slot: Slot, outer: Slot) {
  require slot.period < longest_period, slot.is_within(outer)
  claim slot.halves().0.is_within(outer) and slot.halves().1.is_within(outer)

  slots_nest(slot, outer, slot.phase + slot.period)
}

pub proof fn parent_is_within(slot: Slot, outer: Slot) {
  require slot != outer
  claim slot.is_within(outer) == (slot.period > 1 and slot.parent().is_within(outer))

  if slot.period > 1 { slots_nest(slot.parent(), outer, slot.phase) }
}

// Any other slot that's within this one is within just one of its halves.
pub proof fn within_one_half(inner: Slot, slot: Slot) {
  require slot.period < longest_period

  spec in_first = inner.is_within(slot.halves().0)
  spec in_second = inner.is_within(slot.halves().1)
  claim (inner != slot and inner.is_within(slot)) == (in_first or in_second)
  claim not (in_first and in_second)

  halves_share(slot, inner.phase)
}

pub proof fn turns_are_a_period_apart(slot: Slot, frame: Int) {
  require slot.has(frame)
  claim slot.has(frame + slot.period)
  claim every between in frame + 1..frame + slot.period { not slot.has(between) }
}
