// Repeating sets of frames, and the binary tree that they form.
//
// The root is every frame. A slot's two halves have twice its period and take its frames in turn,
// so any two slots either share no frame or one lies within the other.

part proofs/slots

// The longest interval that a USB device can ask for.
pub const longest_period = 1 << 15

// A period of 2^level frames.
pub type Level = Int where 0 <= it < 16
pub type Period = Int where 1 <= it <= longest_period and it.is_power_of_two()

// The frames whose number leaves `phase` when it's divided by `period`.
pub data Slot { period: Period, phase: Size } where phase < period

pub const every_frame = Slot { period: 1, phase: 0 }

pub spec fn Slot.has(self, frame: Int) -> Bool {
  opaque
  frame >= 0 and frame % @period == @phase
}

// Whether all of this slot's frames are in `outer`.
pub spec fn Slot.is_within(self, outer: Slot) -> Bool {
  opaque

  claim if outer == self or outer == every_frame { result }

  outer.period <= @period and outer.has(@phase)
}

pub fn level_of(period: Period) -> Level {
  claim 1 << result == period

  u32(period).trailing_zeros()
}

// The slot's place in a table of the whole tree. If the longest period is n, the places are 1..2n.
pub fn Slot.index(self) -> Size { @period + @phase }

// The slot with the given period that has all of this one's frames.
pub fn Slot.widened_to(self, period: Period) -> Slot {
  require period <= @period
  claim result.period == period and @is_within(result)

  Slot { period, phase: @phase & (period - 1) }
}

// The frames that are in both slots, if there are any.
pub fn Slot.shared_with(self, other: Slot) -> Slot? {
  claim every frame: Size {
    (result is some(shared) and shared.has(frame)) == (@has(frame) and other.has(frame))
  } by {
    if @has(frame) { slots_nest(self, other, frame) }
    if other.has(frame) { slots_nest(other, self, frame) }
  }

  (inner, outer) = if @period >= other.period { (self, other) } else { (other, self) }
  if inner.widened_to(outer.period) == outer { inner } else { none }
}

pub fn Slot.parent(self) -> Slot {
  require @period > 1
  claim never panics
  claim 2 * result.period == @period
  claim @phase == result.phase or @phase == result.phase + result.period

  @widened_to(@period / 2)
}

pub fn Slot.halves(self) -> (Slot, Slot) {
  require @period < longest_period
  claim never panics

  period = 2 * @period
  (Slot { period, phase: @phase }, Slot { period, phase: @phase + @period })
}

// Where a depth-first search of `branch` goes once it has finished this slot and all below it.
pub fn Slot.next_within(self, branch: Slot) -> Slot? {
  claim if result is some(next) {
    next.period > branch.period and next.period <= @period and @is_within(next.parent())
  }

  claim every frame: Size {
    @leaves_for_later(frame, branch)
      == (result is some(next) and (next.has(frame) or next.leaves_for_later(frame, branch)))
  }

  var slot = self
  while slot.period > branch.period {
    invariant @is_within(slot)
    invariant every frame: Size {
      @leaves_for_later(frame, branch) == slot.leaves_for_later(frame, branch)
    }

    proof halves_share(slot.parent(), @phase)
    (first, second) = slot.parent().halves()
    if slot == first { return second }
    slot = slot.parent()
  }

  none
}

// Whether that search comes to the frame after it has finished this slot.
pub spec fn Slot.leaves_for_later(self, frame: Int, branch: Slot) -> Bool {
  decreases @period

  if @period <= branch.period { return false }
  (first, second) = @parent().halves()
  (self == first and second.has(frame)) or @parent().leaves_for_later(frame, branch)
}
