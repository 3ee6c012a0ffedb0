// Keeps account of the time that's reserved in each frame.
//
// Time is recorded once, at its slot in the tree, and not in each of its frames. Adding time or
// finding the lightest phase takes one step for each level down to the slot.

import ./hardware { FrameTime }
import ./slots { Period, Slot, every_frame, level_of }
import ./turns { Turn, total }

part proofs/loads

// Lane k of a slot's row is the busiest frame of the lightest slot of period 2^k within it. For a
// period no longer than the slot's own, that's just the slot's busiest frame. A row leaves out the
// time of the slot's ancestors, which is the same in all of its frames.
type Row = [u32; 16]

pub type Loads { pub readonly frames: Period, own: List<u32>, rows: List<Row> }
  where own.size == 2 * frames and rows.size == 2 * frames
  claim every slot: Slot { is_up_to_date(@frames, @own, @rows, slot) }

// The time that's reserved in a frame.
pub spec fn Loads.time_in(self, frame: Int) -> Int { time_up_to(@own, @frames, frame) }

// Whether each of a slot's frames has at most this much time reserved.
pub spec fn Loads.is_under(self, slot: Slot, limit: Int) -> Bool {
  every frame in 0..@frames { not slot.has(frame) or @time_in(frame) <= limit }
}

// Whether no other phase of the slot's period has a lighter busiest frame.
pub spec fn Loads.is_lightest(self, slot: Slot) -> Bool {
  opaque
  every other: Slot {
    every limit: Int {
      if other.period == slot.period and @is_under(other, limit) { @is_under(slot, limit) }
    }
  }
}

// A slot, and the time that's reserved in its busiest frame.
pub data Candidate { slot: Slot, busiest: Int }

pub fn Loads.new(frames: Period) -> Loads {
  claim result.frames == frames and every frame in 0..frames { result.time_in(frame) == 0 }

  Loads {
    frames,
    own: List.filled(2 * frames, u32(0)),
    rows: List.filled(2 * frames, [u32(0); 16]),
  }
}

pub fn Loads.add(edit self, slot: Slot, time: FrameTime) {
  claim every frame in 0..@frames {
    @time_in(frame) == (old self).time_in(frame) + if slot.has(frame) { time } else { 0 }
  }

  @set_own(slot, @own[slot.index()] + u32(time))
}

pub fn Loads.subtract(edit self, slot: Slot, time: FrameTime) {
  claim every frame in 0..@frames {
    @time_in(frame) == (old self).time_in(frame) - if slot.has(frame) { time } else { 0 }
  }

  @set_own(slot, @own[slot.index()] - u32(time))
}

pub fn Loads.add_all(edit self, added: [Turn]) {
  claim every frame in 0..@frames {
    @time_in(frame) == (old self).time_in(frame) + total(added, frame)
  }

  for turn in added { @adjust(turn.slot, turn.time) }
}

pub fn Loads.subtract_all(edit self, removed: [Turn]) {
  claim every frame in 0..@frames {
    @time_in(frame) == (old self).time_in(frame) - total(removed, frame)
  }

  for turn in removed { @adjust(turn.slot, -turn.time) }
}

fn Loads.adjust(edit self, slot: Slot, time: Int) {
  if time < 0 { @subtract(slot, -time) } else { @add(slot, time) }
}

// Sets a slot's own time, and works out its row and its ancestors' again.
simd fn Loads.set_own(edit self, changed: Slot, time: u32) {
  claim changed.period <= @frames
  claim every frame in 0..@frames {
    @time_in(frame)
      == (old self).time_in(frame)
        + if changed.has(frame) { time - own_time(old @own, changed) } else { 0 }
  } by {
    time_follows_edit(old @own, changed, time, @frames, frame)
  }

  @own[changed.index()] = time
  var slot = changed
  loop {
    // Only one row is out of date at a time, and mending it can only upset its parent's.
    invariant every other: Slot { other == slot or is_up_to_date(@frames, @own, @rows, other) }

    own = @own[slot.index()]
    var row = [own; 16]
    if slot.period < @frames {
      (first, second) = slot.halves()
      a = @rows[first.index()]
      b = @rows[second.index()]
      level = u32(level_of(slot.period))
      for k in 0..16 {
        row[k] += if u32(k) <= level { max(a[k], b[k]) } else { min(a[k], b[k]) }
      }
    }

    proof edit_row(@frames, @own, @rows, slot, row)
    @rows[slot.index()] = row
    if slot.period == 1 { return }
    slot = slot.parent()
  }
}

// Finds the slot of this period, within `branch`, whose busiest frame has the least time reserved.
//
// A tie goes to the first half at each level, so equal devices take the phases 0, 4, 2, 6 and not
// 0, 1, 2, 3. As a bus fills, that leaves whole branches empty for shorter periods that come later.
pub fn Loads.lightest(self, period: Period, branch: Slot = every_frame) -> Candidate {
  require branch.period <= period <= @frames
  claim result.slot.period == period and result.slot.is_within(branch)
  claim @is_under(result.slot, result.busiest)
  claim every other: Slot {
    if other.period == period and other.is_within(branch) {
      not @is_under(other, result.busiest - 1)
    }
  } by {
    lane_is_least(self, branch, other, level_of(period))
    lane_is_busiest(self, other, level_of(period))
  }

  lane = level_of(period)
  var slot = branch
  while slot.period < period {
    invariant slot.period <= period and slot.is_within(branch)
    invariant @lane_total(slot, lane) == @lane_total(branch, lane)

    proof slots.periods_double(slot.period, period)
    proof slots.halves_are_within(slot, branch)
    proof lanes_of_halves(self, slot, lane)
    (first, second) = slot.halves()
    slot = if @rows[second.index()][lane] < @rows[first.index()][lane] { second } else { first }
  }

  proof lane_is_busiest(self, slot, lane)
  Candidate { slot, busiest: @inherited(branch) + Int(@rows[branch.index()][lane]) }
}

// The time that's reserved in the busiest frame. Period 1 has just one slot, which has every frame.
pub fn Loads.busiest(self) -> Int {
  claim every frame in 0..@frames { @time_in(frame) <= result }
  claim any frame in 0..@frames { @time_in(frame) == result }

  @lightest(1).busiest
}

// The time that a slot's ancestors have in each of its frames.
fn Loads.inherited(self, descendant: Slot) -> Int {
  claim result == time_above(@own, descendant)

  var slot = descendant, time = 0
  while slot.period > 1 {
    invariant time + time_above(@own, slot) == time_above(@own, descendant)

    slot = slot.parent()
    time += Int(@own[slot.index()])
  }

  time
}

// The time that's reserved in each frame.
pub simd fn Loads.by_frame(self) -> List<u32> {
  claim result.size == @frames and every frame, time in result { time == @time_in(frame) }

  var times = List.filled(@frames, @own[every_frame.index()]), done = 1
  while done < @frames {
    invariant 1 <= done <= @frames and done.is_power_of_two() and times.size == @frames
    invariant every frame in 0..done { times[frame] == time_up_to(@own, done, frame) }

    proof slots.periods_double(done, @frames)
    proof time_doubles(@own, done)

    // The first `done` frames have the times of all periods up to `done`. Add the next period's.
    own = @own[2 * done..4 * done]
    for phase in 0..done { times[done + phase] = times[phase] + own[done + phase] }
    for phase in 0..done { times[phase] += own[phase] }
    done *= 2
  }

  times
}
