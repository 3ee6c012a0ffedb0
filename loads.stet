// Keeps account of the time that's reserved in each frame.
//
// Time is recorded once, at its slot in the tree, and not in each of its frames. Adding time or
// finding the lightest phase takes one step for each level down to the slot.

import ./hardware { FrameTime }
import ./slots { Period, Slot, every_frame, level_of }

// Lane k of a slot's row is the busiest frame of the lightest slot of period 2^k within it. For a
// period no longer than the slot's own, that's just the slot's busiest frame. A row leaves out the
// time of the slot's ancestors, which is the same in all of its frames.
type Row = [u32; 16]

pub type Loads { frames: Period, own: List<u32>, rows: List<Row> }
  where own.size == 2 * frames and rows.size == 2 * frames

// A slot, and the time that's reserved in its busiest frame.
pub data Candidate { slot: Slot, busiest: Int }

pub fn Loads.new(frames: Period) -> Loads {
  Loads {
    frames,
    own: List.filled(2 * frames, u32(0)),
    rows: List.filled(2 * frames, [u32(0); 16]),
  }
}

pub fn Loads.add(edit self, slot: Slot, time: FrameTime) {
  @own[slot.index()] += u32(time)
  @update_rows(slot)
}

pub fn Loads.subtract(edit self, slot: Slot, time: FrameTime) {
  @own[slot.index()] -= u32(time)
  @update_rows(slot)
}

// Works out the rows of a slot and its ancestors again.
simd fn Loads.update_rows(edit self, changed: Slot) {
  var slot = changed
  loop {
    own = @own[slot.index()]
    var row = [own; 16]
    if slot.period < @frames {
      (first, second) = slot.halves()
      a = @rows[first.index()]
      b = @rows[second.index()]
      level = u32(level_of(slot.period))
      for k in 0..16 {
        row[k] += if u32(k) <= level { max(a[k], b[k]) } else { min(a[k], b[k]) }
      }
    }

    @rows[slot.index()] = row
    if slot.period == 1 { return }
    slot = slot.parent()
  }
}

// Finds the slot of this period, within `branch`, whose busiest frame has the least time reserved.
//
// A tie goes to the first half at each level, so equal devices take the phases 0, 4, 2, 6 and not
// 0, 1, 2, 3. That leaves whole branches empty for the shorter periods that may come later.
pub fn Loads.lightest(self, period: Period, branch: Slot = every_frame) -> Candidate {
  require branch.period <= period <= @frames
  claim result.slot.period == period

  lane = level_of(period)
  var slot = branch
  while slot.period < period {
    (first, second) = slot.halves()
    slot = if @rows[second.index()][lane] < @rows[first.index()][lane] { second } else { first }
  }

  Candidate { slot, busiest: @inherited(branch) + Int(@rows[branch.index()][lane]) }
}

// The time that a slot's ancestors have in each of its frames.
fn Loads.inherited(self, descendant: Slot) -> Int {
  var slot = descendant, time = 0
  while slot.period > 1 {
    slot = slot.parent()
    time += Int(@own[slot.index()])
  }

  time
}

// The time that's reserved in each frame.
pub simd fn Loads.by_frame(self) -> List<u32> {
  var times = List.filled(@frames, @own[every_frame.index()]), done = 1
  while done < @frames {
    // The first `done` frames have the times of all periods up to `done`. Add the next period's.
    own = @own[2 * done..4 * done]
    for phase in 0..done { times[done + phase] = times[phase] + own[done + phase] }
    for phase in 0..done { times[phase] += own[phase] }
    done *= 2
  }

  times
}
