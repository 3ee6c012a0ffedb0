// Lists of repeating turns, and the time that they add up to in each frame.

import ./slots { Slot }

// Some nanoseconds in each of a slot's frames. A negative time takes away from the other turns.
pub data Turn { slot: Slot, time: Int }

pub spec fn Turn.time_in(self, frame: Int) -> Int {
  if @slot.has(frame) { @time } else { 0 }
}

pub spec fn total(turns: [Turn], frame: Int) -> Int { turns.sum(turn => turn.time_in(frame)) }

// What has to be added to `after` for each frame to have the larger of the two totals.
pub fn excess(before: [Turn], after: [Turn]) -> List<Turn> {
  claim every frame: Size {
    total(result, frame) == max(total(before, frame) - total(after, frame), 0)
  }

  var difference = List<Turn>()
  difference.reserve(before.size + after.size)
  difference.extend(before)
  for turn in after { difference.push(Turn { ..turn, time: -turn.time }) }
  difference.sort_by(turn => turn.slot.period)
  positive_part(difference)
}

// Gives turns whose total is that of these ones wherever it's positive, and 0 elsewhere.
//
// With the shorter periods first, the turns before each one have the same total in all of its
// frames. So it changes the positive part by the same amount in all of them too.
fn positive_part(turns: [Turn]) -> List<Turn> {
  proved require every j in 0..turns.size {
    every i in 0..j { turns[i].slot.period <= turns[j].slot.period }
  }

  claim every frame: Size { total(result, frame) == max(total(turns, frame), 0) }

  var part = List<Turn>()
  for done, turn in turns {
    // `part` is the answer for the turns so far.
    invariant every frame: Size { total(part, frame) == max(total(turns[..done], frame), 0) }

    so_far = total_over(turns[..done], turn.slot)
    time = max(so_far + turn.time, 0) - max(so_far, 0)
    if time != 0 { part.push(Turn { ..turn, time }) }
  }

  part
}

// The total in each of a slot's frames.
fn total_over(turns: [Turn], slot: Slot) -> Int {
  proved require every turn in turns { turn.slot.period <= slot.period }
  claim every frame: Size { not slot.has(frame) or result == total(turns, frame) }

  turns.sum(turn => if slot.shared_with(turn.slot) is none { 0 } else { turn.time })
}
