type SmallLevel = Int where 0 <= it <= 3
type Pick { level: SmallLevel, phase: u8, time: u8 }

fn turns_from(picks: [Pick]) -> List<Turn> {
  picks.map(pick => {
    period = 1 << pick.level
    Turn { slot: Slot { period, phase: Int(pick.phase) % period }, time: pick.time }
  })
}

fn by_frame(turns: [Turn]) -> List<Int> {
  List.filled_by(8, frame => {
    turns.filter(turn => frame % turn.slot.period == turn.slot.phase).sum(turn => turn.time)
  })
}

test "the excess raises each frame to the larger total" (first: List<Pick>, second: List<Pick>) {
  (before, after) = (turns_from(first), turns_from(second))
  held = after + excess(before, after)
  for frame, time in by_frame(held) {
    expect time == max(by_frame(before)[frame], by_frame(after)[frame])
  }

  // The loads can't hold less than nothing at a slot, even partway through the list.
  for at, turn in held {
    expect held[..=at].filter(each => each.slot == turn.slot).sum(each => each.time) >= 0
  }
}
