import ./simulator { Simulator }

// The descriptors that the links lead through in a frame.
fn walk(memory: [u64], frames: Int, frame: Int) -> List<Int> {
  var found = List<Int>(), link = Int(memory[frame])
  while link != 0 {
    found.push((link - frames) / descriptor_words)
    expect found.size <= memory.size
    link = Int(memory[link])
  }

  found
}

fn walks(memory: [u64], frames: Int) -> List<List<Int>> {
  List.filled_by(frames, frame => walk(memory, frames, frame))
}

test "the shorter periods are shared among the branches"
    with Controller = Simulator.new(4 + 4 * descriptor_words) {
  var tree = Tree.new(4, 4)
  tree.link(0, Slot { period: 4, phase: 2 })
  tree.link(1, Slot { period: 1, phase: 0 })
  tree.link(2, Slot { period: 2, phase: 0 })
  tree.link(3, Slot { period: 2, phase: 0 })
  expect walks(Controller.memory, 4) == [[2, 3, 1], [1], [0, 2, 3, 1], [1]]

  tree.unlink(2, Slot { period: 2, phase: 0 })
  expect walks(Controller.memory, 4) == [[3, 1], [1], [0, 3, 1], [1]]

  // A controller that was on descriptor 2 still finds its way to descriptor 3.
  expect Controller.memory[tree.position(2)] == u64(tree.position(3))
}

type SmallLevel = Int where 0 <= it <= 3
type Pick = Int where 0 <= it < 8
type Toggle { descriptor: Pick, level: SmallLevel, phase: Pick }

test "each frame leads through just its own descriptors, longest period first" (
  top: SmallLevel,
  toggles: List<Toggle>,
) with Controller = Simulator.new(8 + 8 * descriptor_words) {
  frames = 1 << top
  var tree = Tree.new(frames, 8), linked = List<(Int, Slot)>()
  for toggle in toggles {
    if linked.find_where(each => each.0 == toggle.descriptor) is some(at) {
      tree.unlink(u32(toggle.descriptor), linked.remove(at).1)
    } else {
      period = 1 << min(toggle.level, top)
      slot = Slot { period, phase: toggle.phase % period }
      tree.link(u32(toggle.descriptor), slot)
      linked.push((toggle.descriptor, slot))
    }

    for frame in 0..frames {
      due = linked.filter(((_, slot)) => frame % slot.period == slot.phase)
      in_order = due.sorted_by(((_, slot)) => -slot.period).map(((descriptor, _)) => descriptor)
      expect walk(Controller.memory, frames, frame) == in_order
    }
  }
}
