import ./simulator { Simulator }
import ./slots { every_frame }

with Controller = Simulator.new(1 + 2 * hardware.descriptor_words)

// Links a descriptor that no version includes, and retires it as of `until`.
fn use_one(edit pool: Pool, edit tree: Tree, until: Version) -> Descriptor {
  descriptor = pool.acquire() else panic("the test needs a free descriptor")
  Controller.store(
    tree.position(descriptor) + hardware.from_word,
    hardware.Cue { version: hardware.no_end }.pack(),
  )
  tree.link(descriptor, every_frame)
  pool.retire(Removal { descriptor, slot: every_frame, until })
  descriptor
}

test "a descriptor waits for its version to end, and then for the frame to end" {
  var tree = Tree.new(1, 1), pool = Pool.new(1)
  Controller.start(1)
  descriptor = use_one(edit pool, edit tree, 1)
  for _ in 0..3 {
    _ = Controller.run_frame()
    pool.reclaim(edit tree)
    expect Controller.memory[0] == 1 and pool.acquire() is none
  }

  // The controller begins a frame of version 1, and gets as far as the descriptor.
  Controller.publish(1)
  for _ in 0..2 { _ = Controller.step() }
  for _ in 0..3 {
    pool.reclaim(edit tree)
    expect Controller.cursor() == 1 and Controller.memory[0] == 0 and pool.acquire() is none
  }

  _ = Controller.run_frame()
  pool.reclaim(edit tree)
  expect pool.acquire() == descriptor and pool.acquire() is none
}

test "unlinking one descriptor doesn't hold up another, or let it go early" {
  var tree = Tree.new(1, 2), pool = Pool.new(2)
  Controller.start(1)
  first = use_one(edit pool, edit tree, 1)
  second = use_one(edit pool, edit tree, 2)
  var freed = List<Descriptor?>()
  for version in [u64(1), 2, 3] {
    Controller.publish(version)
    _ = Controller.run_frame()
    pool.reclaim(edit tree)
    expect pool.free <= 1
    freed.push(pool.acquire())
  }

  expect freed == [none, first, second]
}
