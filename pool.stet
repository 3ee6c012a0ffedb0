// Hands out descriptors, and takes removed ones back once the controller can't reach them.
//
// A removed descriptor goes through three stages:
// - It's *retired*, and stays linked, while the controller runs a version that still includes it.
// - It's *unlinked*, until the end of that frame, as the controller may be on it or be led to it by
//   another that was unlinked.
// - It's *free*.
//
// Descriptors go through those in the order they were removed, so one ring holds all three stages,
// and moving on to the next stage only moves a boundary.

import ./hardware { Controller, Version, no_end }
import ./slots { Slot, every_frame }
import ./tree { Descriptor, Tree }
import ./versions { is_running }

// `until` is the first version that doesn't include the descriptor.
pub data Removal { descriptor: Descriptor, slot: Slot, until: Version }

// From `head` on, the ring has the free descriptors, then the unlinked ones, then the retired ones.
pub type Pool {
  ring: List<Removal>,
  head: Size = 0,
  pub readonly free: Size,
  unlinked: Size = 0,
  retired: Size = 0,
  // The controller's frame counter, as read after the latest unlinking.
  unlinked_in: u64 = 0,
  // The ring's descriptors, from `head` on.
  pub readonly held: ProofOnly<List<Removal>>,
}
  claim @held.size == @free + @unlinked + @retired <= @ring.size
    and (@head < @ring.size or @head == 0)
  claim every i, removal in @held {
    @ring.get(if @head + i < @ring.size { @head + i } else { @head + i - @ring.size }) == removal
  }
  // No descriptor is in the pool twice.
  claim every j in 0..@held.size {
    every i in 0..j { @held[i].descriptor != @held[j].descriptor }
  }

pub spec fn Pool.has(self, descriptor: Descriptor) -> Bool {
  any removal in @held { removal.descriptor == descriptor }
}

pub spec fn Pool.is_free(self, descriptor: Descriptor) -> Bool {
  any i in 0..@free { @held[i].descriptor == descriptor }
}

// Whether a descriptor is free, or is unlinked and the controller has said, during this call, that
// it's in another frame.
pub spec fn Pool.is_out_of_reach(self, descriptor: Descriptor) -> Bool {
  has_moved_on = any Controller.frame() returned now { now != @unlinked_in }
  @is_free(descriptor)
    or (has_moved_on and any i in 0..@free + @unlinked { @held[i].descriptor == descriptor })
}

// Whether the unlinked descriptors' frame was read from the controller, if they have changed.
pub spec fn Pool.has_noted_frame(self, earlier: Pool) -> Bool {
  @unlinked == 0
    or (Tree.unlink never called and @unlinked_in == earlier.unlinked_in)
    or (last Controller.frame returned now and now == @unlinked_in)
}

// Whether the retired descriptors are linked and have their ends, and the others aren't linked.
pub spec fn Pool.agrees_with(self, tree: Tree) -> Bool {
  every i, removal in @held {
    if i < @free + @unlinked {
      tree.home(removal.descriptor) is none
    } else {
      tree.home(removal.descriptor) == removal.slot
        and tree.contents(removal.descriptor).until == removal.until
        and removal.until < no_end
    }
  }
}

pub fn Pool.new(descriptors: u32) -> Pool {
  claim result.free == descriptors and result.held.size == descriptors

  ring =
    List.filled_by(descriptors, n => Removal { descriptor: u32(n), slot: every_frame, until: 0 })
  Pool { held: proof_only(ring), ring, free: descriptors }
}

pub fn Pool.acquire(edit self) -> Descriptor? {
  claim (result is none) == (old @free == 0)
  claim if result is some(descriptor) {
    descriptor == (old @held)[0].descriptor
      and @held == (old @held)[1..]
      and @free == old @free - 1
      and not @has(descriptor)
  } else {
    identical(self, old self)
  }

  if @free == 0 { return none }
  descriptor = @ring[@head].descriptor
  @head = @place(1)
  @free -= 1
  @held = proof_only(@held[1..])
  descriptor
}

// Takes back a descriptor that's still linked. Removals have to come in the order of their
// versions.
pub fn Pool.retire(edit self, removal: Removal) {
  require @free + @unlinked + @retired < @ring.size
  proved require not @has(removal.descriptor)
  claim @held == old @held + [removal]

  @ring[@place(@free + @unlinked + @retired)] = removal
  @retired += 1
  @held = proof_only(@held + [removal])
}

// Moves each removed descriptor on by a stage, if the controller has got far enough. It never
// waits.
pub fn Pool.reclaim(edit self, edit tree: Tree) {
  proved require tree.is_sound() and @agrees_with(tree)
  claim tree.is_sound() and @agrees_with(tree) and tree.has_only_unlinked(old tree)

  // A descriptor is only unlinked once the controller has said that its last version is over.
  claim every each: Descriptor {
    tree.home(each) == (old tree).home(each)
      or (tree.contents(each).until is some(until) and is_running(until))
  }

  // A descriptor is never freed by the call that unlinks it, or in the frame it was unlinked in.
  claim @free <= old @free + old @unlinked
  claim if @free != old @free {
    last Controller.frame returned now and now != old @unlinked_in
  }

  claim if @unlinked > 0 { last Controller.frame returned now and now == @unlinked_in }
  claim before Tree.unlink(_, _, _) { Controller.frame never called }

  // None is lost, and none overtakes another.
  claim @free + @unlinked + @retired == old (@free + @unlinked + @retired) and @held == old @held

  unlinked_earlier = @unlinked
  if @retired > 0 { @unlink_ended(edit tree, Controller.running_version()) }
  if @unlinked == 0 { return }

  // This has to be read after the unlinking, during which a new frame may have begun.
  frame = Controller.frame()
  if frame != @unlinked_in {
    @free += unlinked_earlier
    @unlinked -= unlinked_earlier
    @unlinked_in = frame
  }
}

fn Pool.unlink_ended(edit self, edit tree: Tree, running: Version) {
  proved require tree.is_sound() and @agrees_with(tree)
  claim tree.is_sound() and @agrees_with(tree) and tree.has_only_unlinked(old tree)
  claim have_ended(old tree, tree, running)
  claim @unlinked >= old @unlinked

  while @retired > 0 {
    invariant tree.is_sound() and @agrees_with(tree) and tree.has_only_unlinked(old tree)
    invariant have_ended(old tree, tree, running)

    oldest = @ring[@place(@free + @unlinked)]
    prove oldest == @held[@free + @unlinked]
    if oldest.until > running { return }
    tree.unlink(oldest.descriptor, oldest.slot)
    @retired -= 1
    @unlinked += 1
  }
}

// Whether each descriptor that has been unlinked had ended by this version.
spec fn have_ended(earlier: Tree, later: Tree, version: Version) -> Bool {
  every each: Descriptor {
    later.home(each) == earlier.home(each)
      or (later.contents(each).until is some(until) and until <= version)
  }
}

// The position in the ring that's `offset` after the head.
fn Pool.place(self, offset: Size) -> Size {
  at = @head + offset
  if at < @ring.size { at } else { at - @ring.size }
}
