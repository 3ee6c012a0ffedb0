// Hands out descriptors, and takes removed ones back once the controller can't reach them.
//
// A removed descriptor goes through three stages:
// - It's *retired*, and stays linked, while the controller runs a version that still includes it.
// - It's *unlinked*, until the end of that frame, as the controller may be on it or be led to it by
//   another that was unlinked.
// - It's *free*.

import ./hardware { Controller, Version, no_end }
import ./slots { Slot }
import ./tree { Descriptor, Tree }
import ./versions { is_running }

// The descriptor may be unlinked once the controller is running the version `until`.
pub data Removal { descriptor: Descriptor, slot: Slot, until: Version }

pub type Pool {
  // The free descriptors, and then the unlinked ones.
  spare: Deque<Descriptor>,
  pub readonly free: Size,
  // These are in the order that their removals take effect.
  retired: Deque<Removal>,
  // The controller's frame counter, as read after the latest unlinking.
  unlinked_in: u64 = 0,
}
  claim @free <= @spare.size
  // No descriptor is in the pool twice.
  claim every j in 0..@spare.size {
    every i in 0..j { @spare[i] != @spare[j] }
  }
  claim every j in 0..@retired.size {
    every i in 0..j { @retired[i].descriptor != @retired[j].descriptor }
  }

pub spec fn Pool.size(self) -> Int { @spare.size + @retired.size }

pub spec fn Pool.has(self, descriptor: Descriptor) -> Bool {
  @spare.items().has(descriptor)
    or any removal in @retired.items() { removal.descriptor == descriptor }
}

pub spec fn Pool.is_free(self, descriptor: Descriptor) -> Bool {
  any i in 0..@free { @spare[i] == descriptor }
}

// Whether a descriptor is free, or is unlinked and the controller has said, during this call, that
// it's in another frame.
pub spec fn Pool.is_out_of_reach(self, descriptor: Descriptor) -> Bool {
  has_moved_on = any Controller.frame() returned now { now != @unlinked_in }
  @is_free(descriptor) or (has_moved_on and @spare.items().has(descriptor))
}

// Whether the unlinked descriptors' frame was read from the controller, if they have changed.
pub spec fn Pool.has_noted_frame(self, earlier: Pool) -> Bool {
  @free == @spare.size
    or (Tree.unlink never called and @unlinked_in == earlier.unlinked_in)
    or (last Controller.frame returned now and now == @unlinked_in)
}

// Whether the retired descriptors are linked and have their ends, and the others aren't linked.
pub spec fn Pool.agrees_with(self, tree: Tree) -> Bool {
  (every each in @spare.items() { tree.home(each) is none }) and every removal in @retired.items() {
    tree.home(removal.descriptor) == removal.slot
      and tree.contents(removal.descriptor).until == removal.until
      and removal.until < no_end
  }
}

pub fn Pool.new(descriptors: u32) -> Pool {
  claim result.free == descriptors and result.size() == descriptors

  var retired = Deque<Removal>()
  retired.reserve(descriptors)
  Pool { spare: Deque.of(List.filled_by(descriptors, n => u32(n))), free: descriptors, retired }
}

pub fn Pool.acquire(edit self) -> Descriptor? {
  claim (result is none) == (old @free == 0)
  claim if result is some(descriptor) {
    descriptor == (old @spare)[0]
      and @spare.items() == (old @spare).items()[1..]
      and @free == old @free - 1
      and not @spare.items().has(descriptor)
  } else {
    identical(self, old self)
  }

  if @free == 0 { return none }
  @free -= 1
  @spare.pop_front()
}

// Takes back a descriptor that's still linked. Removals have to come in the order of their
// versions.
pub fn Pool.retire(edit self, removal: Removal) {
  proved require not @has(removal.descriptor)
  claim @retired.items() == (old @retired).items() + [removal]

  @retired.push_back(removal)
}

// Takes back a descriptor that has handed over already, so it needn't wait behind any other.
pub fn Pool.retire_replaced(edit self, descriptor: Descriptor, slot: Slot) {
  proved require not @has(descriptor)

  @retired.push_front(Removal { descriptor, slot, until: 0 })
}

// Moves each removed descriptor on by a stage, if the controller has got far enough. It never
// waits.
pub fn Pool.reclaim(edit self, edit tree: Tree) {
  proved require tree.is_sound() and @agrees_with(tree)
  claim tree.is_sound() and @agrees_with(tree) and tree.has_only_unlinked(old tree)

  // A descriptor is only unlinked once the controller has said that its last version is over.
  claim every each: Descriptor {
    tree.home(each) == (old tree).home(each)
      or (tree.contents(each).until is some(until) and is_running(until, 0))
  }

  // A descriptor is never freed by the call that unlinks it, or in the frame it was unlinked in.
  claim @free <= old @spare.size and (old @spare).items().is_prefix_of(@spare.items())
  claim if @free != old @free {
    last Controller.frame returned now and now != old @unlinked_in
  }

  claim if @free < @spare.size { last Controller.frame returned now and now == @unlinked_in }
  claim before Tree.unlink(_, _, _) { Controller.frame never called }
  claim @has_same_descriptors(old self)

  spare_earlier = @spare.size
  if not @retired.is_empty() { @unlink_ended(edit tree, Controller.running_version(0)) }
  if @free == @spare.size { return }

  // This has to be read after the unlinking, during which a new frame may have begun.
  frame = Controller.frame()
  if frame != @unlinked_in {
    @free = spare_earlier
    @unlinked_in = frame
  }
}

fn Pool.unlink_ended(edit self, edit tree: Tree, running: Version) {
  proved require tree.is_sound() and @agrees_with(tree)
  claim tree.is_sound() and @agrees_with(tree) and tree.has_only_unlinked(old tree)
  claim have_ended(old tree, tree, running)
  claim @has_same_descriptors(old self) and (old @spare).items().is_prefix_of(@spare.items())

  while @retired.first() is some(oldest) and oldest.until <= running {
    invariant tree.is_sound() and @agrees_with(tree) and tree.has_only_unlinked(old tree)
    invariant have_ended(old tree, tree, running)
    invariant @has_same_descriptors(old self) and (old @spare).items().is_prefix_of(@spare.items())

    tree.unlink(oldest.descriptor, oldest.slot)
    @spare.push_back(oldest.descriptor)
    @retired.pop_front()
  }
}

spec fn Pool.has_same_descriptors(self, earlier: Pool) -> Bool {
  @size() == earlier.size() and every each: Descriptor { @has(each) == earlier.has(each) }
}

// Whether each descriptor that has been unlinked had ended by this version.
spec fn have_ended(earlier: Tree, later: Tree, version: Version) -> Bool {
  every each: Descriptor {
    later.home(each) == earlier.home(each)
      or (later.contents(each).until is some(until) and until <= version)
  }
}
