// Hands out descriptors, and takes removed ones back once the controller can't reach them.
//
// A removed descriptor goes through three stages:
// - It's *retired*, and stays linked, while the controller runs a version that still includes it.
// - It's *unlinked*, until the end of that frame, as the controller may be on it or be led to it by
//   another that was unlinked.
// - It's *free*.

import ./hardware { Controller, Version }
import ./slots { Slot }
import ./tree { Descriptor, Tree }
import ./versions { is_running }

// The descriptor may be unlinked once the controller is running the version `until`.
pub data Removal { descriptor: Descriptor, slot: Slot, until: Version }

pub type Pool {
  // The free descriptors, and then the unlinked ones.
  spare: Deque<Descriptor>,
  pub readonly free: Size,
  // These are in the order that their removals take effect.
  retired: Deque<Removal>,
  // The controller's frame counter, as read after the latest unlinking.
  unlinked_in: u64 = 0,
  // The retired descriptors' removals, for the proofs to look up.
  removals: ProofOnly<SpecMap<Descriptor, Removal>> = proof_only(SpecMap<Descriptor, Removal>()),
}
  claim every removal in @retired.items() { @removal_of(removal.descriptor) == removal }
  claim @free <= @spare.size
  // No descriptor is in the pool twice.
  claim every j in 0..@spare.size {
    every i in 0..j { @spare[i] != @spare[j] }
  }
  claim every j in 0..@retired.size {
    every i in 0..j { @retired[i].descriptor != @retired[j].descriptor }
  }

pub spec fn Pool.size(self) -> Int { @spare.size + @retired.size }

pub spec fn Pool.removal_of(self, descriptor: Descriptor) -> Removal? { @removals.get(descriptor) }

pub spec fn Pool.is_spare(self, descriptor: Descriptor) -> Bool { @spare.items().has(descriptor) }

pub spec fn Pool.is_free(self, descriptor: Descriptor) -> Bool {
  any i in 0..@free { @spare[i] == descriptor }
}

// Whether a descriptor is free, or is unlinked and the controller has said, during this call, that
// it's in another frame.
pub spec fn Pool.is_out_of_reach(self, descriptor: Descriptor) -> Bool {
  has_moved_on = any Controller.frame() returned now { now != @unlinked_in }
  @is_free(descriptor) or (has_moved_on and @is_spare(descriptor))
}

// Whether the unlinked descriptors' frame was read from the controller, if they have changed.
pub spec fn Pool.has_noted_frame(self, earlier: Pool) -> Bool {
  @free == @spare.size
    or (Tree.unlink never called and @unlinked_in == earlier.unlinked_in)
    or (last Controller.frame returned now and now == @unlinked_in)
}

// Whether the retired descriptors are linked, and the others aren't.
pub spec fn Pool.agrees_with(self, tree: Tree) -> Bool {
  (every each in @spare.items() { tree.home(each) is none }) and every each: Descriptor {
    if @removal_of(each) is some(removal) { tree.home(each) == removal.slot }
  }
}

pub fn Pool.new(descriptors: u32) -> Pool {
  claim result.free == descriptors and result.size() == descriptors
  claim every each: Descriptor { result.removal_of(each) is none }

  var retired = Deque<Removal>()
  retired.reserve(descriptors)
  Pool { spare: Deque.of(List.filled_by(descriptors, n => u32(n))), free: descriptors, retired }
}

pub fn Pool.acquire(edit self) -> Descriptor? {
  claim (result is none) == (old @free == 0)
  claim if result is some(descriptor) {
    descriptor == (old @spare)[0]
      and @spare.items() == (old @spare).items()[1..]
      and @free == old @free - 1
      and not @is_spare(descriptor)
  } else {
    identical(self, old self)
  }

  claim every each: Descriptor { not @is_free(each) or (old self).is_free(each) }

  if @free == 0 { return none }
  @free -= 1
  first = @spare.pop_front()
  prove every i in 0..@spare.size { @spare[i] == (old @spare)[i + 1] }
  first
}

pub spec fn Pool.has_handed_out(self, count: Int, earlier: Pool) -> Bool {
  @size() == earlier.size() - count
    and @free == earlier.free - count
    and every each: Descriptor { not @is_free(each) or earlier.is_free(each) }
}

// Takes back a descriptor that's still linked. Removals have to come in the order of their
// versions.
pub fn Pool.retire(edit self, removal: Removal) {
  proved require @removal_of(removal.descriptor) is none
  claim @has_gained(removal, old self)

  @retired.push_back(removal)
  @removals = proof_only(@removals.with_entry(removal.descriptor, removal))
}

// Takes back a descriptor that has handed over already, so it needn't wait behind any other.
pub fn Pool.retire_replaced(edit self, descriptor: Descriptor, slot: Slot) {
  proved require @removal_of(descriptor) is none
  claim @has_gained(Removal { descriptor, slot, until: 0 }, old self)

  removal = Removal { descriptor, slot, until: 0 }
  @retired.push_front(removal)
  @removals = proof_only(@removals.with_entry(descriptor, removal))
  prove every i in 1..@retired.size { @retired[i] == (old @retired)[i - 1] }
}

pub spec fn Pool.has_gained(self, removal: Removal, earlier: Pool) -> Bool {
  @size() == earlier.size() + 1 and every each: Descriptor {
    @removal_of(each) == if each == removal.descriptor { removal } else { earlier.removal_of(each) }
  }
}

// Moves each removed descriptor on by a stage, if the controller has got far enough. It never
// waits.
pub fn Pool.reclaim(edit self, edit tree: Tree) {
  proved require tree.is_sound() and @agrees_with(tree)
  claim tree.is_sound() and @agrees_with(tree) and tree.has_only_unlinked(old tree)

  // A descriptor is only unlinked once the controller has said that its last version is over.
  claim every each: Descriptor {
    tree.home(each) == (old tree).home(each)
      or ((old self).removal_of(each) is some(removal) and is_running(removal.until, 0))
  }

  // A descriptor is never freed by the call that unlinks it, or in the frame it was unlinked in.
  claim @free <= old @spare.size and (old @spare).items().is_prefix_of(@spare.items())
  claim if @free != old @free {
    last Controller.frame returned now and now != old @unlinked_in
  }

  claim if @free < @spare.size { last Controller.frame returned now and now == @unlinked_in }
  claim before Tree.unlink(_, _, _) { Controller.frame never called }
  claim @keeps_descriptors_of(old self, tree)
  claim every each: Descriptor { not @is_free(each) or (old self).is_out_of_reach(each) }

  spare_earlier = @spare.size
  if not @retired.is_empty() { @unlink_ended(edit tree, Controller.running_version(0)) }
  if @free == @spare.size { return }

  // This has to be read after the unlinking, during which a new frame may have begun.
  frame = Controller.frame()
  if frame != @unlinked_in {
    @free = spare_earlier
    @unlinked_in = frame
  }
}

fn Pool.unlink_ended(edit self, edit tree: Tree, running: Version) {
  proved require tree.is_sound() and @agrees_with(tree)
  claim tree.is_sound() and @agrees_with(tree) and tree.has_only_unlinked(old tree)
  claim (old self).have_ended(old tree, tree, running)
  claim @keeps_descriptors_of(old self, tree) and (old @spare).items().is_prefix_of(@spare.items())

  while @retired.first() is some(oldest) and oldest.until <= running {
    invariant tree.is_sound() and @agrees_with(tree) and tree.has_only_unlinked(old tree)
    invariant (old self).have_ended(old tree, tree, running)
    invariant @keeps_descriptors_of(old self, tree)
    invariant (old @spare).items().is_prefix_of(@spare.items())

    Removal { descriptor, slot, .. } = @move_oldest()
    tree.unlink(descriptor, slot)
  }
}

// Moves the first of the retired descriptors on to the unlinked ones.
fn Pool.move_oldest(edit self) -> Removal {
  proved require @retired.size > 0 and not @is_spare(@retired[0].descriptor)
  claim result == (old @retired)[0] and result == (old self).removal_of(result.descriptor)
  claim @spare.items() == (old @spare).items() + [result.descriptor]
    and @size() == (old self).size()
  claim every each: Descriptor {
    @removal_of(each) == if each == result.descriptor { none } else { (old self).removal_of(each) }
  }

  oldest = @retired.pop_front() else panic("a descriptor is retired")
  @spare.push_back(oldest.descriptor)
  @removals = proof_only(@removals.without(oldest.descriptor))
  prove every i in 0..@retired.size { @retired[i] == (old @retired)[i + 1] }
  oldest
}

// Whether none has been lost since `earlier`, and each that's still linked is at the same stage.
pub spec fn Pool.keeps_descriptors_of(self, earlier: Pool, tree: Tree) -> Bool {
  @size() == earlier.size() and @keeps_removals_of(earlier, tree)
}

pub spec fn Pool.keeps_removals_of(self, earlier: Pool, tree: Tree) -> Bool {
  every each: Descriptor {
    @removal_of(each) == if tree.home(each) is none { none } else { earlier.removal_of(each) }
  }
}

// Whether each descriptor that has been unlinked had ended by this version.
spec fn Pool.have_ended(self, earlier: Tree, later: Tree, version: Version) -> Bool {
  every each: Descriptor {
    later.home(each) == earlier.home(each)
      or (@removal_of(each) is some(removal) and removal.until <= version)
  }
}
