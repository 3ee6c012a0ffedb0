// Hands out descriptors, and takes removed ones back once the controller can't reach them.
//
// A removed descriptor goes through three stages:
// - It's *retired*, and stays linked, while the controller runs a version that still includes it.
// - It's *unlinked*, until the end of that frame, as the controller may be on it or be led to it by
//   another that was unlinked.
// - It's *free*.
//
// Descriptors go through those in the order they were removed, so one ring holds all three stages,
// and moving on to the next stage only moves a boundary.

import ./hardware { Controller, Version }
import ./slots { Slot, every_frame }
import ./tree { Descriptor, Tree }

// `until` is the first version that doesn't include the descriptor.
pub data Removal { descriptor: Descriptor, slot: Slot, until: Version }

// From `head` on, the ring has the free descriptors, then the unlinked ones, then the retired ones.
pub type Pool {
  ring: List<Removal>,
  head: Size = 0,
  pub readonly free: Size,
  unlinked: Size = 0,
  retired: Size = 0,
  // The controller's frame counter, as read after the latest unlinking.
  unlinked_in: u64 = 0,
}

pub fn Pool.new(descriptors: u32) -> Pool {
  ring =
    List.filled_by(descriptors, n => Removal { descriptor: u32(n), slot: every_frame, until: 0 })
  Pool { ring, free: descriptors }
}

pub fn Pool.acquire(edit self) -> Descriptor? {
  if @free == 0 { return none }
  descriptor = @ring[@head].descriptor
  @head = @place(1)
  @free -= 1
  descriptor
}

// Takes back a descriptor that's still linked. Removals have to come in the order of their
// versions.
pub fn Pool.retire(edit self, removal: Removal) {
  require @free + @unlinked + @retired < @ring.size

  @ring[@place(@free + @unlinked + @retired)] = removal
  @retired += 1
}

// Moves each removed descriptor on by a stage, if the controller has got far enough. It never
// waits.
pub fn Pool.reclaim(edit self, edit tree: Tree) {
  // A descriptor is never freed by the call that unlinks it, or in the frame it was unlinked in.
  claim @free <= old @free + old @unlinked
  claim if @free != old @free {
    last Controller.frame returned now and now != old @unlinked_in
  }

  claim if @unlinked > 0 { last Controller.frame returned now and now == @unlinked_in }
  claim before Tree.unlink(_, _, _) { Controller.frame never called }

  // None is lost.
  claim @free + @unlinked + @retired == old (@free + @unlinked + @retired)

  unlinked_earlier = @unlinked
  if @retired > 0 { @unlink_ended(edit tree, Controller.running_version()) }
  if @unlinked == 0 { return }

  // This has to be read after the unlinking, during which a new frame may have begun.
  frame = Controller.frame()
  if frame != @unlinked_in {
    @free += unlinked_earlier
    @unlinked -= unlinked_earlier
    @unlinked_in = frame
  }
}

fn Pool.unlink_ended(edit self, edit tree: Tree, running: Version) {
  while @retired > 0 {
    oldest = @ring[@place(@free + @unlinked)]
    if oldest.until > running { return }
    tree.unlink(oldest.descriptor, oldest.slot)
    @retired -= 1
    @unlinked += 1
  }
}

// The position in the ring that's `offset` after the head.
fn Pool.place(self, offset: Size) -> Size {
  at = @head + offset
  if at < @ring.size { at } else { at - @ring.size }
}
