// Links descriptors into the tree that the controller walks.
//
// Each slot has a chain of descriptors, whose last links to the chain of the nearest ancestor that
// has any. A frame's walk therefore goes from its longest period to its shortest, and one
// descriptor serves all of a device's frames. An empty slot takes no descriptor at all.
//
// The driver never reads the shared memory. It works from a copy of the chains that's kept here.

import ./hardware {
  Controller, Period, Transfer, Version, descriptor_words, end_of_list, from_word, link_word,
  no_end, transfer_word, until_word,
}
import ./memory { Memory }
import ./slots { Slot }

// A descriptor's number, counting from 0.
pub type Descriptor = u32

type Chain { first: Descriptor, last: Descriptor }
type Neighbors { previous: Descriptor? = none, next: Descriptor? = none }

pub type Tree {
  frames: Period,
  memory: Memory,
  chains: List<Chain?>,
  // For each slot, how many of the slots below it have a chain.
  chains_below: List<i32>,
  neighbors: List<Neighbors>,
} where chains.size == 2 * frames and chains_below.size == 2 * frames

// Clears the frame list, so the controller has to be stopped.
pub fn Tree.new(frames: Period, descriptors: u32) -> Tree {
  var cleared = Memory.new()
  for frame in 0..frames { cleared.store(frame, end_of_list) }

  Tree {
    frames,
    memory: cleared,
    chains: List<Chain?>.filled(2 * frames, none),
    chains_below: List.filled(2 * frames, i32(0)),
    neighbors: List.filled(descriptors, Neighbors {}),
  }
}

// Where a descriptor starts in the shared memory.
pub fn Tree.position(self, descriptor: Descriptor) -> Size {
  @frames + descriptor_words * Int(descriptor)
}

// Writes a descriptor that's part of every version from `from` on, and links it.
pub fn Tree.install(
  edit self,
  descriptor: Descriptor,
  slot: Slot,
  transfer: Transfer,
  from: Version,
) {
  at = @position(descriptor)
  @memory.store(at + transfer_word, transfer.pack())
  @memory.store(at + from_word, from)
  @memory.store(at + until_word, no_end)
  @link(descriptor, slot)
}

// Leaves a descriptor out of every version from `until` on. It stays linked for the earlier ones.
pub fn Tree.end(edit self, descriptor: Descriptor, until: Version) {
  @memory.store(@position(descriptor) + until_word, until)
}

// Adds a descriptor to the end of a slot's chain. Its other words have to be written already.
pub fn Tree.link(edit self, descriptor: Descriptor, slot: Slot) {
  // This comes first, so that a controller that reaches the descriptor goes on to the ancestors.
  @store_link(descriptor, @link_after(slot))

  link = u64(@position(descriptor))
  if edit @chains[slot.index()] is some(chain) {
    previous = replace(edit chain.last, descriptor)
    @neighbors[descriptor] = Neighbors { previous }
    @neighbors[previous].next = descriptor
    @store_link(previous, link)
  } else {
    @chains[slot.index()] = Chain { first: descriptor, last: descriptor }
    @neighbors[descriptor] = Neighbors {}
    @count_chain(slot, 1)
    @redirect(slot, link)
  }
}

// Makes every link to a descriptor bypass it. The descriptor itself is left as it is, since the
// controller may be on it, and will need its link.
pub fn Tree.unlink(edit self, descriptor: Descriptor, slot: Slot) {
  Neighbors { previous, next } = @neighbors[descriptor]
  bypass = if next is some(after) { u64(@position(after)) } else { @link_after(slot) }
  if previous is some(before) {
    @neighbors[before].next = next
    @store_link(before, bypass)
  } else {
    @redirect(slot, bypass)
  }

  if next is some(after) { @neighbors[after].previous = previous }

  chain = @chains[slot.index()] else panic("a linked descriptor is in its slot's chain")
  first = if previous is none { next } else { chain.first }
  last = if next is none { previous } else { chain.last }
  if (first, last) is (some(head), some(tail)) {
    @chains[slot.index()] = Chain { first: head, last: tail }
  } else {
    @chains[slot.index()] = none
    @count_chain(slot, -1)
  }
}

// Tells a slot's ancestors that it has gained or lost its chain.
fn Tree.count_chain(edit self, start: Slot, change: i32) {
  var slot = start
  while slot.period > 1 {
    slot = slot.parent()
    @chains_below[slot.index()] += change
  }
}

// Where a walk goes once it has finished a slot's chain.
fn Tree.link_after(self, start: Slot) -> u64 {
  var slot = start
  while slot.period > 1 {
    slot = slot.parent()
    if @chains[slot.index()] is some(chain) { return u64(@position(chain.first)) }
  }

  end_of_list
}

// Replaces every link that leads into a slot's chain from the longer periods or the frame list.
// It goes through the branch depth first, and turns back wherever there's a chain or nothing below.
fn Tree.redirect(edit self, branch: Slot, link: u64) {
  var slot = branch
  loop {
    if slot != branch and @chains[slot.index()] is some(chain) {
      @store_link(chain.last, link)
    } else if @chains_below[slot.index()] == 0 {
      for frame in slot.phase..@frames by slot.period { @memory.store(frame, link) }
    } else {
      slot = slot.halves().0
      continue
    }

    slot = slot.next_within(branch) else return
  }
}

fn Tree.store_link(edit self, descriptor: Descriptor, link: u64) {
  @memory.store(@position(descriptor) + link_word, link)
}
