// Links descriptors into the tree that the controller walks.
//
// Each slot has a chain of descriptors, whose last links to the chain of the nearest ancestor that
// has any. A frame's walk therefore goes from its longest period to its shortest, and one
// descriptor serves all of a stream's frames. An empty slot takes no descriptor at all.
//
// The driver never reads the shared memory. It works from a copy of the chains that's kept here.

import ./hardware {
  Controller, Cue, Period, Running, Transfer, Version, descriptor_words, end_of_list, from_word,
  handover_word, link_word, no_end, no_handover, transfer_word, until_word,
}
import ./memory { Memory }
import ./slots { Slot }

part proofs/walks, proofs/tree

// A descriptor's number, counting from 0.
pub type Descriptor = u32

type Chain { first: Descriptor, last: Descriptor }
type Neighbors { previous: Descriptor? = none, next: Descriptor? = none }

pub type Tree {
  pub readonly frames: Period,
  memory: Memory,
  chains: List<Chain?>,
  // For each slot, how many of the slots below it have a chain.
  chains_below: List<i32>,
  neighbors: List<Neighbors>,
  // The descriptors of each slot's chain, in order, and the slot of each descriptor that's linked.
  order: ProofOnly<List<List<Descriptor>>>,
  homes: ProofOnly<SpecMap<Descriptor, Slot>>,
} where chains.size == 2 * frames and chains_below.size == 2 * frames

// A descriptor's words in the shared memory, apart from its link.
pub spec data Contents { transfer: u64?, from: Cue?, until: Version?, handover: Cue? }

pub spec fn Tree.contents(self, descriptor: Descriptor) -> Contents {
  contents_in(@memory, @frames, descriptor)
}

pub spec fn Tree.link_of(self, descriptor: Descriptor) -> u64? {
  link_in(@memory, @frames, descriptor)
}

// Whether a store would make a descriptor begin, end or hand over at a version before this one.
pub spec fn Tree.is_backdated(self, at: Int, word: u64, version: Int) -> Bool {
  offset = (at - @frames) % descriptor_words
  is_cue = offset == from_word or offset == handover_word
  at >= @frames
    and ((is_cue and Cue.unpack(word).version < version)
      or (offset == until_word and word < version))
}

// The slot whose chain has the descriptor. It's none if the descriptor isn't linked.
pub spec fn Tree.home(self, descriptor: Descriptor) -> Slot? { @homes.get(descriptor) }

// What the controller carries out when it comes to a descriptor, if it's running these versions.
pub spec fn Contents.transfer_in(self, running: Running) -> Transfer? {
  has_ended = (try @until) <= running[0] or (try @handover).has_come(running)
  if (try @from).has_come(running) and not has_ended {
    Transfer.unpack(try @transfer)
  } else {
    none
  }
}

// Whether a descriptor has ended by this version, or has handed over by the time of `running`.
pub spec fn Contents.is_over(self, version: Int, running: Running) -> Bool {
  (@until is some(until) and until <= version) or (@handover is some(cue) and cue.has_come(running))
}

// Whether a frame's links in the shared memory lead through just these descriptors, and then end.
pub spec fn Tree.is_walk(self, frame: Size, walk: [Descriptor]) -> Bool {
  holds(@memory.word(frame % @frames), @link_to(walk.first())) and @is_linked_up(walk)
}

spec fn Tree.is_linked_up(self, walk: [Descriptor]) -> Bool {
  every i, each in walk { holds(@link_of(each), @link_to(walk.get(i + 1))) }
}

spec fn Tree.link_to(self, descriptor: Descriptor?) -> Int {
  if descriptor is some(next) { @position(next) } else { end_of_list }
}

// Whether the driver's copy of the chains is in order, and the shared memory's links match it.
pub spec fn Tree.is_sound(self) -> Bool {
  opaque
  are_chains_whole(@chains, @neighbors, @order, @homes)
    and are_counts_right(@frames, @chains, @chains_below)
    and @are_links_right()
}

// Whether each other descriptor is as it was in `earlier`, though a linked one may have a new link.
pub spec fn Tree.keeps_all_but(self, earlier: Tree, descriptor: Descriptor) -> Bool {
  every other: Descriptor {
    other == descriptor
      or (@home(other) == earlier.home(other)
        and @contents(other) == earlier.contents(other)
        and (@home(other) is not none or @link_of(other) == earlier.link_of(other)))
  }
}

// Whether all that has happened since `earlier` is that descriptors have been bypassed.
pub spec fn Tree.has_only_unlinked(self, earlier: Tree) -> Bool {
  every each: Descriptor {
    @contents(each) == earlier.contents(each)
      and (@home(each) == earlier.home(each) or @home(each) is none)
      and (earlier.home(each) is not none or @link_of(each) == earlier.link_of(each))
  }
}

// Clears the frame list, so the controller has to be stopped.
pub fn Tree.new(frames: Period, descriptors: u32) -> Tree {
  claim result.is_sound() and result.frames == frames
  claim every descriptor: Descriptor { result.home(descriptor) is none }

  proof no_chains_no_links(frames, List<Chain?>.filled(2 * frames, none))
  var cleared = Memory.new()
  for frame in 0..frames { cleared.store(frame, end_of_list) }

  Tree {
    frames,
    memory: cleared,
    chains: List<Chain?>.filled(2 * frames, none),
    chains_below: List.filled(2 * frames, i32(0)),
    neighbors: List.filled(descriptors, Neighbors {}),
    order: proof_only(range_list(0, 2 * frames).map(_ => List<Descriptor>())),
    homes: proof_only(SpecMap<Descriptor, Slot>()),
  }
}

// Where a descriptor starts in the shared memory.
pub fn Tree.position(self, descriptor: Descriptor) -> Size {
  @frames + descriptor_words * Int(descriptor)
}

// Writes a descriptor that begins at the cue `from`, and links it.
pub fn Tree.install(edit self, descriptor: Descriptor, slot: Slot, transfer: Transfer, from: Cue) {
  proved require @is_sound() and @home(descriptor) is none
  claim @is_sound() and @home(descriptor) == slot
  claim @contents(descriptor)
    == Contents { transfer: transfer.pack(), from, until: no_end, handover: no_handover }
  claim @keeps_all_but(old self, descriptor)

  // No link leads to the descriptor until all of its words are written.
  spec start = (old self).position(descriptor)
  claim before Controller.store(target, _) {
    start <= target < start + descriptor_words
      or every offset in 0..descriptor_words { Controller.store(start + offset, _) called }
  }

  // Each of them is only given its final value, so the controller never reads a provisional one.
  claim before Controller.store(target, word) {
    (target != start + transfer_word or word == transfer.pack())
      and (target != start + from_word or Cue.unpack(word) == from)
      and (target != start + until_word or word == no_end)
      and (target != start + handover_word or Cue.unpack(word) == no_handover)
      and (target != start + link_word or word == link_out_of(old @frames, old @chains, slot))
  }

  // No earlier version gains or loses a descriptor along the way.
  claim before Controller.store(target, word) {
    not (old self).is_backdated(target, word, from.version)
  }

  at = @position(descriptor)
  @memory.store(at + transfer_word, transfer.pack())
  @memory.store(at + from_word, from.pack())
  @memory.store(at + until_word, no_end)
  @memory.store(at + handover_word, no_handover.pack())
  @link(descriptor, slot)
}

// Leaves a descriptor out of every version from `until` on. It stays linked for the earlier ones.
pub fn Tree.end(edit self, descriptor: Descriptor, until: Version) {
  claim if (old self).is_sound() { @is_sound() }
  claim @contents(descriptor) == Contents { ..(old self).contents(descriptor), until }
  claim @keeps_all_but(old self, descriptor)
  claim @memory.keeps_each_store()
  claim @link_of(descriptor) == (old self).link_of(descriptor)

  @memory.store(@position(descriptor) + until_word, until)
}

// Has a descriptor stop at the cue where its replacement begins.
pub fn Tree.hand_over(edit self, descriptor: Descriptor, handover: Cue) {
  claim if (old self).is_sound() { @is_sound() }
  claim @contents(descriptor) == Contents { ..(old self).contents(descriptor), handover }
  claim @keeps_all_but(old self, descriptor)
  claim @memory.keeps_each_store()
  claim @link_of(descriptor) == (old self).link_of(descriptor)

  @memory.store(@position(descriptor) + handover_word, handover.pack())
}

// Adds a descriptor to the end of a slot's chain. Its other words have to be written already.
pub fn Tree.link(edit self, descriptor: Descriptor, slot: Slot) {
  proved require @is_sound() and @home(descriptor) is none
  claim @is_sound() and @home(descriptor) == slot
  claim @contents(descriptor) == (old self).contents(descriptor)
  claim @keeps_all_but(old self, descriptor)
  claim @memory.keeps_each_store()

  spec earlier = self
  proof chain_ends(earlier)

  // This comes first, so that a controller that reaches the descriptor goes on to the ancestors.
  @store_link(descriptor, @link_after(slot))

  @homes = proof_only(@homes.with_entry(descriptor, slot))
  link = u64(@position(descriptor))
  if edit @chains[slot.index()] is some(chain) {
    previous = replace(edit chain.last, descriptor)
    @neighbors[descriptor] = Neighbors { previous }
    @neighbors[previous].next = descriptor
    @store_link(previous, link)
  } else {
    @chains[slot.index()] = Chain { first: descriptor, last: descriptor }
    @neighbors[descriptor] = Neighbors {}
    @count_chain(slot, 1)
    proof counts_follow(earlier, self, slot)
    proof slots.indexes_differ(slot)
    @redirect(slot, link)
  }

  // None of that has written over the first store.
  prove @link_of(descriptor) == earlier.link_after(slot)
  prove @memory.word(@position(descriptor) + link_word) == earlier.link_after(slot)

  @order = proof_only(with_members(@order, slot, members(@order, slot) + [descriptor]))
  proof chains_after_link(earlier, self, descriptor, slot)
  proof counts_follow(earlier, self, slot)
  proof links_follow(earlier, self, slot)
  proof links_stay_right(earlier, self, slot)
}

// Makes every link to a descriptor bypass it. The descriptor itself is left as it is, since the
// controller may be on it, and will need its link.
pub fn Tree.unlink(edit self, descriptor: Descriptor, slot: Slot) {
  proved require @is_sound() and @home(descriptor) == slot
  claim @is_sound() and @home(descriptor) is none
  claim @contents(descriptor) == (old self).contents(descriptor)
  claim @link_of(descriptor) == (old self).link_of(descriptor)
  claim @keeps_all_but(old self, descriptor)
  claim @memory.keeps_each_store()

  spec earlier = self
  proof chain_ends(earlier)

  Neighbors { previous, next } = @neighbors[descriptor]
  bypass = if next is some(after) { u64(@position(after)) } else { @link_after(slot) }
  if previous is some(before) {
    @neighbors[before].next = next
    @store_link(before, bypass)
  } else {
    @redirect(slot, bypass)
  }

  prove @memory.keeps_each_store()
  if next is some(after) { @neighbors[after].previous = previous }

  chain = @chains[slot.index()] else panic("a linked descriptor is in its slot's chain")
  first = if previous is none { next } else { chain.first }
  last = if next is none { previous } else { chain.last }
  if (first, last) is (some(head), some(tail)) {
    @chains[slot.index()] = Chain { first: head, last: tail }
  } else {
    @chains[slot.index()] = none
    @count_chain(slot, -1)
  }

  @homes = proof_only(@homes.without(descriptor))
  @order = proof_only(with_members(@order, slot, omit(members(@order, slot), descriptor)))
  proof chains_after_unlink(earlier, self, descriptor, slot)
  proof counts_follow(earlier, self, slot)
  proof links_follow(earlier, self, slot)
  proof links_stay_right(earlier, self, slot)
}

// Tells a slot's ancestors that it has gained or lost its chain.
fn Tree.count_chain(edit self, start: Slot, change: i32) {
  claim every other: Slot {
    count_at(@chains_below, other)
      == count_at(old @chains_below, other)
        + if other != start and start.is_within(other) { change } else { 0 }
  }

  var slot = start
  while slot.period > 1 {
    invariant every other: Slot {
      count_at(@chains_below, other)
        == count_at(old @chains_below, other)
          + if other != start and start.is_within(other) and other.period >= slot.period {
            change
          } else {
            0
          }
    }

    proof next_ancestor(start, slot)
    slot = slot.parent()
    @chains_below[slot.index()] += change
  }
}

// Where a walk goes once it has finished a slot's chain.
fn Tree.link_after(self, start: Slot) -> u64 {
  claim result == link_out_of(@frames, @chains, start)

  var slot = start
  while slot.period > 1 {
    invariant link_out_of(@frames, @chains, slot) == link_out_of(@frames, @chains, start)

    slot = slot.parent()
    if @chains[slot.index()] is some(chain) { return u64(@position(chain.first)) }
  }

  end_of_list
}

// Replaces every link that leads into a slot's chain from the longer periods or the frame list.
// It goes through the branch depth first, and turns back wherever there's a chain or nothing below.
fn Tree.redirect(edit self, branch: Slot, link: u64) {
  proved require branch.period <= @frames and are_counts_right(@frames, @chains, @chains_below)
  proved require every slot: Slot {
    if chain_at(@chains, slot) is some(chain) { @home(chain.last) == slot }
  }

  claim every frame in 0..@frames {
    @memory.word(frame)
      == if @frame_feeds(frame, branch) { link } else { (old @memory).word(frame) }
  }

  claim every each: Descriptor {
    @link_of(each) == if @descriptor_feeds(each, branch) { link } else { (old self).link_of(each) }
  }

  claim every each: Descriptor { @contents(each) == (old self).contents(each) }

  claim @has_only_stored(link)

  proof feeders_are_within(@chains, branch)
  var slot = branch
  loop {
    invariant slot.period <= @frames and (slot == branch or exits_into(@chains, slot, branch))
    invariant every frame in 0..@frames {
      if @frame_feeds(frame, branch) {
        @memory.word(frame) == link or slot.has(frame) or slot.leaves_for_later(frame, branch)
      } else {
        @memory.word(frame) == (old @memory).word(frame)
      }
    }

    invariant every each: Descriptor {
      if @descriptor_feeds(each, branch) and @home(each) is some(home) {
        @link_of(each) == link or slot.has(home.phase) or slot.leaves_for_later(home.phase, branch)
      } else {
        @link_of(each) == (old self).link_of(each)
      }
    }

    invariant every each: Descriptor { @contents(each) == (old self).contents(each) }

    invariant @has_only_stored(link)

    proof feeders_in_slot(self, slot, branch)
    if slot != branch and @chains[slot.index()] is some(chain) {
      @store_link(chain.last, link)
    } else if @chains_below[slot.index()] == 0 {
      @store_frames(slot, link)
    } else {
      proof first_half_leaves_second(slot, branch)
      slot = slot.halves().0
      continue
    }

    slot = slot.next_within(branch) else return
  }
}

// Sets the frame list's link for each of a slot's frames.
fn Tree.store_frames(edit self, slot: Slot, link: u64) {
  claim every at: Int {
    @memory.word(at) == if at < @frames and slot.has(at) { link } else { (old @memory).word(at) }
  }

  claim every Controller.store(at, word) returned _ {
    word == link and at < @frames and slot.has(at)
  }

  for frame in slot.phase..@frames by slot.period {
    invariant slot.has(frame)
    invariant every at: Int {
      @memory.word(at) == if at < frame and slot.has(at) { link } else { (old @memory).word(at) }
    }

    proof slots.turns_are_a_period_apart(slot, frame)
    @memory.store(frame, link)
  }
}

fn Tree.store_link(edit self, descriptor: Descriptor, link: u64) {
  claim every frame in 0..@frames { @memory.word(frame) == (old @memory).word(frame) }
  claim every each: Descriptor { @contents(each) == (old self).contents(each) }
  claim every each: Descriptor {
    @link_of(each) == if each == descriptor { link } else { (old self).link_of(each) }
  }

  claim every Controller.store(at, _) returned _ { at == @position(descriptor) + link_word }
  claim @has_only_stored(link)

  @memory.store(@position(descriptor) + link_word, link)
}
