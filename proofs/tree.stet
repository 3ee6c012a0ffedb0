// What it means for the tree to be sound, and why linking and unlinking keep it so.

part of tree

// These two take just the fields that they read, so the prover sees that other edits leave them be.
spec fn contents_in(shared: Memory, frames: Period, descriptor: Descriptor) -> Contents {
  opaque
  at = frames + descriptor_words * descriptor
  Contents {
    transfer: shared.word(at + transfer_word),
    from: cue_in(shared.word(at + from_word)),
    until: shared.word(at + until_word),
    handover: cue_in(shared.word(at + handover_word)),
  }
}

spec fn link_in(shared: Memory, frames: Period, descriptor: Descriptor) -> u64? {
  opaque
  shared.word(frames + descriptor_words * descriptor + link_word)
}

spec fn cue_in(word: u64?) -> Cue? { Cue.unpack(try word) }

spec fn chain_at(chains: [Chain?], slot: Slot) -> Chain? {
  if slot.index() < chains.size { chains[slot.index()] } else { none }
}

spec fn count_at(counts: [i32], slot: Slot) -> Int { counts.get(slot.index()) else 0 }

spec fn members(order: [List<Descriptor>], slot: Slot) -> [Descriptor] {
  if slot.index() < order.size { order[slot.index()] } else { [] }
}

spec fn with_members(
  order: [List<Descriptor>],
  slot: Slot,
  list: [Descriptor],
) -> [List<Descriptor>] {
  if slot.index() < order.size { order.with_item_at(slot.index(), list) } else { order }
}

spec fn omit(list: [Descriptor], descriptor: Descriptor) -> [Descriptor] {
  if list.find(descriptor) is some(at) { list.without(at) } else { list }
}

// The chains' ends and each descriptor's neighbors agree with the lists in `order`.
spec fn are_chains_whole(
  chains: [Chain?],
  neighbors: [Neighbors],
  order: [List<Descriptor>],
  homes: SpecMap<Descriptor, Slot>,
) -> Bool {
  opaque
  order.size == chains.size
    and (every slot: Slot {
      is_chain(members(order, slot), chain_at(chains, slot), neighbors)
    })
    and (every slot: Slot {
      every each in members(order, slot) { homes.get(each) == slot }
    })
    and every each: Descriptor {
      if homes.get(each) is some(slot) { members(order, slot).has(each) }
    }
}

spec fn is_chain(list: [Descriptor], chain: Chain?, neighbors: [Neighbors]) -> Bool {
  chain
      == (if list.is_empty() { none } else { Chain { first: list[0], last: list[list.size - 1] } })
    and (every j in 0..list.size {
      every i in 0..j { list[i] != list[j] }
    })
    and every i, each in list {
      each < neighbors.size
        and neighbors[each].previous == list.get(i - 1)
        and neighbors[each].next == list.get(i + 1)
    }
}

spec fn chains_within(chains: [Chain?], counts: [i32], slot: Slot) -> Int {
  count_at(counts, slot) + if chain_at(chains, slot) is none { 0 } else { 1 }
}

spec fn is_count_right(frames: Period, chains: [Chain?], counts: [i32], slot: Slot) -> Bool {
  opaque
  if slot.period >= frames { return count_at(counts, slot) == 0 }
  (first, second) = slot.halves()
  count_at(counts, slot)
    == chains_within(chains, counts, first) + chains_within(chains, counts, second)
}

spec fn are_counts_right(frames: Period, chains: [Chain?], counts: [i32]) -> Bool {
  opaque
  every slot: Slot { is_count_right(frames, chains, counts, slot) }
}

// The link to the first descriptor of a slot's chain, or of its nearest ancestor's.
spec fn link_into(frames: Period, chains: [Chain?], slot: Slot) -> Int {
  decreases slot.period

  if chain_at(chains, slot) is some(chain) { return frames + descriptor_words * chain.first }
  if slot.period == 1 { end_of_list } else { link_into(frames, chains, slot.parent()) }
}

spec fn link_out_of(frames: Period, chains: [Chain?], slot: Slot) -> Int {
  if slot.period == 1 { end_of_list } else { link_into(frames, chains, slot.parent()) }
}

// Each frame's link leads into its own slot, and each descriptor's to the next, or out of its slot.
spec fn Tree.are_links_right(self) -> Bool {
  opaque
  (every frame in 0..@frames {
    holds(@memory.word(frame), link_into(@frames, @chains, Slot { period: @frames, phase: frame }))
  })
    and every each: Descriptor {
      if @home(each) is some(slot) { @is_link_right(each, slot) }
    }
}

spec fn Tree.is_link_right(self, descriptor: Descriptor, slot: Slot) -> Bool {
  if descriptor >= @neighbors.size { return false }
  if @neighbors[descriptor].next is some(next) {
    holds(@link_of(descriptor), @position(next))
  } else {
    holds(@link_of(descriptor), link_out_of(@frames, @chains, slot))
  }
}

spec fn holds(word: u64?, link: Int) -> Bool { word is some(stored) and stored == link }

// Whether a walk that comes to the slot meets no chain before it gets to the branch.
spec fn falls_into(chains: [Chain?], slot: Slot, branch: Slot) -> Bool {
  decreases slot.period

  slot == branch
    or (slot.period > branch.period
      and chain_at(chains, slot) is none
      and falls_into(chains, slot.parent(), branch))
}

// The same, for a walk that has finished the slot's own chain.
spec fn exits_into(chains: [Chain?], slot: Slot, branch: Slot) -> Bool {
  slot.period > branch.period and falls_into(chains, slot.parent(), branch)
}

// These two say whether a link leads straight into the branch's chain.
spec fn Tree.frame_feeds(self, frame: Int, branch: Slot) -> Bool {
  0 <= frame < @frames and falls_into(@chains, Slot { period: @frames, phase: frame }, branch)
}

spec fn Tree.descriptor_feeds(self, descriptor: Descriptor, branch: Slot) -> Bool {
  @home(descriptor) is some(slot)
    and chain_at(@chains, slot) is some(chain)
    and chain.last == descriptor
    and exits_into(@chains, slot, branch)
}

// Whether each store so far has written this link, and its word still holds it.
spec fn Tree.has_only_stored(self, link: u64) -> Bool {
  every Controller.store(at, word) returned _ { word == link and @memory.word(at) == link }
}

// Whether two trees have the same chains, but for this slot's.
spec fn differ_only_at(earlier: Tree, later: Tree, slot: Slot) -> Bool {
  later.frames == earlier.frames
    and slot.index() < earlier.chains.size
    and later.chains == earlier.chains.with_item_at(slot.index(), chain_at(later.chains, slot))
}

proof fn no_chains_no_links(frames: Period, chains: [Chain?]) {
  require every chain in chains { chain is none }
  claim every slot: Slot { link_into(frames, chains, slot) == end_of_list } by {
    no_link(frames, chains, slot)
  }
}

proof fn no_link(frames: Period, chains: [Chain?], slot: Slot) {
  require every chain in chains { chain is none }
  decreases slot.period
  claim link_into(frames, chains, slot) == end_of_list

  if slot.period > 1 { no_link(frames, chains, slot.parent()) }
}

// What the code relies on of the chains, without the lists.
proof fn chain_ends(tree: Tree) {
  require are_chains_whole(tree.chains, tree.neighbors, tree.order, tree.homes)
  claim every slot: Slot {
    if chain_at(tree.chains, slot) is some(chain) {
      tree.home(chain.first) == slot and tree.home(chain.last) == slot
    }
  }

  claim every each: Descriptor {
    if tree.home(each) is some(slot) {
      each < tree.neighbors.size
        and chain_at(tree.chains, slot) is some(chain)
        and (tree.neighbors[each].previous is none) == (chain.first == each)
        and (tree.neighbors[each].next is none) == (chain.last == each)
        and (if tree.neighbors[each].previous is some(previous) {
          previous != each and tree.home(previous) == slot
        })
        and (if tree.neighbors[each].next is some(next) { tree.home(next) == slot })
    }
  }
}

proof fn chains_after_link(earlier: Tree, later: Tree, descriptor: Descriptor, slot: Slot) {
  require are_chains_whole(earlier.chains, earlier.neighbors, earlier.order, earlier.homes)
  require earlier.home(descriptor) is none, differ_only_at(earlier, later, slot)
  require identical(later.homes, earlier.homes.with_entry(descriptor, slot))
  require later.order
    == with_members(earlier.order, slot, members(earlier.order, slot) + [descriptor])
  require later.neighbors.size == earlier.neighbors.size, descriptor < later.neighbors.size

  spec chain = chain_at(earlier.chains, slot)

  require chain_at(later.chains, slot)
    == Chain { first: chain?.first else descriptor, last: descriptor }
  require later.neighbors[descriptor] == Neighbors { previous: chain?.last }
  require every each, was in earlier.neighbors {
    each == descriptor
      or (later.neighbors[each].previous == was.previous
        and later.neighbors[each].next
          == if chain is some(ends) and each == ends.last { descriptor } else { was.next })
  }

  claim are_chains_whole(later.chains, later.neighbors, later.order, later.homes)

  prove is_chain(members(earlier.order, slot), chain, earlier.neighbors)
  other_chains_stay(earlier, later, slot)
}

proof fn chains_after_unlink(earlier: Tree, later: Tree, descriptor: Descriptor, slot: Slot) {
  require are_chains_whole(earlier.chains, earlier.neighbors, earlier.order, earlier.homes)
  require earlier.home(descriptor) == slot, differ_only_at(earlier, later, slot)
  require identical(later.homes, earlier.homes.without(descriptor))
  require later.order
    == with_members(earlier.order, slot, omit(members(earlier.order, slot), descriptor))
  require later.neighbors.size == earlier.neighbors.size, descriptor < later.neighbors.size

  spec previous = earlier.neighbors[descriptor].previous
  spec next = earlier.neighbors[descriptor].next
  spec chain = chain_at(earlier.chains, slot)

  require chain_at(later.chains, slot)?.first == if previous is none { next } else { chain?.first }
  require chain_at(later.chains, slot)?.last == if next is none { previous } else { chain?.last }
  require every each, was in earlier.neighbors {
    later.neighbors[each].previous
        == (if next is some(after) and each == after { previous } else { was.previous })
      and later.neighbors[each].next
        == if previous is some(before) and each == before { next } else { was.next }
  }

  claim are_chains_whole(later.chains, later.neighbors, later.order, later.homes)

  slots.indexes_differ(slot)
  prove is_chain(members(earlier.order, slot), chain, earlier.neighbors)
  prove members(earlier.order, slot).has(descriptor)
  prove is_chain(members(later.order, slot), chain_at(later.chains, slot), later.neighbors)
  other_chains_stay(earlier, later, slot)
}

// An edit that leaves its own chain whole, and touches no other's descriptors, leaves them all
// whole.
proof fn other_chains_stay(earlier: Tree, later: Tree, slot: Slot) {
  require are_chains_whole(earlier.chains, earlier.neighbors, earlier.order, earlier.homes)
  require differ_only_at(earlier, later, slot), later.neighbors.size == earlier.neighbors.size
  require later.order == with_members(earlier.order, slot, members(later.order, slot))
  require is_chain(members(later.order, slot), chain_at(later.chains, slot), later.neighbors)
  require every each: Descriptor {
    members(later.order, slot).has(each) == (later.home(each) == slot)
  }

  require every each: Descriptor {
    if earlier.home(each) is some(home) and home != slot {
      later.home(each) == home and later.neighbors.get(each) == earlier.neighbors.get(each)
    } else {
      later.home(each) is none or later.home(each) == slot
    }
  }

  claim are_chains_whole(later.chains, later.neighbors, later.order, later.homes)
}

// A slot's parent is the only ancestor of `start` that's between the two in period.
proof fn next_ancestor(start: Slot, slot: Slot) {
  require start.is_within(slot), slot.period > 1
  claim start.is_within(slot.parent()) and start != slot.parent()
  claim every other: Slot {
    if start.is_within(other) and slot.parent().period <= other.period < slot.period {
      other == slot.parent()
    }
  }
}

proof fn counts_follow(earlier: Tree, later: Tree, changed: Slot) {
  require are_counts_right(earlier.frames, earlier.chains, earlier.chains_below)
  require differ_only_at(earlier, later, changed)

  spec change =
    chains_within(later.chains, [], changed) - chains_within(earlier.chains, [], changed)

  require every other: Slot {
    count_at(later.chains_below, other)
      == count_at(earlier.chains_below, other)
        + if other != changed and changed.is_within(other) { change } else { 0 }
  }

  claim changed.period <= later.frames
  claim are_counts_right(later.frames, later.chains, later.chains_below)

  slots.indexes_differ(changed)
  prove every slot: Slot {
    is_count_right(later.frames, later.chains, later.chains_below, slot)
  } by {
    prove is_count_right(earlier.frames, earlier.chains, earlier.chains_below, slot)
    if slot.period < later.frames { slots.within_one_half(changed, slot) }
  }
}

// A slot's count leaves out no chain that's within it.
proof fn counts_grow(tree: Tree, inner: Slot, outer: Slot) {
  require are_counts_right(tree.frames, tree.chains, tree.chains_below)
  require inner.is_within(outer), inner != outer, inner.period <= tree.frames
  decreases inner.period
  claim count_at(tree.chains_below, outer) >= chains_within(tree.chains, tree.chains_below, inner)

  slots.parent_is_within(inner, outer)
  parent = inner.parent()
  prove is_count_right(tree.frames, tree.chains, tree.chains_below, parent)

  // The other half can't take anything from the parent's count.
  count_is_natural(tree, parent.halves().0)
  count_is_natural(tree, parent.halves().1)
  if parent != outer { counts_grow(tree, parent, outer) }
}

proof fn count_is_natural(tree: Tree, slot: Slot) {
  require are_counts_right(tree.frames, tree.chains, tree.chains_below)
  decreases slots.longest_period - slot.period
  claim count_at(tree.chains_below, slot) >= 0

  if slot.period < tree.frames {
    count_is_natural(tree, slot.halves().0)
    count_is_natural(tree, slot.halves().1)
  }
}

// Changing a slot's chain changes just the links that lead straight into it.
proof fn links_follow(earlier: Tree, later: Tree, changed: Slot) {
  require differ_only_at(earlier, later, changed)
  claim every slot: Slot { link_follows_at(earlier, later, changed, slot) } by {
    link_follows(earlier, later, changed, slot)
  }

  claim link_out_of(later.frames, later.chains, changed)
    == link_out_of(earlier.frames, earlier.chains, changed)
}

spec fn link_follows_at(earlier: Tree, later: Tree, changed: Slot, slot: Slot) -> Bool {
  falls = falls_into(earlier.chains, slot, changed)
  was = link_into(earlier.frames, earlier.chains, slot)
  now = link_into(later.frames, later.chains, slot)
  falls_into(later.chains, slot, changed) == falls
    and if falls {
      was == link_into(earlier.frames, earlier.chains, changed)
        and now == link_into(later.frames, later.chains, changed)
    } else {
      now == was
    }
}

proof fn link_follows(earlier: Tree, later: Tree, changed: Slot, slot: Slot) {
  require differ_only_at(earlier, later, changed)
  decreases slot.period
  claim link_follows_at(earlier, later, changed, slot)

  if slot.period > 1 { link_follows(earlier, later, changed, slot.parent()) }
}

// An edit keeps the links right if it mends those of its own chain, and those that feed it.
proof fn links_stay_right(earlier: Tree, later: Tree, slot: Slot) {
  require earlier.is_sound(), differ_only_at(earlier, later, slot)

  spec entry = link_into(later.frames, later.chains, slot)

  require every frame in 0..later.frames {
    if earlier.frame_feeds(frame, slot) {
      holds(later.memory.word(frame), entry)
    } else {
      later.memory.word(frame) == earlier.memory.word(frame)
    }
  }

  require every each: Descriptor {
    if later.home(each) == slot { later.is_link_right(each, slot) }
  }

  require every each: Descriptor {
    if later.home(each) is some(home) and home != slot {
      earlier.home(each) == home
        and later.neighbors.get(each) == earlier.neighbors.get(each)
        and if earlier.descriptor_feeds(each, slot) {
          holds(later.link_of(each), entry)
        } else {
          later.link_of(each) == earlier.link_of(each)
        }
    }
  }

  claim later.are_links_right()

  chain_ends(earlier)
  links_follow(earlier, later, slot)
}

proof fn feeders_are_within(chains: [Chain?], branch: Slot) {
  claim every slot: Slot {
    if slot == branch or exits_into(chains, slot, branch) { slot.is_within(branch) }
  } by {
    feeder_is_within(chains, slot, branch)
  }
}

proof fn feeder_is_within(chains: [Chain?], slot: Slot, branch: Slot) {
  require slot == branch or exits_into(chains, slot, branch)
  decreases slot.period
  claim slot.is_within(branch)

  if slot != branch {
    slots.parent_is_within(slot, branch)
    feeder_is_within(chains, slot.parent(), branch)
  }
}

// A walk that falls into the branch does so through each slot on the way.
proof fn falls_through(chains: [Chain?], inner: Slot, outer: Slot, branch: Slot) {
  decreases inner.period
  claim if falls_into(chains, inner, branch)
      and inner.is_within(outer)
      and outer.period >= branch.period {
    falls_into(chains, outer, branch)
  }

  if inner != outer and inner.period > 1 {
    slots.parent_is_within(inner, outer)
    falls_through(chains, inner.parent(), outer, branch)
  }
}

proof fn falls_from_empty(tree: Tree, inner: Slot, outer: Slot, branch: Slot) {
  require are_counts_right(tree.frames, tree.chains, tree.chains_below), inner.period <= tree.frames
  require falls_into(tree.chains, outer, branch), count_at(tree.chains_below, outer) == 0
  require inner.is_within(outer)
  decreases inner.period
  claim falls_into(tree.chains, inner, branch)

  if inner != outer {
    slots.parent_is_within(inner, outer)
    counts_grow(tree, inner, outer)
    count_is_natural(tree, inner)
    falls_from_empty(tree, inner.parent(), outer, branch)
  }
}

proof fn first_half_leaves_second(slot: Slot, branch: Slot) {
  require branch.period <= slot.period < slots.longest_period

  spec first = slot.halves().0
  claim first.parent() == slot
  claim every frame: Size {
    (slot.has(frame) or slot.leaves_for_later(frame, branch))
      == (first.has(frame) or first.leaves_for_later(frame, branch))
  } by {
    slots.halves_share(slot, frame)
  }
}

// Which links of a slot's frames lead into the branch, wherever `redirect` turns back.
proof fn feeders_in_slot(tree: Tree, slot: Slot, branch: Slot) {
  require are_counts_right(tree.frames, tree.chains, tree.chains_below), slot.period <= tree.frames
  require slot == branch or exits_into(tree.chains, slot, branch)

  spec has_chain = slot != branch and chain_at(tree.chains, slot) is not none
  spec is_empty = not has_chain and count_at(tree.chains_below, slot) == 0
  claim has_chain or is_empty or slot.period < tree.frames

  claim every frame in 0..tree.frames {
    if slot.has(frame) and (has_chain or is_empty) { tree.frame_feeds(frame, branch) == is_empty }
  } by {
    leaf = Slot { period: tree.frames, phase: frame }
    falls_through(tree.chains, leaf, slot, branch)
    if is_empty { falls_from_empty(tree, leaf, slot, branch) }
  }

  claim every other: Slot {
    if (has_chain or is_empty)
        and slot.has(other.phase)
        and chain_at(tree.chains, other) is not none
        and exits_into(tree.chains, other, branch) {
      other == slot
    }
  } by {
    only_feeder(tree, slot, other, branch)
  }

  claim every outer: Slot {
    if slot.is_within(outer) and branch.period <= outer.period < slot.period {
      falls_into(tree.chains, outer, branch)
    }
  } by {
    slots.parent_is_within(slot, outer)
  }
}

proof fn only_feeder(tree: Tree, slot: Slot, other: Slot, branch: Slot) {
  require are_counts_right(tree.frames, tree.chains, tree.chains_below)
  require slot == branch or exits_into(tree.chains, slot, branch)
  require (slot != branch and chain_at(tree.chains, slot) is not none)
    or count_at(tree.chains_below, slot) == 0
  require slot.has(other.phase),
    chain_at(tree.chains, other) is not none,
    exits_into(tree.chains, other, branch)
  claim other == slot

  if other == slot { return }
  if other.is_within(slot) {
    slots.parent_is_within(other, slot)
    falls_through(tree.chains, other.parent(), slot, branch)
    counts_grow(tree, other, slot)
    count_is_natural(tree, other)
  } else {
    // They share a frame, so `slot` is within `other`, whose chain would be in its way.
    slots.slots_nest(slot, other, other.phase)
    falls_through(tree.chains, slot.parent(), other, branch)
  }
}
