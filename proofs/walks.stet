// Why a sound tree's links lead through each of a frame's descriptors once, and through no others.

part of tree

// The descriptors that the controller passes in a frame, in order.
pub spec fn Tree.walk(self, frame: Size) -> [Descriptor] {
  opaque
  walk_from(@order, Slot { period: @frames, phase: frame % @frames })
}

spec fn walk_from(order: [List<Descriptor>], slot: Slot) -> [Descriptor] {
  decreases slot.period

  if slot.period == 1 { return members(order, slot) }
  members(order, slot) + walk_from(order, slot.parent())
}

pub spec fn has_no_repeats(walk: [Descriptor]) -> Bool {
  every j in 0..walk.size {
    every i in 0..j { walk[i] != walk[j] }
  }
}

pub proof fn walk_is_right(tree: Tree, frame: Size) {
  require tree.is_sound()

  spec walk = tree.walk(frame)
  spec leaf = Slot { period: tree.frames, phase: frame % tree.frames }
  claim tree.is_walk(frame, walk) and has_no_repeats(walk)
  claim every each: Descriptor {
    walk.has(each) == (tree.home(each) is some(home) and home.has(frame))
  } by {
    if tree.home(each) is some(home) { slots.slots_nest(leaf, home, frame) }
  }

  homes_fit(tree)
  walk_from_is_right(tree, leaf)
}

pub proof fn homes_fit(tree: Tree) {
  require tree.is_sound()
  claim every each: Descriptor {
    if tree.home(each) is some(home) { home.period <= tree.frames }
  }
}

proof fn walk_from_is_right(tree: Tree, slot: Slot) {
  require tree.is_sound()
  decreases slot.period

  spec walk = walk_from(tree.order, slot)
  claim tree.link_to(walk.first()) == link_into(tree.frames, tree.chains, slot)
  claim tree.is_linked_up(walk)
  claim has_no_repeats(walk)
  claim every each: Descriptor {
    walk.has(each) == (tree.home(each) is some(home) and slot.is_within(home))
  } by {
    if tree.home(each) is some(home) and home != slot { slots.parent_is_within(slot, home) }
  }

  own = members(tree.order, slot)
  prove is_chain(own, chain_at(tree.chains, slot), tree.neighbors)
  prove every each: Descriptor { own.has(each) == (tree.home(each) == slot) }
  prove every each in own { tree.is_link_right(each, slot) }
  if slot.period > 1 {
    walk_from_is_right(tree, slot.parent())

    // The rest of the walk has only shorter periods, so it repeats none of this chain.
    prove every each in walk_from(tree.order, slot.parent()) { tree.home(each) != slot }
  }
}
