// Why a sound tree's links lead through each of a frame's descriptors once, and through no others.

part of tree

pub spec fn Tree.route(self, frame: Size) -> [Descriptor] {
  opaque
  route_from(@order, Slot { period: @frames, phase: frame % @frames })
}

spec fn route_from(order: [List<Descriptor>], slot: Slot) -> [Descriptor] {
  decreases slot.period

  if slot.period == 1 { return members(order, slot) }
  members(order, slot) + route_from(order, slot.parent())
}

pub spec fn has_no_repeats(route: [Descriptor]) -> Bool {
  every j in 0..route.size {
    every i in 0..j { route[i] != route[j] }
  }
}

pub proof fn route_is_right(tree: Tree, frame: Size) {
  require tree.is_sound()

  spec route = tree.route(frame)
  spec leaf = Slot { period: tree.frames, phase: frame % tree.frames }
  claim tree.is_route(frame, route) and has_no_repeats(route)
  claim every each: Descriptor {
    route.has(each) == (tree.home(each) is some(home) and home.has(frame))
  } by {
    if tree.home(each) is some(home) { slots.slots_nest(leaf, home, frame) }
  }

  homes_fit(tree)
  route_from_is_right(tree, leaf)
}

pub proof fn homes_fit(tree: Tree) {
  require tree.is_sound()
  claim every each: Descriptor {
    if tree.home(each) is some(home) { home.period <= tree.frames }
  }
}

proof fn route_from_is_right(tree: Tree, slot: Slot) {
  require tree.is_sound()
  decreases slot.period

  spec route = route_from(tree.order, slot)
  claim tree.link_to(route.first()) == link_into(tree.frames, tree.chains, slot)
  claim tree.is_linked_up(route)
  claim has_no_repeats(route)
  claim every each: Descriptor {
    route.has(each) == (tree.home(each) is some(home) and slot.is_within(home))
  } by {
    if tree.home(each) is some(home) and home != slot { slots.parent_is_within(slot, home) }
  }

  own = members(tree.order, slot)
  prove is_chain(own, chain_at(tree.chains, slot), tree.neighbors)
  prove every each: Descriptor { own.has(each) == (tree.home(each) == slot) }
  prove every each in own { tree.is_link_right(each, slot) }
  if slot.period > 1 {
    route_from_is_right(tree, slot.parent())

    // The rest of the route has only shorter periods, so it repeats none of this chain.
    prove every each in route_from(tree.order, slot.parent()) { tree.home(each) != slot }
  }
}
