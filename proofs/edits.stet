// Why each edit of one device leaves every descriptor accounted for.

part of timetable

// The timetable's claims about its devices' descriptors, of fields that may be partway through an
// edit.
spec fn are_accounted_for(
  devices: [Device],
  links: Tree,
  pool: Pool,
  latest: Version,
  started: Running,
) -> Bool {
  (every address, device in devices { device.is_in(links, address, latest, started) })
    and every each: Descriptor {
      if pool.removal_of(each) is none {
        links.home(each) is none or is_held(devices, each)
      } else {
        not is_held(devices, each) and is_retired(each, links, pool, latest, started)
      }
    }
}

spec fn is_retired(
  each: Descriptor,
  links: Tree,
  pool: Pool,
  latest: Version,
  started: Running,
) -> Bool {
  pool.removal_of(each) is some(removal)
    and removal.until <= latest
    and links.contents(each).is_over(removal.until, started)
}

// Whether a descriptor is as it was, or was retired and has been unlinked.
spec fn is_left_alone(each: Descriptor, bus: Timetable, links: Tree, pool: Pool) -> Bool {
  if links.home(each) is none {
    pool.removal_of(each) is none and not bus.is_in_use(each)
  } else {
    is_same(each, bus.tree, links) and pool.removal_of(each) == bus.pool.removal_of(each)
  }
}

spec fn Timetable.is_in_use(self, descriptor: Descriptor) -> Bool {
  @tree.home(descriptor) is not none and @pool.removal_of(descriptor) is none
}

// Each of a device's descriptors is in use, and has its address in it.
proof fn device_owns_descriptors(bus: Timetable, address: Size) {
  require address < bus.devices.size

  spec device = bus.devices[address]
  claim every each: Descriptor {
    if device.holds(each) {
      bus.is_in_use(each) and address_in(bus.tree.contents(each)) == address
    }
  }

  prove device.is_in(bus.tree, address, bus.versions.latest, bus.versions.started)
  words_name_holder(device.steady, bus.tree, address, no_handover)
  if device.waiting is some(switch) {
    words_name_holder(switch.incoming, bus.tree, address, no_handover)
  }
}

// An edit leaves a device in the tree if it leaves that device's own descriptors alone.
proof fn device_stays(bus: Timetable, address: Size, links: Tree, latest: Version) {
  require address < bus.devices.size, latest >= bus.versions.latest

  spec device = bus.devices[address]

  require every each: Descriptor { not device.holds(each) or is_same(each, bus.tree, links) }

  claim device.is_in(links, address, latest, bus.versions.started)

  prove device.is_in(bus.tree, address, bus.versions.latest, bus.versions.started)
  bookings_stay(device.steady, bus.tree, links, address, no_handover)
  if device.waiting is some(switch) {
    bookings_stay(switch.outgoing, bus.tree, links, address, switch.cue)
    bookings_stay(switch.incoming, bus.tree, links, address, no_handover)
  }
}

proof fn reclaiming_is_sound(bus: Timetable, links: Tree, pool: Pool) {
  require every each: Descriptor { is_left_alone(each, bus, links, pool) }
  claim are_accounted_for(bus.devices, links, pool, bus.versions.latest, bus.versions.started)

  prove every address, device in bus.devices {
    device.is_in(links, address, bus.versions.latest, bus.versions.started)
  } by {
    device_owns_descriptors(bus, address)
    device_stays(bus, address, links, bus.versions.latest)
  }
}

// A device may take descriptors that weren't in use, and has to retire those that it gives up.
proof fn editing_is_sound(
  bus: Timetable,
  address: Size,
  edited: Device,
  links: Tree,
  pool: Pool,
  latest: Version,
) {
  require address < bus.devices.size, latest >= bus.versions.latest
  require edited.is_in(links, address, latest, bus.versions.started)
  require every each: Descriptor {
    if edited.holds(each) {
      pool.removal_of(each) is none
        and (bus.devices[address].holds(each) or not bus.is_in_use(each))
    } else if bus.devices[address].holds(each) {
      is_retired(each, links, pool, latest, bus.versions.started)
    } else {
      is_left_alone(each, bus, links, pool)
    }
  }

  spec devices = bus.devices.with_item_at(address, edited)
  claim are_accounted_for(devices, links, pool, latest, bus.versions.started)

  device_owns_descriptors(bus, address)
  prove every other, device in bus.devices {
    other == address or device.is_in(links, other, latest, bus.versions.started)
  } by {
    device_owns_descriptors(bus, other)
    if other != address { device_stays(bus, other, links, latest) }
  }

  prove every each: Descriptor {
    is_held(devices, each)
      == (edited.holds(each)
        or (is_held(bus.devices, each) and not bus.devices[address].holds(each)))
  } by {
    holders_follow_edit(bus, address, edited, each)
  }
}

proof fn empty_devices_take_no_time(devices: [Device]) {
  require every device in devices { device.steady.is_empty() and device.waiting is none }
  claim every frame: Int { time_reserved(devices, frame) == 0 }
}

proof fn totals_follow_edit(earlier: [Device], address: Size, later: [Device]) {
  require address < earlier.size, address < later.size
  require identical(later, earlier.with_item_at(address, later[address]))
  claim every frame: Int {
    time_reserved(later, frame)
      == time_reserved(earlier, frame)
        - time_taken(earlier[address], frame)
        + time_taken(later[address], frame)
  }

  claim later.sum(descriptors_held)
    == earlier.sum(descriptors_held)
      - descriptors_held(earlier[address])
      + descriptors_held(later[address])
}

// The loads stay right if they follow the edited device's own time, and keep to the budget.
proof fn loads_follow_edit(bus: Timetable, address: Address, devices: [Device], loads: Loads) {
  require address < bus.devices.size, address < devices.size
  require identical(devices, bus.devices.with_item_at(address, devices[address]))
  require every frame in 0..bus.config.frames { loads.time_in(frame) <= bus.config.budget }
  require every frame in 0..bus.config.frames {
    loads.time_in(frame) - time_taken(devices[address], frame)
      == bus.config.budget - bus.time_for(address, frame)
  }

  claim every frame in 0..bus.config.frames {
    loads.time_in(frame) == time_reserved(devices, frame) <= bus.config.budget
  }
}

proof fn holders_follow_edit(bus: Timetable, address: Size, edited: Device, each: Descriptor) {
  require address < bus.devices.size

  spec devices = bus.devices.with_item_at(address, edited)
  spec was_own = bus.devices[address].holds(each)
  claim is_held(devices, each)
    == (edited.holds(each) or (is_held(bus.devices, each) and not was_own))

  device_owns_descriptors(bus, address)
  prove every other, device in bus.devices {
    other == address
      or (devices[other].holds(each) == device.holds(each) and not (was_own and device.holds(each)))
  } by {
    device_owns_descriptors(bus, other)
  }
}

// A device's latest grants and its outgoing ones have different descriptors, which are all in use.
proof fn device_can_retire(bus: Timetable, address: Size) {
  require address < bus.devices.size

  spec device = bus.devices[address]
  spec latest = device.new_setting()
  claim can_retire(latest, bus.pool, bus.tree)
  claim every each: Descriptor { not holds(latest, each) or bus.is_endless(each) }
  claim if device.waiting is some(switch) {
    can_retire(switch.outgoing, bus.pool, bus.tree)
      and (every each in latest { not holds(switch.outgoing, each.descriptor) })
      and (every each: Descriptor { not holds(switch.outgoing, each) or bus.is_endless(each) })
      and every frame: Size {
        time_taken(device, frame) == time_of(latest, frame) + total(switch.old_time, frame)
      }
  }

  device_owns_descriptors(bus, address)
  if device.waiting is some(switch) {
    descriptors_differ(switch.outgoing, bus.pool, bus.tree, address, switch.cue)
  }

  descriptors_differ(latest, bus.pool, bus.tree, address, no_handover)
}

spec fn Timetable.is_endless(self, descriptor: Descriptor) -> Bool {
  @is_in_use(descriptor) and @tree.contents(descriptor).until == no_end
}

// Whether all that has happened to the tree is that descriptors in use have been given this end.
spec fn has_only_ended(bus: Timetable, later: Tree, until: Version) -> Bool {
  keeps_homes(bus.tree, later) and every each: Descriptor {
    (was, now) = (bus.tree.contents(each), later.contents(each))
    now == was or (bus.is_endless(each) and now == Contents { ..was, until })
  }
}

proof fn finishing_is_sound(bus: Timetable, address: Size, edited: Device, pool: Pool) {
  require address < bus.devices.size

  spec device = bus.devices[address]

  require edited.waiting is none, identical(edited.steady, device.new_setting())
  require device.waiting is some(switch)
    and switch.cue.has_come(bus.versions.started)
    and are_retired(switch.outgoing, 0, bus.pool, pool)

  claim are_accounted_for(
    bus.devices.with_item_at(address, edited),
    bus.tree,
    pool,
    bus.versions.latest,
    bus.versions.started,
  )

  switch = device.waiting else return
  prove device.is_in(bus.tree, address, bus.versions.latest, bus.versions.started)
  device_owns_descriptors(bus, address)
  words_name_holder(switch.outgoing, bus.tree, address, switch.cue)
  words_name_holder(edited.steady, bus.tree, address, no_handover)
  editing_is_sound(bus, address, edited, bus.tree, pool, bus.versions.latest)
}

proof fn leaving_is_sound(bus: Timetable, address: Size, edited: Device, links: Tree, pool: Pool) {
  require address < bus.devices.size, edited.waiting is none, edited.steady.is_empty()

  spec device = bus.devices[address]
  spec latest = bus.versions.latest + 1

  require every each: Descriptor {
    if holds(device.new_setting(), each)
        or (device.waiting is some(switch) and holds(switch.outgoing, each)) {
      is_retired(each, links, pool, latest, bus.versions.started)
    } else {
      is_left_alone(each, bus, links, pool)
    }
  }

  claim are_accounted_for(
    bus.devices.with_item_at(address, edited),
    links,
    pool,
    latest,
    bus.versions.started,
  )

  editing_is_sound(bus, address, edited, links, pool, latest)
}

proof fn grants_are_requests(
  incoming: [Booking],
  requests: [Request],
  placed: [Turn],
  cue: Cue,
  address: Address,
  kept: EndpointSet,
) {
  require incoming.size == requests.size, are_grants(incoming, requests, placed, cue)
  require are_placed(placed, requests), are_apart(requests, address, kept)
  claim are_incoming(incoming, address, kept, cue)
  claim every frame: Size { time_of(incoming, frame) == total(placed, frame) }
}

spec fn are_incoming(incoming: [Booking], address: Int, kept: EndpointSet, cue: Cue) -> Bool {
  opaque
  is_one_each(incoming) and every each in incoming {
    each.cue() == cue and each.reservation.transfer.address == address and not kept[each.endpoint()]
  }
}

proof fn settings_follow_switch(
  steady: [Booking],
  incoming: [Booking],
  requests: [Request],
  placed: [Turn],
  cue: Cue,
  address: Address,
  kept: EndpointSet,
) {
  require incoming.size == requests.size, are_grants(incoming, requests, placed, cue)
  require is_one_each(steady),
    are_placed(placed, requests),
    are_incoming(incoming, address, kept, cue)

  spec earlier = kept_of(steady, kept) + rest_of(steady, kept)
  spec later = kept_of(steady, kept) + incoming
  claim is_one_each(later) and is_outcome(later, steady, kept, requests, cue.version)
  claim if incoming.first() is some(first) { entry_at(later, first.endpoint()) == first }
  claim every endpoint: Endpoint { entry_at(earlier, endpoint) == entry_at(steady, endpoint) }
  claim every frame: Int {
    time_of(later, frame) == time_of(kept_of(steady, kept), frame) + time_of(incoming, frame)
  }
}

proof fn route_survives_switch(
  steady: [Booking],
  incoming: [Booking],
  requests: [Request],
  kept: EndpointSet,
) {
  require share_route(steady, steady), are_on_route(requests, steady)
  require incoming.size == requests.size
  require every at, each in incoming { each.reservation.transfer == requests[at].transfer }

  spec earlier = kept_of(steady, kept) + rest_of(steady, kept)
  spec later = kept_of(steady, kept) + incoming
  claim share_route(later, later) and share_route(earlier, later) and share_route(steady, later)
}

// Whether the incoming bookings have descriptors that weren't in use, and nothing else is changed.
spec fn is_prepared(bus: Timetable, incoming: [Booking], links: Tree, pool: Pool) -> Bool {
  (every each in incoming { each.is_in(links, no_handover) }) and every each: Descriptor {
    if holds(incoming, each) {
      not bus.is_in_use(each) and pool.removal_of(each) is none
    } else {
      is_left_alone(each, bus, links, pool)
    }
  }
}

// The kept bookings and the outgoing ones are still in the tree, and share no descriptor.
proof fn parts_are_in(
  bus: Timetable,
  address: Size,
  kept: EndpointSet,
  incoming: [Booking],
  links: Tree,
  pool: Pool,
) {
  require address < bus.devices.size and bus.devices[address].waiting is none
  require is_prepared(bus, incoming, links, pool)

  spec device = bus.devices[address]
  spec staying = kept_of(device.steady, kept)
  spec outgoing = rest_of(device.steady, kept)
  claim are_in(staying, links, address, no_handover)
    and are_in(outgoing, links, address, no_handover)
  claim every each in staying { each.has_begun(bus.versions.latest, bus.versions.started) }
  claim every each in outgoing { each.has_begun(bus.versions.latest, bus.versions.started) }
  claim every each: Descriptor { not (holds(staying, each) and holds(outgoing, each)) }
  claim every each: Descriptor {
    device.holds(each) == (holds(staying, each) or holds(outgoing, each))
      and (bus.is_in_use(each) or not device.holds(each))
  }

  device_owns_descriptors(bus, address)
  bookings_stay(device.steady, bus.tree, links, address, no_handover)
  bookings_split(device.steady, kept)
}

// A switch whose incoming bookings are installed but not yet published, with the tree and the pool
// as they then stand.
spec data Draft {
  address: Address,
  kept: EndpointSet,
  incoming: List<Booking>,
  cue: Cue,
  links: Tree,
  pool: Pool,
}

proof fn installing_is_sound(bus: Timetable, draft: Draft, requests: [Request], placed: [Turn]) {
  spec address = draft.address
  spec kept = draft.kept
  spec incoming = draft.incoming
  spec cue = draft.cue

  require address < bus.devices.size and bus.devices[address].waiting is none

  spec steady = bus.devices[address].steady

  require are_apart(requests, address, kept), are_on_route(requests, steady)
  require are_placed(placed, requests), is_prepared(bus, incoming, draft.links, draft.pool)
  require incoming.size == requests.size, are_grants(incoming, requests, placed, cue)

  spec staying = kept_of(steady, kept)
  spec outgoing = rest_of(steady, kept)
  spec earlier = staying + outgoing
  spec later = staying + incoming

  // The new setting is what was asked for, on the old one's route.
  claim are_incoming(incoming, address, kept, cue)
  claim is_one_each(later) and is_outcome(later, steady, kept, requests, cue.version)
  claim if incoming.first() is some(first) { entry_at(later, first.endpoint()) == first }
  claim every endpoint: Endpoint { entry_at(earlier, endpoint) == entry_at(steady, endpoint) }
  claim share_route(later, later) and share_route(earlier, later) and share_route(steady, later)

  // It takes the time that was placed.
  claim every frame: Size { time_of(incoming, frame) == total(placed, frame) }
  claim every frame: Int {
    time_of(later, frame) == time_of(staying, frame) + time_of(incoming, frame)
  }

  // The incoming descriptors begin at the cue, and the outgoing ones are ready to be stopped.
  claim every each: Descriptor {
    not holds(incoming, each) or draft.links.contents(each).from == cue
  }

  claim can_retire(outgoing, draft.pool, draft.links)
  claim every each: Descriptor {
    not holds(outgoing, each)
      or (bus.is_endless(each) and bus.tree.contents(each).handover == no_handover)
  }

  grants_are_requests(incoming, requests, placed, cue, address, kept)
  parts_are_in(bus, address, kept, incoming, draft.links, draft.pool)
  bookings_split(steady, kept)
  descriptors_differ(outgoing, draft.pool, draft.links, address, no_handover)
  settings_follow_switch(steady, incoming, requests, placed, cue, address, kept)
  route_survives_switch(steady, incoming, requests, kept)
}

proof fn publishing_is_sound(
  bus: Timetable,
  draft: Draft,
  edited: Device,
  links: Tree,
  pool: Pool,
) {
  spec address = draft.address
  spec kept = draft.kept
  spec incoming = draft.incoming
  spec cue = draft.cue

  require address < bus.devices.size and bus.devices[address].waiting is none

  spec staying = kept_of(bus.devices[address].steady, kept)
  spec outgoing = rest_of(bus.devices[address].steady, kept)

  require is_prepared(bus, incoming, draft.links, draft.pool)
  require are_incoming(incoming, address, kept, cue), cue.version == bus.versions.latest + 1
  require if edited.waiting is some(switch) {
    identical(edited.steady, staying)
      and switch.cue == cue
      and identical(switch.outgoing, outgoing)
      and identical(switch.incoming, incoming)
      and are_handed_over(outgoing, cue, draft.links, links)
      and identical(pool, draft.pool)
  } else {
    identical(edited.steady, staying + incoming)
      and cue.level == 0
      and are_ended(outgoing, cue.version, draft.links, links)
      and are_retired(outgoing, cue.version, draft.pool, pool)
  }

  spec devices = bus.devices.with_item_at(address, edited)
  claim are_accounted_for(devices, links, pool, cue.version, bus.versions.started)

  parts_are_in(bus, address, kept, incoming, draft.links, draft.pool)
  bookings_join(staying, incoming)
  bookings_stay(staying, draft.links, links, address, no_handover)
  bookings_stay(incoming, draft.links, links, address, no_handover)
  editing_is_sound(bus, address, edited, links, pool, cue.version)
}
