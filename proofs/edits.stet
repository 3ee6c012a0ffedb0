// Why each edit of one device leaves every descriptor accounted for.

part of timetable

// The timetable's claims about its devices' descriptors, of fields that may be partway through an
// edit.
spec fn are_accounted_for(
  devices: [Device],
  links: Tree,
  pool: Pool,
  latest: Version,
  started: Running,
) -> Bool {
  (every address, device in devices { device.is_in(links, address, latest, started) })
    and every each: Descriptor {
      if pool.removal_of(each) is none {
        links.home(each) is none or is_held(devices, each)
      } else {
        not is_held(devices, each) and is_retired(each, links, pool, latest, started)
      }
    }
}

spec fn is_retired(
  each: Descriptor,
  links: Tree,
  pool: Pool,
  latest: Version,
  started: Running,
) -> Bool {
  pool.removal_of(each) is some(removal)
    and removal.until <= latest
    and links.contents(each).is_over(removal.until, started)
}

// Whether a descriptor is as it was, or was retired and has been unlinked.
spec fn is_left_alone(each: Descriptor, bus: Timetable, links: Tree, pool: Pool) -> Bool {
  if links.home(each) is none {
    pool.removal_of(each) is none and not bus.is_in_use(each)
  } else {
    is_same(each, bus.tree, links) and pool.removal_of(each) == bus.pool.removal_of(each)
  }
}

spec fn Timetable.is_in_use(self, descriptor: Descriptor) -> Bool {
  @tree.home(descriptor) is not none and @pool.removal_of(descriptor) is none
}

// Each of a device's descriptors is in use, and has its address in it.
proof fn device_owns_descriptors(bus: Timetable, address: Size) {
  require address < bus.devices.size

  spec device = bus.devices[address]
  claim every each: Descriptor {
    if device.holds(each) {
      bus.is_in_use(each) and address_in(bus.tree.contents(each)) == address
    }
  }

  prove device.is_in(bus.tree, address, bus.versions.latest, bus.versions.started)
  words_name_holder(device.steady, bus.tree, address, no_handover)
  if device.waiting is some(switch) {
    words_name_holder(switch.incoming, bus.tree, address, no_handover)
  }
}

// An edit leaves a device in the tree if it leaves that device's own descriptors alone.
proof fn device_stays(bus: Timetable, address: Size, links: Tree, latest: Version) {
  require address < bus.devices.size, latest >= bus.versions.latest

  spec device = bus.devices[address]

  require every each: Descriptor { not device.holds(each) or is_same(each, bus.tree, links) }

  claim device.is_in(links, address, latest, bus.versions.started)

  prove device.is_in(bus.tree, address, bus.versions.latest, bus.versions.started)
  bookings_stay(device.steady, bus.tree, links, address, no_handover)
  if device.waiting is some(switch) {
    bookings_stay(switch.outgoing, bus.tree, links, address, switch.cue)
    bookings_stay(switch.incoming, bus.tree, links, address, no_handover)
  }
}

proof fn reclaiming_is_sound(bus: Timetable, links: Tree, pool: Pool) {
  require every each: Descriptor { is_left_alone(each, bus, links, pool) }
  claim are_accounted_for(bus.devices, links, pool, bus.versions.latest, bus.versions.started)

  prove every address, device in bus.devices {
    device.is_in(links, address, bus.versions.latest, bus.versions.started)
  } by {
    device_owns_descriptors(bus, address)
    device_stays(bus, address, links, bus.versions.latest)
  }
}

// A device may take descriptors that weren't in use, and has to retire those that it gives up.
proof fn editing_is_sound(
  bus: Timetable,
  address: Size,
  edited: Device,
  links: Tree,
  pool: Pool,
  latest: Version,
) {
  require address < bus.devices.size, latest >= bus.versions.latest
  require edited.is_in(links, address, latest, bus.versions.started)
  require every each: Descriptor {
    if edited.holds(each) {
      pool.removal_of(each) is none
        and (bus.devices[address].holds(each) or not bus.is_in_use(each))
    } else if bus.devices[address].holds(each) {
      is_retired(each, links, pool, latest, bus.versions.started)
    } else {
      is_left_alone(each, bus, links, pool)
    }
  }

  spec devices = bus.devices.with_item_at(address, edited)
  claim are_accounted_for(devices, links, pool, latest, bus.versions.started)

  device_owns_descriptors(bus, address)
  prove every other, device in bus.devices {
    other == address or device.is_in(links, other, latest, bus.versions.started)
  } by {
    device_owns_descriptors(bus, other)
    if other != address { device_stays(bus, other, links, latest) }
  }

  prove every each: Descriptor {
    is_held(devices, each)
      == (edited.holds(each)
        or (is_held(bus.devices, each) and not bus.devices[address].holds(each)))
  } by {
    holders_follow_edit(bus, address, edited, each)
  }
}

proof fn empty_devices_take_no_time(devices: [Device]) {
  require every device in devices { device.steady.is_empty() and device.waiting is none }
  claim every frame: Int { time_reserved(devices, frame) == 0 }
}

proof fn totals_follow_edit(earlier: [Device], address: Size, later: [Device]) {
  require address < earlier.size, address < later.size
  require identical(later, earlier.with_item_at(address, later[address]))
  claim every frame: Int {
    time_reserved(later, frame)
      == time_reserved(earlier, frame)
        - time_taken(earlier[address], frame)
        + time_taken(later[address], frame)
  }

  claim later.sum(descriptors_held)
    == earlier.sum(descriptors_held)
      - descriptors_held(earlier[address])
      + descriptors_held(later[address])
}

proof fn holders_follow_edit(bus: Timetable, address: Size, edited: Device, each: Descriptor) {
  require address < bus.devices.size

  spec devices = bus.devices.with_item_at(address, edited)
  spec was_own = bus.devices[address].holds(each)
  claim is_held(devices, each)
    == (edited.holds(each) or (is_held(bus.devices, each) and not was_own))

  device_owns_descriptors(bus, address)
  prove every other, device in bus.devices {
    other == address
      or (devices[other].holds(each) == device.holds(each) and not (was_own and device.holds(each)))
  } by {
    device_owns_descriptors(bus, other)
  }
}

// A device's latest grants and its outgoing ones have different descriptors, which are all in use.
proof fn device_can_retire(bus: Timetable, address: Size) {
  require address < bus.devices.size

  spec device = bus.devices[address]
  spec latest = device.new_setting()
  claim can_retire(latest, bus.pool, bus.tree)
  claim every each: Descriptor { not holds(latest, each) or bus.is_endless(each) }
  claim if device.waiting is some(switch) {
    can_retire(switch.outgoing, bus.pool, bus.tree)
      and (every each in latest { not holds(switch.outgoing, each.descriptor) })
      and (every each: Descriptor { not holds(switch.outgoing, each) or bus.is_endless(each) })
      and every frame: Size {
        time_taken(device, frame) == time_of(latest, frame) + total(switch.old_time, frame)
      }
  }

  device_owns_descriptors(bus, address)
  if device.waiting is some(switch) {
    descriptors_differ(switch.outgoing, bus.pool, bus.tree, address, switch.cue)
  }

  prove every each: Descriptor { device.holds(each) or not holds(latest, each) }
  descriptors_differ(latest, bus.pool, bus.tree, address, no_handover)
}

spec fn Timetable.is_endless(self, descriptor: Descriptor) -> Bool {
  @is_in_use(descriptor) and @tree.contents(descriptor).until == no_end
}

// Whether all that has happened to the tree is that descriptors in use have been given this end.
spec fn has_only_ended(bus: Timetable, later: Tree, until: Version) -> Bool {
  keeps_homes(bus.tree, later) and every each: Descriptor {
    (was, now) = (bus.tree.contents(each), later.contents(each))
    now == was or (bus.is_endless(each) and now == Contents { ..was, until })
  }
}

proof fn finishing_is_sound(bus: Timetable, address: Size, edited: Device, pool: Pool) {
  require address < bus.devices.size

  spec device = bus.devices[address]

  require edited.waiting is none, identical(edited.steady, device.new_setting())
  require device.waiting is some(switch)
    and switch.cue.has_come(bus.versions.started)
    and are_retired(switch.outgoing, 0, bus.pool, pool)

  claim are_accounted_for(
    bus.devices.with_item_at(address, edited),
    bus.tree,
    pool,
    bus.versions.latest,
    bus.versions.started,
  )

  switch = device.waiting else return
  prove device.is_in(bus.tree, address, bus.versions.latest, bus.versions.started)
  device_owns_descriptors(bus, address)
  bookings_join(device.steady, switch.incoming)
  words_name_holder(switch.outgoing, bus.tree, address, switch.cue)
  words_name_holder(edited.steady, bus.tree, address, no_handover)
  editing_is_sound(bus, address, edited, bus.tree, pool, bus.versions.latest)
}

proof fn leaving_is_sound(bus: Timetable, address: Size, edited: Device, links: Tree, pool: Pool) {
  require address < bus.devices.size, edited.waiting is none, edited.steady.is_empty()

  spec device = bus.devices[address]
  spec latest = bus.versions.latest + 1

  require every each: Descriptor {
    if holds(device.new_setting(), each)
        or (device.waiting is some(switch) and holds(switch.outgoing, each)) {
      is_retired(each, links, pool, latest, bus.versions.started)
    } else {
      is_left_alone(each, bus, links, pool)
    }
  }

  claim are_accounted_for(
    bus.devices.with_item_at(address, edited),
    links,
    pool,
    latest,
    bus.versions.started,
  )

  editing_is_sound(bus, address, edited, links, pool, latest)
}

proof fn grants_are_requests(
  incoming: [Booking],
  requests: [Request],
  placed: [Turn],
  cue: Cue,
  address: Address,
  kept: EndpointSet,
) {
  require incoming.size == requests.size, are_grants(incoming, requests, placed, cue)
  require are_placed(placed, requests), are_apart(requests, address, kept)
  claim are_incoming(incoming, address, kept, cue)
  claim every frame: Size { time_of(incoming, frame) == total(placed, frame) }
}

spec fn are_incoming(incoming: [Booking], address: Int, kept: EndpointSet, cue: Cue) -> Bool {
  opaque
  is_one_each(incoming) and every each in incoming {
    each.cue() == cue and each.reservation.transfer.address == address and not kept[each.endpoint()]
  }
}

proof fn settings_follow_switch(
  steady: [Booking],
  incoming: [Booking],
  requests: [Request],
  placed: [Turn],
  cue: Cue,
  address: Address,
  kept: EndpointSet,
) {
  require incoming.size == requests.size, are_grants(incoming, requests, placed, cue)
  require is_one_each(steady),
    are_placed(placed, requests),
    are_incoming(incoming, address, kept, cue)

  spec earlier = kept_of(steady, kept) + rest_of(steady, kept)
  spec later = kept_of(steady, kept) + incoming
  claim is_one_each(later) and is_outcome(later, steady, kept, requests, cue.version)
  claim if incoming.first() is some(first) { entry_at(later, first.endpoint()) == first }
  claim every endpoint: Endpoint { entry_at(earlier, endpoint) == entry_at(steady, endpoint) }
  claim every frame: Int {
    time_of(later, frame) == time_of(kept_of(steady, kept), frame) + time_of(incoming, frame)
  }

  endpoints_stay_apart(kept_of(steady, kept), incoming, kept)
}

proof fn route_survives_switch(
  steady: [Booking],
  incoming: [Booking],
  requests: [Request],
  kept: EndpointSet,
) {
  require share_route(steady, steady), are_on_route(requests, steady)
  require incoming.size == requests.size
  require every at, each in incoming { each.reservation.transfer == requests[at].transfer }

  spec earlier = kept_of(steady, kept) + rest_of(steady, kept)
  spec later = kept_of(steady, kept) + incoming
  claim share_route(later, later) and share_route(earlier, later) and share_route(steady, later)
}

// Whether the incoming bookings have descriptors that weren't in use, and nothing else is changed.
spec fn is_prepared(bus: Timetable, incoming: [Booking], links: Tree, pool: Pool) -> Bool {
  (every each in incoming { each.is_in(links, no_handover) }) and every each: Descriptor {
    if holds(incoming, each) {
      not bus.is_in_use(each) and pool.removal_of(each) is none
    } else {
      is_left_alone(each, bus, links, pool)
    }
  }
}

proof fn switch_is_prepared(
  bus: Timetable,
  address: Size,
  kept: EndpointSet,
  incoming: [Booking],
  cue: Cue,
  links: Tree,
  pool: Pool,
) {
  require address < bus.devices.size and bus.devices[address].waiting is none
  require is_prepared(bus, incoming, links, pool), are_incoming(incoming, address, kept, cue)

  spec steady = bus.devices[address].steady
  spec outgoing = rest_of(steady, kept)
  claim can_retire(outgoing, pool, links)
  claim every each: Descriptor {
    not holds(incoming, each) or links.contents(each).from == cue
  }

  claim every each: Descriptor {
    not holds(outgoing, each)
      or (bus.is_endless(each) and bus.tree.contents(each).handover == no_handover)
  }

  parts_are_in(bus, address, kept, incoming, links, pool)
  bookings_split(steady, kept)
  descriptors_differ(outgoing, pool, links, address, no_handover)
}

// The kept bookings and the outgoing ones are still in the tree, and share no descriptor.
proof fn parts_are_in(
  bus: Timetable,
  address: Size,
  kept: EndpointSet,
  incoming: [Booking],
  links: Tree,
  pool: Pool,
) {
  require address < bus.devices.size and bus.devices[address].waiting is none
  require is_prepared(bus, incoming, links, pool)

  spec device = bus.devices[address]
  spec staying = kept_of(device.steady, kept)
  spec outgoing = rest_of(device.steady, kept)
  claim are_in(staying, links, address, no_handover)
    and are_in(outgoing, links, address, no_handover)
  claim every each in staying { each.has_begun(bus.versions.latest, bus.versions.started) }
  claim every each in outgoing { each.has_begun(bus.versions.latest, bus.versions.started) }
  claim every each: Descriptor { not (holds(staying, each) and holds(outgoing, each)) }
  claim every each: Descriptor {
    device.holds(each) == (holds(staying, each) or holds(outgoing, each))
      and (bus.is_in_use(each) or not device.holds(each))
  }

  device_owns_descriptors(bus, address)
  bookings_stay(device.steady, bus.tree, links, address, no_handover)
  bookings_split(device.steady, kept)
}

proof fn switching_at_once_is_sound(
  bus: Timetable,
  address: Size,
  kept: EndpointSet,
  incoming: [Booking],
  edited: Device,
  installed: Tree,
  drawn: Pool,
  links: Tree,
  pool: Pool,
) {
  require address < bus.devices.size and bus.devices[address].waiting is none

  spec staying = kept_of(bus.devices[address].steady, kept)
  spec outgoing = rest_of(bus.devices[address].steady, kept)
  spec latest = bus.versions.latest + 1

  require is_prepared(bus, incoming, installed, drawn)
  require are_incoming(incoming, address, kept, Cue { version: latest })
  require are_ended(outgoing, latest, installed, links), are_retired(outgoing, latest, drawn, pool)
  require edited.waiting is none, identical(edited.steady, staying + incoming)

  claim are_accounted_for(
    bus.devices.with_item_at(address, edited),
    links,
    pool,
    latest,
    bus.versions.started,
  )

  parts_are_in(bus, address, kept, incoming, installed, drawn)
  bookings_join(staying, incoming)
  bookings_stay(incoming, installed, links, address, no_handover)
  editing_is_sound(bus, address, edited, links, pool, latest)
}

proof fn waiting_is_sound(
  bus: Timetable,
  address: Size,
  kept: EndpointSet,
  edited: Device,
  installed: Tree,
  links: Tree,
  pool: Pool,
) {
  require address < bus.devices.size and bus.devices[address].waiting is none

  spec latest = bus.versions.latest + 1

  require identical(edited.steady, kept_of(bus.devices[address].steady, kept))
  require edited.waiting is some(switch)
    and switch.cue.version == latest
    and identical(switch.outgoing, rest_of(bus.devices[address].steady, kept))
    and is_prepared(bus, switch.incoming, installed, pool)
    and are_incoming(switch.incoming, address, kept, switch.cue)
    and are_handed_over(switch.outgoing, switch.cue, installed, links)

  claim are_accounted_for(
    bus.devices.with_item_at(address, edited),
    links,
    pool,
    latest,
    bus.versions.started,
  )

  switch = edited.waiting else return
  parts_are_in(bus, address, kept, switch.incoming, installed, pool)
  bookings_stay(edited.steady, installed, links, address, no_handover)
  bookings_stay(switch.incoming, installed, links, address, no_handover)
  editing_is_sound(bus, address, edited, links, pool, latest)
}
