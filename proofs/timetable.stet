// Why the descriptors on a frame's walk carry out just the turns that are reserved in that frame.

part of timetable

// The controller carries out those of a device's descriptors that are in force, and no others.
proof fn device_runs_setting(
  device: Device,
  links: Tree,
  address: Int,
  started: Running,
  running: Running,
) {
  require device.is_in(links, address, running[0], started), running[0] < no_end
  require every level in 0..16 { started[level] <= running[level] }
  claim every each in device.in_force(running) {
    links.contents(each.descriptor).transfer_in(running) == each.reservation.transfer
      and each.reservation.transfer.address == address
      and links.home(each.descriptor) is some(slot)
      and slot.period == each.reservation.period
      and slot.phase == each.reservation.phase
  }

  claim every each: Descriptor {
    if device.holds(each) and links.contents(each).transfer_in(running) is not none {
      holds(device.in_force(running), each)
    }
  } by {
    if device.waiting is some(switch) {
      bookings_join(device.steady, switch.outgoing)
      bookings_join(device.steady, switch.incoming)
    }
  }
}

spec fn Timetable.due_booking(
  self,
  address: Address,
  endpoint: Endpoint,
  running: Running,
  frame: Int,
) -> Booking? {
  booking = try entry_at((try @devices.get(address)).in_force(running), endpoint)
  if booking.reservation.is_due(frame) { booking } else { none }
}

// Each of the walk's transfers is that of a stream that's due, at its own descriptor.
proof fn walk_serves_streams(bus: Timetable, running: Running, frame: Size) {
  require running[0] == bus.versions.latest, bus.versions.allows(running)
  claim every each in bus.tree.walk(frame) { serves(bus, running, frame, each) } by {
    descriptor_serves_stream(bus, running, frame, each)
  }

  tree.walk_is_right(bus.tree, frame)
}

spec fn serves(bus: Timetable, running: Running, frame: Int, descriptor: Descriptor) -> Bool {
  transfer = bus.transfer_at(descriptor, running) else return true
  bus.due_booking(transfer.address, transfer.endpoint, running, frame) is some(booking)
    and booking.descriptor == descriptor
    and booking.reservation.transfer == transfer
}

proof fn descriptor_serves_stream(
  bus: Timetable,
  running: Running,
  frame: Size,
  descriptor: Descriptor,
) {
  require running[0] == bus.versions.latest, bus.versions.allows(running)
  require bus.tree.home(descriptor) is some(home) and home.has(frame)
  claim serves(bus, running, frame, descriptor)

  if bus.transfer_at(descriptor, running) is none { return }
  if bus.devices.find_where(device => device.holds(descriptor)) is some(address) {
    device_runs_setting(bus.devices[address], bus.tree, address, bus.versions.started, running)
  }
}

proof fn visits_once(bus: Timetable, running: Running, frame: Size, address: Address) {
  require running[0] == bus.versions.latest, bus.versions.allows(running)

  spec walk = bus.tree.walk(frame)
  claim every endpoint: Endpoint {
    walk.count(each => bus.is_visit(each, running, address, endpoint))
      == if bus.due_booking(address, endpoint, running, frame) is none { 0 } else { 1 }
  } by {
    own = bus.due_booking(address, endpoint, running, frame)?.descriptor
    stream_is_on_walk(bus, running, frame, address, endpoint)
    counts_one(bus, running, address, endpoint, walk, own)
  }

  tree.walk_is_right(bus.tree, frame)
  walk_serves_streams(bus, running, frame)
}

proof fn stream_is_on_walk(
  bus: Timetable,
  running: Running,
  frame: Size,
  address: Address,
  endpoint: Endpoint,
) {
  require running[0] == bus.versions.latest, bus.versions.allows(running)
  claim if bus.due_booking(address, endpoint, running, frame) is some(own) {
    bus.tree.walk(frame).has(own.descriptor)
      and bus.is_visit(own.descriptor, running, address, endpoint)
  }

  if address >= bus.devices.size { return }
  tree.walk_is_right(bus.tree, frame)
  device_runs_setting(bus.devices[address], bus.tree, address, bus.versions.started, running)
}

proof fn counts_one(
  bus: Timetable,
  running: Running,
  address: Address,
  endpoint: Endpoint,
  walk: [Descriptor],
  own: Descriptor?,
) {
  require tree.has_no_repeats(walk)
  require every each in walk {
    bus.is_visit(each, running, address, endpoint) == (own == each)
  }

  decreases walk.size
  claim walk.count(each => bus.is_visit(each, running, address, endpoint))
    == if own is some(descriptor) and walk.has(descriptor) { 1 } else { 0 }

  if walk.size > 0 {
    counts_one(bus, running, address, endpoint, walk[..walk.size - 1], own)
  }
}

proof fn grants_take_over(bus: Timetable, running: Running, address: Address) {
  claim every endpoint: Endpoint {
    if bus.reservation(address, endpoint) is some(granted)
        and bus.versions.edit_of(granted.version).is_in_effect(running) {
      bus.in_force(address, endpoint, running) == granted
    }
  }

  device = bus.devices.get(address) else return
  switch = device.waiting else return
  prove device.is_in(bus.tree, address, bus.versions.latest, bus.versions.started)
  prove bus.versions.edit_of(switch.cue.version) == versions.Edit { cue: switch.cue }
  bookings_join(device.steady, switch.outgoing)
  bookings_join(device.steady, switch.incoming)
  entries_are_members(switch.incoming)
}

proof fn takes_reserved_time(bus: Timetable, running: Running, frame: Size) {
  require running[0] == bus.versions.latest, bus.versions.allows(running)
  claim bus.tree.walk(frame).sum(each => bus.time_at(each, running))
    <= time_reserved(bus.devices, frame)

  all = all_in_force(bus.devices, running)
  tree.walk_is_right(bus.tree, frame)
  walk_serves_streams(bus, running, frame)
  prove every each in bus.tree.walk(frame) {
    pays_for(all, frame, each, bus.time_at(each, running))
  } by {
    if bus.transfer_at(each, running) is some(transfer) {
      all_has_each(bus.devices, running, transfer.address)
    }
  }

  takes_booked_time(bus, running, all, bus.tree.walk(frame), frame)
  all_are_reserved(bus.devices, running, frame)
}

spec fn all_in_force(devices: [Device], running: Running) -> [Booking] {
  last = devices.last() else return []
  all_in_force(devices[..devices.size - 1], running) + last.in_force(running)
}

proof fn all_has_each(devices: [Device], running: Running, address: Size) {
  require address < devices.size
  decreases devices.size
  claim every each in devices[address].in_force(running) {
    all_in_force(devices, running).has(each)
  }

  if address < devices.size - 1 { all_has_each(devices[..devices.size - 1], running, address) }
}

proof fn all_are_reserved(devices: [Device], running: Running, frame: Size) {
  decreases devices.size
  claim time_of(all_in_force(devices, running), frame) <= time_reserved(devices, frame)

  last = devices.last() else return
  all_are_reserved(devices[..devices.size - 1], running, frame)
  bookings_join(all_in_force(devices[..devices.size - 1], running), last.in_force(running))
  if last.waiting is some(switch) {
    bookings_join(last.steady, switch.outgoing)
    bookings_join(last.steady, switch.incoming)
  }
}

// Whether one of the bookings has reserved the time that a descriptor takes.
spec fn pays_for(bookings: [Booking], frame: Int, descriptor: Descriptor, time: Int) -> Bool {
  time == 0 or any each in bookings {
    each.descriptor == descriptor and each.reservation.time_in(frame) == time
  }
}

proof fn takes_booked_time(
  bus: Timetable,
  running: Running,
  bookings: [Booking],
  walk: [Descriptor],
  frame: Size,
) {
  require tree.has_no_repeats(walk)
  require every each in walk { pays_for(bookings, frame, each, bus.time_at(each, running)) }
  decreases walk.size
  claim walk.sum(each => bus.time_at(each, running)) <= time_of(bookings, frame)

  last = walk.last() else return
  time = bus.time_at(last, running)
  if bookings.find_where(
    each => each.descriptor == last and each.reservation.time_in(frame) == time
  ) is some(at) {
    takes_booked_time(bus, running, bookings.without(at), walk[..walk.size - 1], frame)
  } else {
    takes_booked_time(bus, running, bookings, walk[..walk.size - 1], frame)
  }
}

proof fn frames_repeat(bus: Timetable, frame: Size) {
  claim time_reserved(bus.devices, frame) == time_reserved(bus.devices, frame % bus.config.frames)

  prove every address, device in bus.devices {
    time_taken(device, frame) == time_taken(device, frame % bus.config.frames)
  } by {
    turns_repeat(device.steady, bus.tree, address, no_handover, frame)

    // Both sides of a waiting switch count toward the time that the device holds.
    if device.waiting is some(switch) {
      turns_repeat(switch.outgoing, bus.tree, address, switch.cue, frame)
      turns_repeat(switch.incoming, bus.tree, address, no_handover, frame)
    }
  }
}

proof fn turns_repeat(bookings: [Booking], links: Tree, address: Int, handover: Cue, frame: Size) {
  require links.is_sound(), are_in(bookings, links, address, handover)
  claim time_of(bookings, frame) == time_of(bookings, frame % links.frames)

  tree.homes_fit(links)
  prove every each in bookings {
    each.reservation.time_in(frame) == each.reservation.time_in(frame % links.frames)
  } by {
    slots.remainders_nest(frame, each.reservation.period, links.frames)
  }
}
