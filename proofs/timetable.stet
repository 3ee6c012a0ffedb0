// Why the descriptors on a frame's route carry out just the turns that are reserved in that frame.

part of timetable

// Whether the route's transfers are those of the devices that are due, each at its own descriptor.
spec fn serves(
  bus: Timetable,
  running: Running,
  devices: [Device?],
  route: [Descriptor],
  frame: Int,
) -> Bool {
  tree.has_no_repeats(route)
    and (every each in route {
      if bus.transfer_at(each, running) is some(transfer) {
        transfer.address < devices.size
          and devices[transfer.address] is some(device)
          and device.in_force(running).descriptor == each
          and device.in_force(running).reservation.transfer == transfer
          and device.in_force(running).reservation.is_due(frame)
      }
    })
    and every address, entry in devices {
      if entry is some(device) and device.in_force(running).reservation.is_due(frame) {
        route.has(device.in_force(running).descriptor)
          and bus.transfer_at(device.in_force(running).descriptor, running) is some(transfer)
          and transfer.address == address
      }
    }
}

proof fn route_serves_devices(bus: Timetable, running: Running, frame: Size) {
  require running[0] == bus.versions.latest, bus.versions.allows(running)
  claim serves(bus, running, bus.devices, bus.tree.route(frame), frame)

  tree.route_is_right(bus.tree, frame)

  prove every each in bus.tree.route(frame) {
    bus.transfer_at(each, running) is none or is_held(bus.devices, each)
  }
}

// The devices that are left for the rest of a route, without the one that this descriptor serves.
spec fn others(
  bus: Timetable,
  running: Running,
  devices: [Device?],
  descriptor: Descriptor,
) -> [Device?] {
  transfer = bus.transfer_at(descriptor, running) else return devices
  if transfer.address < devices.size {
    devices.with_item_at(transfer.address, none)
  } else {
    devices
  }
}

proof fn visits_once(
  bus: Timetable,
  running: Running,
  devices: [Device?],
  route: [Descriptor],
  frame: Int,
  address: Address,
) {
  require serves(bus, running, devices, route, frame)
  decreases route.size

  spec is_due = address < devices.size
    and devices[address] is some(device)
    and device.in_force(running).reservation.is_due(frame)
  claim route.count(each => bus.transfer_at(each, running)?.address == address)
    == if is_due { 1 } else { 0 }

  if route.last() is some(last) {
    visits_once(
      bus,
      running,
      others(bus, running, devices, last),
      route[..route.size - 1],
      frame,
      address,
    )
  }
}

proof fn takes_reserved_time(
  bus: Timetable,
  running: Running,
  devices: [Device?],
  route: [Descriptor],
  frame: Int,
) {
  require serves(bus, running, devices, route, frame)
  decreases route.size
  claim route.sum(each => bus.time_at(each, running)) <= time_reserved(devices, frame)

  if route.last() is some(last) {
    takes_reserved_time(
      bus,
      running,
      others(bus, running, devices, last),
      route[..route.size - 1],
      frame,
    )
  }
}

proof fn frames_repeat(bus: Timetable, frame: Size) {
  claim time_reserved(bus.devices, frame) == time_reserved(bus.devices, frame % bus.config.frames)

  tree.homes_fit(bus.tree)
  prove every device in bus.devices {
    time_taken(device, frame) == time_taken(device, frame % bus.config.frames)
  } by {
    if device is some(each) {
      slots.remainders_nest(frame, each.granted.reservation.period, bus.config.frames)
      if each.outgoing is some(booking) {
        slots.remainders_nest(frame, booking.reservation.period, bus.config.frames)
      }
    }
  }
}

// An edit leaves a device in the tree if it leaves that device's own descriptors alone.
proof fn other_devices_stay(bus: Timetable, later: Tree, latest: Version, edited: Address?) {
  require latest >= bus.versions.latest
  require every each: Descriptor {
    (later.home(each) == bus.tree.home(each) and later.contents(each) == bus.tree.contents(each))
      or bus.tree.home(each) is none
      or bus.pool.removal_of(each) is not none
      or (edited is some(address) and holds(device_at(bus.devices, address), each))
  }

  claim every address, entry in bus.devices {
    if entry is some(device) and not (edited is some(own) and own == address) {
      device.is_in(later, address, latest, bus.versions.started)
    }
  } by {
    if entry is some(device) {
      prove device.is_in(bus.tree, address, bus.versions.latest, bus.versions.started)
    }
  }
}

// Each descriptor has its device's address in it.
proof fn no_descriptor_is_shared(bus: Timetable, address: Address) {
  claim every other, entry in bus.devices {
    every each: Descriptor {
      other == address or not (holds(entry, each) and holds(device_at(bus.devices, address), each))
    }
  }
}
