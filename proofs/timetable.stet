// Why the descriptors on a frame's route carry out just the turns that are reserved in that frame.

part of timetable

// Whether the route's transfers are those of the devices that are due, each at its own descriptor.
spec fn serves(
  bus: Timetable,
  running: Running,
  devices: [Device?],
  route: [Descriptor],
  frame: Int,
) -> Bool {
  tree.has_no_repeats(route)
    and (every each in route {
      if bus.transfer_at(each, running) is some(transfer) {
        transfer.address < devices.size
          and devices[transfer.address] is some(device)
          and device.in_force(running).descriptor == each
          and device.in_force(running).reservation.transfer == transfer
          and device.in_force(running).reservation.is_due(frame)
      }
    })
    and every address, entry in devices {
      if entry is some(device) and device.in_force(running).reservation.is_due(frame) {
        route.has(device.in_force(running).descriptor)
          and bus.transfer_at(device.in_force(running).descriptor, running) is some(transfer)
          and transfer.address == address
      }
    }
}

proof fn route_serves_devices(bus: Timetable, running: Running, frame: Size) {
  require running[0] == bus.versions.latest, bus.versions.allows(running)
  claim serves(bus, running, bus.devices, bus.tree.route(frame), frame)

  tree.route_is_right(bus.tree, frame)

  prove every each in bus.tree.route(frame) {
    bus.transfer_at(each, running) is none or is_held(bus.devices, each)
  }
}

// The devices that are left for the rest of a route, without the one that this descriptor serves.
spec fn others(
  bus: Timetable,
  running: Running,
  devices: [Device?],
  descriptor: Descriptor,
) -> [Device?] {
  transfer = bus.transfer_at(descriptor, running) else return devices
  if transfer.address < devices.size {
    devices.with_item_at(transfer.address, none)
  } else {
    devices
  }
}

proof fn visits_once(
  bus: Timetable,
  running: Running,
  devices: [Device?],
  route: [Descriptor],
  frame: Int,
  address: Address,
) {
  require serves(bus, running, devices, route, frame)
  decreases route.size

  spec is_due = address < devices.size
    and devices[address] is some(device)
    and device.in_force(running).reservation.is_due(frame)
  claim route.count(each => bus.transfer_at(each, running)?.address == address)
    == if is_due { 1 } else { 0 }

  if route.last() is some(last) {
    visits_once(
      bus,
      running,
      others(bus, running, devices, last),
      route[..route.size - 1],
      frame,
      address,
    )
  }
}

proof fn takes_reserved_time(
  bus: Timetable,
  running: Running,
  devices: [Device?],
  route: [Descriptor],
  frame: Int,
) {
  require serves(bus, running, devices, route, frame)
  decreases route.size
  claim route.sum(each => bus.time_at(each, running)) <= time_reserved(devices, frame)

  if route.last() is some(last) {
    takes_reserved_time(
      bus,
      running,
      others(bus, running, devices, last),
      route[..route.size - 1],
      frame,
    )
  }
}

proof fn frames_repeat(bus: Timetable, frame: Size) {
  claim time_reserved(bus.devices, frame) == time_reserved(bus.devices, frame % bus.config.frames)

  tree.homes_fit(bus.tree)
  prove every device in bus.devices {
    time_taken(device, frame) == time_taken(device, frame % bus.config.frames)
  } by {
    if device is some(each) {
      slots.remainders_nest(frame, each.granted.reservation.period, bus.config.frames)
      if each.outgoing is some(booking) {
        slots.remainders_nest(frame, booking.reservation.period, bus.config.frames)
      }
    }
  }
}
