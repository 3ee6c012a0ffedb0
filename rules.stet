// What the schedule in memory guarantees, and the terms that the timetable's claims are written in.
// None of this is compiled.

part of timetable

// What a controller finds if it begins a frame between two of the driver's calls. It's then running
// the latest version at level 0, and any of the waiting changes may have taken effect.
pub proof fn each_frame_keeps_the_rules(bus: Timetable, running: Running, frame: Size) {
  require running[0] == bus.versions.latest, bus.versions.allows(running)

  spec route = bus.tree.route(frame)
  claim bus.tree.is_route(frame, route)

  // It visits each device that's due once, with the transfer that's in force, and no other.
  claim every address: Address {
    is_due = bus.in_force(address, running) is some(own) and frame % own.period == own.phase
    route.count(each => bus.transfer_at(each, running)?.address == address)
      == if is_due { 1 } else { 0 }
  } by {
    visits_once(bus, running, bus.devices, route, frame, address)
  }

  claim every each in route {
    if bus.transfer_at(each, running) is some(transfer) {
      bus.in_force(transfer.address, running)?.transfer == transfer
    }
  }

  // Once a grant has taken effect, no older one is in force.
  claim every address: Address {
    if device_at(bus.devices, address)?.granted.reservation is some(granted)
        and bus.versions.edit_of(granted.version).is_in_effect(running) {
      bus.in_force(address, running) == granted
    }
  }

  // That takes no more than the budget.
  claim route.sum(each => bus.time_at(each, running)) <= bus.config.budget

  tree.route_is_right(bus.tree, frame)
  route_serves_devices(bus, running, frame)
  takes_reserved_time(bus, running, bus.devices, route, frame)
  frames_repeat(bus, frame)
}

// A device runs its latest grant unless its own change is still waiting. No other device matters.
spec fn Device.in_force(self, running: Running) -> Booking {
  if @outgoing is some(booking) and not @granted.cue().has_come(running) {
    booking
  } else {
    @granted
  }
}

spec fn Timetable.in_force(self, address: Address, running: Running) -> Reservation? {
  (try device_at(@devices, address)).in_force(running).reservation
}

spec fn device_at(devices: [Device?], address: Int) -> Device? { try devices.get(address) }

spec fn Timetable.transfer_at(self, descriptor: Descriptor, running: Running) -> Transfer? {
  opaque
  @tree.contents(descriptor).transfer_in(running)
}

spec fn Timetable.time_at(self, descriptor: Descriptor, running: Running) -> Int {
  if @transfer_at(descriptor, running) is some(transfer) { transfer.time() } else { 0 }
}

spec fn holds(device: Device?, descriptor: Descriptor) -> Bool {
  device?.granted.descriptor == descriptor or device?.outgoing?.descriptor == descriptor
}

spec fn is_held(devices: [Device?], descriptor: Descriptor) -> Bool {
  any device in devices { holds(device, descriptor) }
}

// The cue of a device's waiting change, if it has one.
spec fn awaited(device: Device?) -> Cue? {
  Device { granted, outgoing } = try device
  if outgoing is none { none } else { granted.cue() }
}

spec fn Timetable.unless_started(self, cue: Cue?) -> Cue? {
  if (try cue).has_come(@versions.started) { none } else { cue }
}

spec fn descriptors_held(device: Device?) -> Int {
  Device { outgoing, .. } = device else return 0
  if outgoing is none { 1 } else { 2 }
}

spec fn Reservation.is_due(self, frame: Int) -> Bool {
  @phase < @period and Slot { period: @period, phase: @phase }.has(frame)
}

spec fn Reservation.time_in(self, frame: Int) -> Int {
  if @is_due(frame) { @transfer.time() } else { 0 }
}

spec fn Reservation.time_beyond(self, other: Reservation, frame: Int) -> Int {
  max(@time_in(frame) - other.time_in(frame), 0)
}

// A device whose change is waiting holds the longer of its two turns.
spec fn time_taken(device: Device?, frame: Int) -> Int {
  Device { granted, outgoing } = device else return 0
  time = granted.reservation.time_in(frame)
  if outgoing is some(booking) { max(time, booking.reservation.time_in(frame)) } else { time }
}

spec fn time_reserved(devices: [Device?], frame: Int) -> Int {
  devices.sum(device => time_taken(device, frame))
}

// What's left of a frame's budget for the device at this address, whose own time counts as free.
spec fn Timetable.time_free(self, address: Address, frame: Int) -> Int {
  own = if address < @devices.size { time_taken(@devices[address], frame) } else { 0 }
  @config.budget - time_reserved(@devices, frame) + own
}

spec fn Timetable.has_room(self, address: Address, slot: Slot, time: Int) -> Bool {
  every frame in 0..@config.frames { not slot.has(frame) or time <= @time_free(address, frame) }
}

// Whether no other phase has room for a longer turn than this slot has.
spec fn Timetable.is_lightest(self, address: Address, slot: Slot) -> Bool {
  opaque
  every other: Slot {
    every time: FrameTime {
      if other.period == slot.period and @has_room(address, other, time) {
        @has_room(address, slot, time)
      }
    }
  }
}

// Whether the reason that a refusal gives is true.
spec fn Timetable.is_fair(self, refusal: Refusal, transfer: Transfer, period: Int) -> Bool {
  address = transfer.address
  match refusal {
    :too_full(shortage) => shortage.endpoint == transfer.endpoint
      and shortage.needed == transfer.time()
      and names_full_frames(
        shortage.frames,
        transfer.time(),
        @config.frames,
        frame => @time_free(address, frame),
      )
      and every slot: Slot {
        slot.period != period or not @has_room(address, slot, transfer.time())
      }
    :no_descriptor => @free_descriptors() == 0
    :bad_period => not (1 <= period <= @config.frames and period.is_power_of_two())
    :bad_address => address >= @config.addresses
    :already_joined => device_at(@devices, address) is not none
    :not_joined => @reservation(address, transfer.endpoint) is none
    :change_waiting => device_at(@devices, address) is some(device)
      and device.outgoing is not none
      and versions.is_ahead(device.granted.cue())
  }
}

// Whether these are just the frames below `end` that are too full, in order, with what each has
// left.
spec fn names_full_frames(named: [FullFrame], needed: Int, end: Int, free: fn(Int) -> Int) -> Bool {
  (every i in 1..named.size { named[i - 1].frame < named[i].frame })
    and (every each in named {
      each.frame < end and each.free == free(each.frame) and each.free < needed
    })
    and every frame in 0..end {
      free(frame) >= needed or any each in named { each.frame == frame }
    }
}

// Whether a booking's descriptor is linked in its slot, and has its transfer, its cue and no end.
spec fn Booking.is_in(self, links: Tree, handover: Cue) -> Bool {
  Reservation { transfer, period, phase, .. } = @reservation
  links.home(@descriptor) is some(slot)
    and slot.period == period
    and slot.phase == phase
    and links.contents(@descriptor)
      == Contents { transfer: transfer.pack(), from: @cue(), until: no_end, handover }
}

// Whether a device's first booking is sure to have begun by the next frame, and hands over just as
// any second one begins.
spec fn Device.is_in(self, links: Tree, address: Int, latest: Version, started: Running) -> Bool {
  first = @outgoing else @granted
  @granted.is_in(links, no_handover)
    and (@outgoing is none or first.is_in(links, @granted.cue()))
    and (first.level == 0 or first.cue().has_come(started))
    and first.reservation.version <= @granted.reservation.version <= latest
    and first.reservation.transfer.address == address
    and @granted.reservation.transfer.address == address
}

// Whether a reservation is what was asked for, is on record, and belongs to the latest version.
spec fn Timetable.has_granted(self, granted: Reservation, transfer: Transfer, period: Int) -> Bool {
  granted.transfer == transfer
    and granted.period == period
    and @reservation(transfer.address, transfer.endpoint) == granted
    and granted.version == @versions.latest
}

// Whether a device's new booking begins at a multiple of both its periods, and the old one runs
// until then. Only a change from period 1 to period 1 doesn't wait.
spec fn Timetable.is_change_of(self, earlier: Timetable, address: Address) -> Bool {
  was = device_at(earlier.devices, address)?.granted else return false
  now = device_at(@devices, address) else return false
  longer = max(was.reservation.period, now.granted.reservation.period)
  1 << now.granted.level == longer and now.outgoing == if longer == 1 { none } else { was }
}

// Whether a device is as it was, but for a change of its own that has stopped waiting.
spec fn Timetable.keeps_device_of(self, earlier: Timetable, address: Address) -> Bool {
  (was, now) = (device_at(earlier.devices, address), device_at(@devices, address))
  now == was or (was is some(device) and now == Device { granted: device.granted })
}

spec fn Timetable.has_only_finished(self, earlier: Timetable) -> Bool {
  every address: Address { @keeps_device_of(earlier, address) }
}

// Whether the controller has said, during this call, that each earlier change that still counts as
// waiting hasn't taken effect.
spec fn Timetable.has_caught_up(self, earlier: Timetable) -> Bool {
  every cue: Cue {
    @versions.waiter(cue) is none or cue.version > earlier.versions.latest or versions.is_ahead(cue)
  }
}

// Whether just one version has been published, and its edit goes by this level.
spec fn Timetable.has_published(self, earlier: Timetable, level: Level) -> Bool {
  @versions.latest == earlier.versions.latest + 1
    and @versions.edit_of(@versions.latest)
      == versions.Edit { cue: Cue { version: @versions.latest, level } }
    and Controller.publish(@versions.latest) called
    and Controller.publish.calls.size == 1
}

// The frames in which a descriptor is carried out under these versions, and its transfer.
spec fn Timetable.turn(self, descriptor: Descriptor, running: Running) -> (Slot, Transfer)? {
  (try @tree.home(descriptor), try @tree.contents(descriptor).transfer_in(running))
}

// Whether each of the earlier versions still has the same turns, unless the controller has said
// that it's running a later one.
spec fn Timetable.keeps_versions_of(self, earlier: Timetable) -> Bool {
  every running: Running {
    running[0] > earlier.versions.latest
      or not @versions.allows(running)
      or versions.is_running(running[0] + 1, 0)
      or every each: Descriptor { @turn(each, running) == earlier.turn(each, running) }
  }
}

// Whether each descriptor that the controller could still reach is neither free nor written over.
// One that was linked may have a new link, an end or a handover, and any other is as it was.
spec fn Timetable.spares_descriptors_of(self, earlier: Timetable) -> Bool {
  every each: Descriptor {
    (was, now) = (earlier.tree.contents(each), @tree.contents(each))
    is_intact = if earlier.tree.home(each) is none {
      now == was and @tree.link_of(each) == earlier.tree.link_of(each)
    } else {
      now.transfer == was.transfer and now.from == was.from
    }

    earlier.pool.is_out_of_reach(each) or (is_intact and not @pool.is_free(each))
  }
}
