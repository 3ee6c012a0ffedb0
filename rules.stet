// What the schedule in memory guarantees, and the terms that the timetable's claims are written in.
// None of this is compiled.

part of timetable

// What a controller finds if it begins a frame between two of the driver's calls. It's then running
// the latest version at level 0, and any of the waiting changes may have taken effect.
pub proof fn each_frame_keeps_the_rules(bus: Timetable, running: Running, frame: Size) {
  require running[0] == bus.versions.latest, bus.versions.allows(running)

  spec route = bus.tree.route(frame)
  claim bus.tree.is_route(frame, route)

  // It visits each stream that's due once, with the transfer that's in force, and no other.
  claim every address: Address {
    every endpoint: Endpoint {
      is_due =
        bus.in_force(address, endpoint, running) is some(own) and frame % own.period == own.phase
      route.count(each => bus.is_visit(each, running, address, endpoint))
        == if is_due { 1 } else { 0 }
    }
  }

  claim every each in route {
    if bus.transfer_at(each, running) is some(transfer) {
      bus.in_force(transfer.address, transfer.endpoint, running)?.transfer == transfer
    }
  }

  // Once a grant has taken effect, no older one is in force.
  claim every address: Address {
    every endpoint: Endpoint {
      if bus.reservation(address, endpoint) is some(granted)
          and bus.versions.edit_of(granted.version).is_in_effect(running) {
        bus.in_force(address, endpoint, running) == granted
      }
    }
  }

  // That takes no more than the budget.
  claim route.sum(each => bus.time_at(each, running)) <= bus.config.budget

  tree.route_is_right(bus.tree, frame)
}

// A device runs its latest grants unless its own switch is still waiting. No other device matters.
spec fn Device.in_force(self, endpoint: Endpoint, running: Running) -> Booking? {
  if @waiting is some(switch) and not switch.cue.has_come(running) {
    @before_switch(endpoint)
  } else {
    @latest(endpoint)
  }
}

spec fn Device.before_switch(self, endpoint: Endpoint) -> Booking? {
  booking_at(@steady, endpoint) else booking_at((try @waiting).outgoing, endpoint)
}

spec fn Timetable.in_force(
  self,
  address: Address,
  endpoint: Endpoint,
  running: Running,
) -> Reservation? {
  (try @devices.get(address)).in_force(endpoint, running)?.reservation
}

spec fn Timetable.booking(self, address: Address, endpoint: Endpoint) -> Booking? {
  (try @devices.get(address)).latest(endpoint)
}

spec fn Timetable.has_streams(self, address: Address) -> Bool {
  any endpoint: Endpoint { @booking(address, endpoint) is not none }
}

spec fn Timetable.transfer_at(self, descriptor: Descriptor, running: Running) -> Transfer? {
  opaque
  @tree.contents(descriptor).transfer_in(running)
}

spec fn Timetable.time_at(self, descriptor: Descriptor, running: Running) -> Int {
  if @transfer_at(descriptor, running) is some(transfer) { transfer.time() } else { 0 }
}

spec fn Timetable.is_visit(
  self,
  descriptor: Descriptor,
  running: Running,
  address: Address,
  endpoint: Endpoint,
) -> Bool {
  @transfer_at(descriptor, running) is some(transfer)
    and transfer.address == address
    and transfer.endpoint == endpoint
}

spec fn holds(bookings: [Booking], descriptor: Descriptor) -> Bool {
  any booking in bookings { booking.descriptor == descriptor }
}

spec fn Device.holds(self, descriptor: Descriptor) -> Bool {
  holds(@steady, descriptor)
    or (@waiting is some(switch)
      and (holds(switch.outgoing, descriptor) or holds(switch.incoming, descriptor)))
}

spec fn is_held(devices: [Device], descriptor: Descriptor) -> Bool {
  any device in devices { device.holds(descriptor) }
}

// The cue of a device's waiting switch, if it has one.
spec fn awaited(devices: [Device], address: Int) -> Cue? { (try devices.get(address)).waiting?.cue }

spec fn Timetable.unless_started(self, cue: Cue?) -> Cue? {
  if (try cue).has_come(@versions.started) { none } else { cue }
}

spec fn descriptors_held(device: Device) -> Int {
  switch = device.waiting else return device.steady.size
  device.steady.size + switch.outgoing.size + switch.incoming.size
}

spec fn Reservation.is_due(self, frame: Int) -> Bool {
  @phase < @period and Slot { period: @period, phase: @phase }.has(frame)
}

spec fn Reservation.time_in(self, frame: Int) -> Int {
  if @is_due(frame) { @transfer.time() } else { 0 }
}

spec fn time_of(bookings: [Booking], frame: Int) -> Int {
  bookings.sum(each => each.reservation.time_in(frame))
}

// A device whose switch is waiting holds the larger of its old total and its new total.
spec fn time_taken(device: Device, frame: Int) -> Int {
  time = time_of(device.steady, frame)
  switch = device.waiting else return time
  time + max(time_of(switch.outgoing, frame), time_of(switch.incoming, frame))
}

spec fn time_reserved(devices: [Device], frame: Int) -> Int {
  devices.sum(device => time_taken(device, frame))
}

// What's left of a frame's budget for a transfer's stream, whose own time counts as free.
spec fn Timetable.time_free(self, transfer: Transfer, frame: Int) -> Int {
  free = @config.budget - time_reserved(@devices, frame)
  own = @booking(transfer.address, transfer.endpoint) else return free
  free + own.reservation.time_in(frame)
}

spec fn Timetable.has_room(self, transfer: Transfer, slot: Slot, time: Int) -> Bool {
  every frame in 0..@config.frames { not slot.has(frame) or time <= @time_free(transfer, frame) }
}

// Whether no other phase has room for a longer turn than this slot has.
spec fn Timetable.is_lightest(self, transfer: Transfer, slot: Slot) -> Bool {
  opaque
  every other: Slot {
    every time: FrameTime {
      if other.period == slot.period and @has_room(transfer, other, time) {
        @has_room(transfer, slot, time)
      }
    }
  }
}

// Whether the reason that a refusal gives is true.
spec fn Timetable.is_fair(self, refusal: Refusal, transfer: Transfer, period: Int) -> Bool {
  address = transfer.address
  match refusal {
    :too_full(shortage) => shortage.endpoint == transfer.endpoint
      and shortage.needed == transfer.time()
      and names_full_frames(
        shortage.frames,
        transfer.time(),
        @config.frames,
        frame => @time_free(transfer, frame),
      )
      and every slot: Slot {
        slot.period != period or not @has_room(transfer, slot, transfer.time())
      }
    :no_descriptor => @free_descriptors() == 0
    :bad_period => not (1 <= period <= @config.frames and period.is_power_of_two())
    :bad_address => address >= @config.addresses
    :already_joined => @has_streams(address)
    :not_joined => @reservation(address, transfer.endpoint) is none
    :bad_setting => false
    :change_waiting => awaited(@devices, address) is some(cue) and versions.is_ahead(cue)
  }
}

// Whether these are just the frames below `end` that are too full, in order, with what each has
// left.
spec fn names_full_frames(named: [FullFrame], needed: Int, end: Int, free: fn(Int) -> Int) -> Bool {
  (every i in 1..named.size { named[i - 1].frame < named[i].frame })
    and (every each in named {
      each.frame < end and each.free == free(each.frame) and each.free < needed
    })
    and every frame in 0..end {
      free(frame) >= needed or any each in named { each.frame == frame }
    }
}

// Whether a booking's descriptor is linked in its slot, and has its transfer, its cue and no end.
spec fn Booking.is_in(self, links: Tree, handover: Cue) -> Bool {
  Reservation { transfer, period, phase, .. } = @reservation
  links.home(@descriptor) is some(slot)
    and slot.period == period
    and slot.phase == phase
    and links.contents(@descriptor)
      == Contents { transfer: transfer.pack(), from: @cue(), until: no_end, handover }
}

spec fn Booking.cue(self) -> Cue { Cue { version: @reservation.version, level: @level } }

// Whether a booking is sure to have begun by the next frame.
spec fn Booking.has_begun(self, latest: Version, started: Running) -> Bool {
  @reservation.version <= latest and (@level == 0 or @cue().has_come(started))
}

spec fn are_in(bookings: [Booking], links: Tree, address: Int, handover: Cue) -> Bool {
  every each in bookings {
    each.is_in(links, handover) and each.reservation.transfer.address == address
  }
}

// Whether a device's old bookings have all begun, and the outgoing ones hand over just as the
// incoming ones begin.
spec fn Device.is_in(self, links: Tree, address: Int, latest: Version, started: Running) -> Bool {
  are_in(@steady, links, address, no_handover)
    and (every each in @steady { each.has_begun(latest, started) })
    and if @waiting is some(switch) {
      switch.cue.version <= latest
        and are_in(switch.outgoing, links, address, switch.cue)
        and are_in(switch.incoming, links, address, no_handover)
        and (every each in switch.outgoing { each.has_begun(latest, started) })
        and every each in switch.incoming { each.cue() == switch.cue }
    }
}

// Whether a reservation is what was asked for, is on record, and belongs to the latest version.
spec fn Timetable.has_granted(self, granted: Reservation, transfer: Transfer, period: Int) -> Bool {
  granted.transfer == transfer
    and granted.period == period
    and @reservation(transfer.address, transfer.endpoint) == granted
    and granted.version == @versions.latest
}

// Whether the device's other endpoints have the reservations and the descriptors that they had.
spec fn Timetable.keeps_other_streams_of(self, earlier: Timetable, transfer: Transfer) -> Bool {
  every other: Endpoint {
    other == transfer.endpoint
      or @booking(transfer.address, other) == earlier.booking(transfer.address, other)
  }
}

// Whether all that a device had been granted runs on until the latest edit's cue. An edit at level
// 0 doesn't wait.
spec fn Timetable.has_switched(self, earlier: Timetable, address: Address) -> Bool {
  device = @devices.get(address) else return false
  cue = @versions.edit_of(@versions.latest).cue
  if cue.level == 0 { return device.waiting is none }
  device.waiting?.cue == cue and every endpoint: Endpoint {
    device.before_switch(endpoint) == earlier.booking(address, endpoint)
  }
}

// Whether a device is as it was, but for a switch of its own that has stopped waiting.
spec fn Timetable.keeps_device_of(self, earlier: Timetable, address: Address) -> Bool {
  identical(@devices.get(address), earlier.devices.get(address))
    or (awaited(@devices, address) is none and every endpoint: Endpoint {
      @booking(address, endpoint) == earlier.booking(address, endpoint)
    })
}

spec fn Timetable.has_only_finished(self, earlier: Timetable) -> Bool {
  every address: Address { @keeps_device_of(earlier, address) }
}

// Whether the controller has said, during this call, that each earlier change that still counts as
// waiting hasn't taken effect.
spec fn Timetable.has_caught_up(self, earlier: Timetable) -> Bool {
  every cue: Cue {
    @versions.waiter(cue) is none or cue.version > earlier.versions.latest or versions.is_ahead(cue)
  }
}

// Whether just one version has been published, and its edit goes by this level.
spec fn Timetable.has_published(self, earlier: Timetable, level: Level) -> Bool {
  @versions.latest == earlier.versions.latest + 1
    and @versions.edit_of(@versions.latest)
      == versions.Edit { cue: Cue { version: @versions.latest, level } }
    and Controller.publish(@versions.latest) called
    and Controller.publish.calls.size == 1
}

// The frames in which a descriptor is carried out under these versions, and its transfer.
spec fn Timetable.turn(self, descriptor: Descriptor, running: Running) -> (Slot, Transfer)? {
  (try @tree.home(descriptor), try @tree.contents(descriptor).transfer_in(running))
}

// Whether each of the earlier versions still has the same turns, unless the controller has said
// that it's running a later one.
spec fn Timetable.keeps_versions_of(self, earlier: Timetable) -> Bool {
  every running: Running {
    running[0] > earlier.versions.latest
      or not @versions.allows(running)
      or versions.is_running(running[0] + 1, 0)
      or every each: Descriptor { @turn(each, running) == earlier.turn(each, running) }
  }
}

// Whether each descriptor that the controller could still reach is neither free nor written over.
// One that was linked may have a new link, an end or a handover, and any other is as it was.
spec fn Timetable.spares_descriptors_of(self, earlier: Timetable) -> Bool {
  every each: Descriptor {
    (was, now) = (earlier.tree.contents(each), @tree.contents(each))
    is_intact = if earlier.tree.home(each) is none {
      now == was and @tree.link_of(each) == earlier.tree.link_of(each)
    } else {
      now.transfer == was.transfer and now.from == was.from
    }

    earlier.pool.is_out_of_reach(each) or (is_intact and not @pool.is_free(each))
  }
}
