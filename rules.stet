// What the schedule in memory guarantees, and the terms that the timetable's claims are written in.
// None of this is compiled.

part of timetable

// What a controller finds if it walks a frame between two of the driver's calls, and runs the
// latest version.
pub proof fn each_frame_keeps_the_rules(bus: Timetable, frame: Size) {
  spec route = bus.tree.route(frame)
  claim bus.tree.is_route(frame, route)

  // It visits each device that's due once, with the transfer that was granted, and no other.
  claim every address: Address {
    is_due = bus.reservation(address) is some(granted) and frame % granted.period == granted.phase
    route.count(each => bus.transfer_at(each)?.address == address) == if is_due { 1 } else { 0 }
  } by {
    visits_once(bus, bus.devices, route, frame, address)
  }

  claim every each in route {
    if bus.transfer_at(each) is some(transfer) {
      bus.reservation(transfer.address)?.transfer == transfer
    }
  }

  // That takes no more than the budget.
  claim route.sum(each => bus.time_at(each)) <= bus.config.budget

  tree.route_is_right(bus.tree, frame)
  route_serves_devices(bus, frame)
  takes_reserved_time(bus, bus.devices, route, frame)
  frames_repeat(bus, frame)
}

spec fn Timetable.transfer_at(self, descriptor: Descriptor) -> Transfer? {
  opaque
  @tree.contents(descriptor).transfer_in(@versions.latest)
}

spec fn Timetable.time_at(self, descriptor: Descriptor) -> Int {
  if @transfer_at(descriptor) is some(transfer) { transfer.time() } else { 0 }
}

spec fn is_held(devices: [Device?], descriptor: Descriptor) -> Bool {
  any device in devices { device?.descriptor == descriptor }
}

spec fn Reservation.is_due(self, frame: Int) -> Bool {
  @phase < @period and Slot { period: @period, phase: @phase }.has(frame)
}

spec fn time_taken(device: Device?, frame: Int) -> Int {
  Device { reservation, .. } = device else return 0
  if reservation.is_due(frame) { reservation.transfer.time() } else { 0 }
}

spec fn time_reserved(devices: [Device?], frame: Int) -> Int {
  devices.sum(device => time_taken(device, frame))
}

// What's left of a frame's budget for the device at this address, whose own time counts as free.
spec fn Timetable.time_free(self, address: Address, frame: Int) -> Int {
  own = if address < @devices.size { time_taken(@devices[address], frame) } else { 0 }
  @config.budget - time_reserved(@devices, frame) + own
}

spec fn Timetable.has_room(self, address: Address, slot: Slot, time: Int) -> Bool {
  every frame in 0..@config.frames { not slot.has(frame) or time <= @time_free(address, frame) }
}

// Whether no other phase has room for a longer turn than this slot has.
spec fn Timetable.is_lightest(self, address: Address, slot: Slot) -> Bool {
  opaque
  every other: Slot {
    every time: FrameTime {
      if other.period == slot.period and @has_room(address, other, time) {
        @has_room(address, slot, time)
      }
    }
  }
}

// Whether the reason that a refusal gives is true.
spec fn Timetable.is_fair(self, refusal: Refusal, transfer: Transfer, period: Int) -> Bool {
  address = transfer.address
  match refusal {
    :too_full(shortage) => shortage.needed == transfer.time()
      and names_full_frames(
        shortage.frames,
        transfer.time(),
        @config.frames,
        frame => @time_free(address, frame),
      )
      and every slot: Slot {
        slot.period != period or not @has_room(address, slot, transfer.time())
      }
    :no_descriptor => @free_descriptors() == 0
    :bad_period => not (1 <= period <= @config.frames and period.is_power_of_two())
    :bad_address => address >= @config.addresses
    :already_joined => @reservation(address) is not none
    :not_joined => @reservation(address) is none
  }
}

// Whether these are just the frames below `end` that are too full, in order, with what each has
// left.
spec fn names_full_frames(named: [FullFrame], needed: Int, end: Int, free: fn(Int) -> Int) -> Bool {
  (every i in 1..named.size { named[i - 1].frame < named[i].frame })
    and (every each in named {
      each.frame < end and each.free == free(each.frame) and each.free < needed
    })
    and every frame in 0..end {
      free(frame) >= needed or any each in named { each.frame == frame }
    }
}

// Whether a device's descriptor is linked in its slot, and has its transfer and no end.
spec fn Device.is_in(self, links: Tree) -> Bool {
  Reservation { transfer, period, phase, version } = @reservation
  links.home(@descriptor) is some(slot)
    and slot.period == period
    and slot.phase == phase
    and links.contents(@descriptor) == Contents {
      transfer: transfer.pack(),
      from: Cue { version },
      until: no_end,
      handover: no_handover,
    }
}

// Whether a reservation is what was asked for, is on record, and belongs to the latest version.
spec fn Timetable.has_granted(self, granted: Reservation, transfer: Transfer, period: Int) -> Bool {
  granted.transfer == transfer
    and granted.period == period
    and @reservation(transfer.address) == granted
    and granted.version == @versions.latest
}

// Whether just one version has been published, and has to start at a multiple of `alignment`.
spec fn Timetable.has_published(self, earlier: Timetable, alignment: Period) -> Bool {
  @versions.asked == earlier.versions.asked + [alignment]
    and Controller.publish(@versions.latest, _) called
    and Controller.publish.calls.size == 1
}

// The frames in which a descriptor is carried out under a version, and its transfer.
spec fn Timetable.turn(self, descriptor: Descriptor, version: Version) -> (Slot, Transfer)? {
  (try @tree.home(descriptor), try @tree.contents(descriptor).transfer_in(version))
}

// Whether each of the earlier versions still has the same turns, unless the controller has said
// that it's running a later one.
spec fn Timetable.keeps_versions_of(self, earlier: Timetable) -> Bool {
  every version: Version {
    version > earlier.versions.latest
      or versions.is_running(version + 1)
      or every each: Descriptor { @turn(each, version) == earlier.turn(each, version) }
  }
}

// Whether each descriptor that the controller could still reach is neither free nor written over.
// One that was linked may have a new link or an end, and one that wasn't is just as it was.
spec fn Timetable.spares_descriptors_of(self, earlier: Timetable) -> Bool {
  every each: Descriptor {
    (was, now) = (earlier.tree.contents(each), @tree.contents(each))
    is_intact = if earlier.tree.home(each) is none {
      now == was and @tree.link_of(each) == earlier.tree.link_of(each)
    } else {
      now.transfer == was.transfer and now.from == was.from
    }

    earlier.pool.is_out_of_reach(each) or (is_intact and not @pool.is_free(each))
  }
}
