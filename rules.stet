// What the schedule in memory guarantees, and the terms that the timetable's claims are written in.
// None of this is compiled. The guarantee comes first, and each later section builds on those
// before it.
//
// 1. What each frame does
// 2. A device's setting
// 3. Routes: speed and hubs
// 4. Time and room
// 5. A device's descriptors
// 6. Planning and placing requests
// 7. Refusals
// 8. Grants
// 9. What a call finishes, and what it leaves alone

part of timetable

// ---- 1. What each frame does ----

// What a controller finds if it begins a frame between two of the driver's calls. It's then running
// the latest version at level 0, and any of the waiting switches may have taken effect.
pub proof fn each_frame_keeps_the_rules(bus: Timetable, running: Running, frame: Size) {
  require running[0] == bus.versions.latest, bus.versions.allows(running)

  spec walk = bus.tree.walk(frame)
  claim bus.tree.is_walk(frame, walk)

  // It visits each stream that's due once, with the transfer that's in force, and no other.
  claim every address: Address {
    every endpoint: Endpoint {
      is_due =
        bus.in_force(address, endpoint, running) is some(own) and frame % own.period == own.phase
      walk.count(each => bus.is_visit(each, running, address, endpoint))
        == if is_due { 1 } else { 0 }
    }
  } by {
    visits_once(bus, running, frame, address)
  }

  claim every each in walk {
    if bus.transfer_at(each, running) is some(transfer) {
      bus.in_force(transfer.address, transfer.endpoint, running)?.transfer == transfer
    }
  }

  // Once a grant has taken effect, no older one is in force.
  claim every address: Address {
    every endpoint: Endpoint {
      if bus.reservation(address, endpoint) is some(granted)
          and bus.versions.edit_of(granted.version).is_in_effect(running) {
        bus.in_force(address, endpoint, running) == granted
      }
    }
  } by {
    grants_take_over(bus, running, address)
  }

  // A waiting switch is wholly in force just when its version has taken effect.
  claim every device in bus.devices {
    if device.waiting is some(switch) {
      has_switched = bus.versions.edit_of(switch.cue.version).is_in_effect(running)
      device.in_force(running)
        == if has_switched { device.new_setting() } else { device.old_setting() }
    }
  }

  // That takes no more than the budget.
  claim walk.sum(each => bus.time_at(each, running)) <= bus.config.budget

  tree.walk_is_right(bus.tree, frame)
  walk_serves_streams(bus, running, frame)
  takes_reserved_time(bus, running, frame)
  frames_repeat(bus, frame)
}

spec fn Timetable.transfer_at(self, descriptor: Descriptor, running: Running) -> Transfer? {
  opaque
  @tree.contents(descriptor).transfer_in(running)
}

spec fn Timetable.time_at(self, descriptor: Descriptor, running: Running) -> Int {
  if @transfer_at(descriptor, running) is some(transfer) { transfer.time() } else { 0 }
}

spec fn Timetable.is_visit(
  self,
  descriptor: Descriptor,
  running: Running,
  address: Address,
  endpoint: Endpoint,
) -> Bool {
  @transfer_at(descriptor, running) is some(transfer)
    and transfer.address == address
    and transfer.endpoint == endpoint
}

// ---- 2. A device's setting ----

spec fn Device.old_setting(self) -> [Booking] {
  if @waiting is some(switch) { @steady + switch.outgoing } else { @steady }
}

spec fn Device.new_setting(self) -> [Booking] {
  if @waiting is some(switch) { @steady + switch.incoming } else { @steady }
}

// A device runs the whole of its latest setting, or while its own switch is still waiting, the
// whole of the one before. No other device matters.
spec fn Device.in_force(self, running: Running) -> [Booking] {
  if @waiting is some(switch) and not switch.cue.has_come(running) {
    @old_setting()
  } else {
    @new_setting()
  }
}

spec fn entry_at(setting: [Booking], endpoint: Endpoint) -> Booking? {
  opaque
  setting[try setting.find_where(each => each.reservation.transfer.endpoint == endpoint)]
}

spec fn Timetable.in_force(
  self,
  address: Address,
  endpoint: Endpoint,
  running: Running,
) -> Reservation? {
  entry_at((try @devices.get(address)).in_force(running), endpoint)?.reservation
}

spec fn Timetable.booking(self, address: Address, endpoint: Endpoint) -> Booking? {
  entry_at((try @devices.get(address)).new_setting(), endpoint)
}

spec fn Timetable.has_streams(self, address: Address) -> Bool {
  any endpoint: Endpoint { @booking(address, endpoint) is not none }
}

// The cue of a device's waiting switch, if it has one.
spec fn awaited(devices: [Device], address: Int) -> Cue? { (try devices.get(address)).waiting?.cue }

// Whether no endpoint has more than one of the bookings.
spec fn is_one_each(bookings: [Booking]) -> Bool {
  opaque
  every j in 0..bookings.size {
    every i in 0..j { bookings[i].endpoint() != bookings[j].endpoint() }
  }
}

spec fn kept_of(bookings: [Booking], kept: EndpointSet) -> [Booking] {
  bookings.filter(each => kept[each.endpoint()])
}

spec fn rest_of(bookings: [Booking], kept: EndpointSet) -> [Booking] {
  bookings.filter(each => not kept[each.endpoint()])
}

// ---- 3. Routes: speed and hubs ----

// A transfer's *route* is its speed and its count of hubs.
spec fn is_same_route(first: Transfer, second: Transfer) -> Bool {
  first.speed == second.speed and first.hubs == second.hubs
}

// Whether each of the first bookings has the speed and the hubs of each of the second.
spec fn share_route(first: [Booking], second: [Booking]) -> Bool {
  opaque
  every one in first {
    every other in second {
      is_same_route(one.reservation.transfer, other.reservation.transfer)
    }
  }
}

// Whether each device's streams have the speed and the hubs of all that it had earlier.
spec fn Timetable.keeps_routes_of(self, earlier: Timetable) -> Bool {
  every address, device in @devices {
    earlier.devices.get(address) is some(was)
      and share_route(was.new_setting(), device.new_setting())
  }
}

// Whether the requests have the same speed and hubs as each other, and as all of the setting.
spec fn are_on_route(requests: [Request], setting: [Booking]) -> Bool {
  opaque
  every each in requests {
    (every own in setting { is_same_route(each.transfer, own.reservation.transfer) })
      and every other in requests { is_same_route(each.transfer, other.transfer) }
  }
}

// Whether a transfer differs from any of its device's latest grants, in speed or hubs.
spec fn is_off_route(devices: [Device], transfer: Transfer) -> Bool {
  opaque
  devices.get(transfer.address) is some(device)
    and any own in device.new_setting() { not is_same_route(transfer, own.reservation.transfer) }
}

// Whether a setting's streams differ in that way from their device's, or from each other.
spec fn mixes_routes(devices: [Device], streams: [Stream]) -> Bool {
  opaque
  any each in streams {
    is_off_route(devices, each.transfer)
      or any other in streams { not is_same_route(each.transfer, other.transfer) }
  }
}

// ---- 4. Time and room ----

spec fn Reservation.is_due(self, frame: Int) -> Bool {
  @phase < @period and Slot { period: @period, phase: @phase }.has(frame)
}

spec fn Reservation.time_in(self, frame: Int) -> Int {
  if @is_due(frame) { @transfer.time() } else { 0 }
}

spec fn time_of(bookings: [Booking], frame: Int) -> Int {
  opaque

  claim result >= 0

  bookings.sum(each => each.reservation.time_in(frame))
}

// A device whose switch is waiting holds the larger of its old total and its new total.
spec fn time_taken(device: Device, frame: Int) -> Int {
  time = time_of(device.steady, frame)
  switch = device.waiting else return time
  time + max(time_of(switch.outgoing, frame), time_of(switch.incoming, frame))
}

spec fn time_reserved(devices: [Device], frame: Int) -> Int {
  devices.sum(device => time_taken(device, frame))
}

// What's left of a frame's budget for a transfer's stream, whose own time counts as free.
spec fn Timetable.time_free(self, transfer: Transfer, frame: Int) -> Int {
  free = @config.budget - time_reserved(@devices, frame)
  own = @booking(transfer.address, transfer.endpoint) else return free
  free + own.reservation.time_in(frame)
}

// The same for a device that keeps just these endpoints.
spec fn Timetable.time_left(self, address: Address, kept: EndpointSet, frame: Int) -> Int {
  free = @config.budget - time_reserved(@devices, frame)
  device = @devices.get(address) else return free
  free + time_of(rest_of(device.steady, kept), frame)
}

// What the other devices leave of a frame's budget.
spec fn Timetable.time_for(self, address: Address, frame: Int) -> Int {
  own = if address < @devices.size { time_taken(@devices[address], frame) } else { 0 }
  @config.budget - time_reserved(@devices, frame) + own
}

spec fn has_room(slot: Slot, time: Int, frames: Int, free: fn(Int) -> Int) -> Bool {
  every frame in 0..frames { not slot.has(frame) or time <= free(frame) }
}

spec fn Timetable.has_room_for(self, address: Address, slot: Slot, time: Int) -> Bool {
  opaque
  has_room(slot, time, @config.frames, frame => @time_for(address, frame))
}

// Whether no other phase has room for a longer turn than this slot has, leaving out the device's
// own time.
spec fn Timetable.is_lightest(self, address: Address, slot: Slot) -> Bool {
  opaque
  every other: Slot {
    every time: FrameTime {
      if other.period == slot.period and @has_room_for(address, other, time) {
        @has_room_for(address, slot, time)
      }
    }
  }
}

// ---- 5. A device's descriptors ----

spec fn holds(bookings: [Booking], descriptor: Descriptor) -> Bool {
  opaque
  any booking in bookings { booking.descriptor == descriptor }
}

spec fn Device.holds(self, descriptor: Descriptor) -> Bool {
  opaque
  holds(@steady, descriptor)
    or (@waiting is some(switch)
      and (holds(switch.outgoing, descriptor) or holds(switch.incoming, descriptor)))
}

spec fn is_held(devices: [Device], descriptor: Descriptor) -> Bool {
  opaque
  any device in devices { device.holds(descriptor) }
}

spec fn descriptors_held(device: Device) -> Int {
  switch = device.waiting else return device.steady.size
  device.steady.size + switch.outgoing.size + switch.incoming.size
}

spec fn Booking.cue(self) -> Cue { Cue { version: @reservation.version, level: @level } }

// Whether a booking is sure to have begun by the next frame.
spec fn Booking.has_begun(self, latest: Version, started: Running) -> Bool {
  @reservation.version <= latest and (@level == 0 or @cue().has_come(started))
}

// Whether a booking's descriptor is linked in its slot, and has its transfer, its cue and no end.
spec fn Booking.is_in(self, links: Tree, handover: Cue) -> Bool {
  Reservation { transfer, period, phase, .. } = @reservation
  links.home(@descriptor) is some(slot)
    and slot.period == period
    and slot.phase == phase
    and links.contents(@descriptor)
      == Contents { transfer: transfer.pack(), from: @cue(), until: no_end, handover }
}

spec fn are_in(bookings: [Booking], links: Tree, address: Int, handover: Cue) -> Bool {
  every each in bookings {
    each.is_in(links, handover) and each.reservation.transfer.address == address
  }
}

// Whether a device's old bookings have all begun, and the outgoing ones hand over just as the
// incoming ones begin.
spec fn Device.is_in(self, links: Tree, address: Int, latest: Version, started: Running) -> Bool {
  opaque
  are_in(@steady, links, address, no_handover)
    and (every each in @steady { each.has_begun(latest, started) })
    and if @waiting is some(switch) {
      switch.cue.version <= latest
        and are_in(switch.outgoing, links, address, switch.cue)
        and are_in(switch.incoming, links, address, no_handover)
        and (every each in switch.outgoing { each.has_begun(latest, started) })
        and every each in switch.incoming { each.cue() == switch.cue }
    }
}

// ---- 6. Planning and placing requests ----

spec fn Config.allows(self, period: Int) -> Bool {
  1 <= period <= @frames and period.is_power_of_two()
}

spec fn is_setting(streams: [Stream]) -> Bool {
  streams.size > 0 and every j, each in streams {
    each.transfer.address == streams[0].transfer.address
      and every i in 0..j { streams[i].transfer.endpoint != each.transfer.endpoint }
  }
}

spec fn has_endpoint(streams: [Stream], endpoint: Endpoint) -> Bool {
  opaque
  any each in streams { each.transfer.endpoint == endpoint }
}

spec fn is_requested(requests: [Request], endpoint: Endpoint) -> Bool {
  opaque
  any each in requests { each.transfer.endpoint == endpoint }
}

// The latest grant at a stream's endpoint.
spec fn Stream.previous(self, devices: [Device]) -> Booking? {
  opaque
  entry_at((try devices.get(@transfer.address)).new_setting(), @transfer.endpoint)
}

spec fn Stream.is_kept(self, devices: [Device]) -> Bool {
  opaque
  @previous(devices)?.reservation is some(was)
    and was.transfer == @transfer
    and was.period == @period
}

// The longer of a replaced stream's two periods. A kept or added stream delays nothing.
spec fn Stream.waits_for(self, devices: [Device]) -> Int {
  opaque
  was = @previous(devices) else return 1
  if @is_kept(devices) { 1 } else { max(was.reservation.period, @period) }
}

// The longer of a replaced stream's two periods. An added stream has none to wait for.
spec fn Request.longer_period(self) -> Int {
  if @replaced is some(slot) { max(slot.period, @period) } else { 1 }
}

spec fn Request.is_for(self, stream: Stream, devices: [Device]) -> Bool {
  opaque
  was = stream.previous(devices)?.reservation
  not stream.is_kept(devices)
    and @transfer == stream.transfer
    and @period == stream.period
    and @replaced?.period == was?.period
    and @replaced?.phase == was?.phase
}

// Whether `kept` has just the endpoints of a setting's kept streams, and the requests are its
// others.
spec fn is_plan(
  devices: [Device],
  streams: [Stream],
  kept: EndpointSet,
  requests: [Request],
) -> Bool {
  opaque
  (every each in streams { kept[each.transfer.endpoint] == each.is_kept(devices) })
    and (every endpoint: Endpoint {
      has_endpoint(streams, endpoint) == (kept[endpoint] or is_requested(requests, endpoint))
    })
    and every request in requests {
      every each in streams {
        each.transfer.endpoint != request.transfer.endpoint or request.is_for(each, devices)
      }
    }
}

// Whether the requests are for different endpoints of one device, and none that it keeps.
spec fn are_apart(requests: [Request], address: Address, kept: EndpointSet) -> Bool {
  opaque
  (every each in requests {
    each.transfer.address == address and not kept[each.transfer.endpoint]
  })
    and every j in 0..requests.size {
      every i in 0..j {
        requests[i].transfer.endpoint != requests[j].transfer.endpoint
      }
    }
}

spec fn Request.goes_before(self, other: Request) -> Bool {
  if (@period == 1) != (other.period == 1) { return @period == 1 }
  if @transfer.time() != other.transfer.time() { return @transfer.time() > other.transfer.time() }
  @transfer.endpoint < other.transfer.endpoint
}

spec fn are_in_order(requests: [Request]) -> Bool {
  opaque
  every j in 0..requests.size {
    every i in 0..j { not requests[j].goes_before(requests[i]) }
  }
}

// Whether these are turns for the first of the requests.
spec fn are_placed(placed: [Turn], requests: [Request]) -> Bool {
  placed.size <= requests.size and every at, turn in placed {
    turn.slot.period == requests[at].period and turn.time == requests[at].transfer.time()
  }
}

// ---- 7. Refusals ----

// Whether these are just the frames below `end` that are too full, in order, with what each has
// left.
spec fn names_full_frames(named: [FullFrame], needed: Int, end: Int, free: fn(Int) -> Int) -> Bool {
  (every i in 1..named.size { named[i - 1].frame < named[i].frame })
    and (every each in named {
      each.frame < end and each.free == free(each.frame) and each.free < needed
    })
    and every frame in 0..end {
      free(frame) >= needed or any each in named { each.frame == frame }
    }
}

// Whether no phase has room for a stream, and the shortage says just why.
spec fn is_shortage(
  shortage: Shortage,
  transfer: Transfer,
  period: Int,
  frames: Int,
  free: fn(Int) -> Int,
) -> Bool {
  shortage.endpoint == transfer.endpoint
    and shortage.needed == transfer.time()
    and names_full_frames(shortage.frames, transfer.time(), frames, free)
    and every slot: Slot {
      slot.period != period or not has_room(slot, transfer.time(), frames, free)
    }
}

spec fn Timetable.is_too_full(self, shortage: Shortage, transfer: Transfer, period: Int) -> Bool {
  opaque
  is_shortage(shortage, transfer, period, @config.frames, frame => @time_free(transfer, frame))
}

// Whether an overload gives the busiest frame's total, and just the frames below `end` that are
// over the budget, in order, with their totals.
spec fn is_overload(overload: Overload, budget: Int, end: Int, time_in: fn(Int) -> Int) -> Bool {
  named = overload.frames
  (every frame in 0..end { time_in(frame) <= overload.needed })
    and (any frame in 0..end { time_in(frame) == overload.needed })
    and (every i in 1..named.size { named[i - 1].frame < named[i].frame })
    and (every each in named {
      each.frame < end and each.total == time_in(each.frame) and each.total > budget
    })
    and every frame in 0..end {
      time_in(frame) <= budget or any each in named { each.frame == frame }
    }
}

// Whether the reason that `switch` gives for a refusal is true. The stream that found no room is
// the one after those that the refusal left in `placed`.
spec fn Timetable.is_fair_to_switch(
  self,
  refusal: Refusal,
  address: Address,
  kept: EndpointSet,
  requests: [Request],
) -> Bool {
  opaque
  if awaited(@devices, address) is not none { return refusal is :change_waiting }
  match refusal {
    :too_full(shortage) => are_placed(@placed, requests)
      and requests.get(@placed.size) is some(next)
      and is_shortage(
        shortage,
        next.transfer,
        next.period,
        @config.frames,
        frame => @time_left(address, kept, frame) - total(@placed, frame),
      )
    :no_descriptor => @free_descriptors() < requests.size
    else => false
  }
}

// Whether the reason for refusing a join or a change is true.
spec fn Timetable.is_fair(self, refusal: Refusal, transfer: Transfer, period: Int) -> Bool {
  address = transfer.address
  match refusal {
    :too_full(shortage) => @is_too_full(shortage, transfer, period)
    :no_descriptor => @free_descriptors() == 0
    :bad_period => not @config.allows(period)
    :bad_address => address >= @config.addresses
    :already_joined => @has_streams(address)
    :not_joined => @reservation(address, transfer.endpoint) is none
    :bad_route => is_off_route(@devices, transfer)
    :bad_setting | :over_budget(_) => false
    :change_waiting => awaited(@devices, address) is some(cue) and versions.is_ahead(cue)
  }
}

// Whether a setting's refusal gives the first reason that applies.
spec fn Timetable.is_fair_to_setting(self, refusal: Refusal, streams: [Stream]) -> Bool {
  if not is_setting(streams) {
    refusal is :bad_setting
  } else if streams[0].transfer.address >= @config.addresses {
    refusal is :bad_address
  } else if any each in streams { not @config.allows(each.period) } {
    refusal is :bad_period
  } else if mixes_routes(@devices, streams) {
    refusal is :bad_route
  } else if awaited(@devices, streams[0].transfer.address) is some(cue) {
    refusal is :change_waiting and versions.is_ahead(cue)
  } else {
    any kept: EndpointSet {
      any requests: List<Request> {
        is_plan(@devices, streams, kept, requests)
          and are_in_order(requests)
          and @is_fair_to_switch(refusal, streams[0].transfer.address, kept, requests)
      }
    }
  }
}

// ---- 8. Grants ----

// Whether just one version has been published, and its edit goes by this level.
spec fn Timetable.has_published(self, earlier: Timetable, level: Level) -> Bool {
  @versions.latest == earlier.versions.latest + 1
    and @versions.edit_of(@versions.latest)
      == versions.Edit { cue: Cue { version: @versions.latest, level } }
    and Controller.publish(@versions.latest) called
    and Controller.publish.calls.size == 1
}

// Whether all that a device had been granted runs on until the latest edit's cue. An edit at level
// 0 doesn't wait.
spec fn Timetable.has_switched(self, earlier: Timetable, address: Address) -> Bool {
  device = @devices.get(address) else return false
  cue = @versions.edit_of(@versions.latest).cue
  if cue.level == 0 { return device.waiting is none }
  device.waiting?.cue == cue and every endpoint: Endpoint {
    entry_at(device.old_setting(), endpoint) == earlier.booking(address, endpoint)
  }
}

// Whether the later setting has what the earlier had at the kept endpoints, a booking of this
// version for each request, and nothing else.
spec fn is_outcome(
  later: [Booking],
  earlier: [Booking],
  kept: EndpointSet,
  requests: [Request],
  version: Version,
) -> Bool {
  opaque
  (every endpoint: Endpoint {
    if kept[endpoint] {
      entry_at(later, endpoint) == entry_at(earlier, endpoint)
    } else {
      entry_at(later, endpoint) is none or is_requested(requests, endpoint)
    }
  })
    and every each in requests {
      entry_at(later, each.transfer.endpoint)?.reservation is some(granted)
        and granted.transfer == each.transfer
        and granted.period == each.period
        and granted.version == version
    }
}

// Whether a reservation is what was asked for, is on record, and belongs to the latest version.
spec fn Timetable.has_granted(self, granted: Reservation, transfer: Transfer, period: Int) -> Bool {
  granted.transfer == transfer
    and granted.period == period
    and @reservation(transfer.address, transfer.endpoint) == granted
    and granted.version == @versions.latest
}

spec fn Timetable.has_stream(
  self,
  earlier: Timetable,
  stream: Stream,
  granted: Reservation,
  version: Version,
) -> Bool {
  opaque
  now = @booking(stream.transfer.address, stream.transfer.endpoint) else return false
  now.reservation == granted
    and granted.transfer == stream.transfer
    and granted.period == stream.period
    and if stream.is_kept(earlier.devices) {
      now == stream.previous(earlier.devices)
    } else {
      granted.version == version
    }
}

// Whether a device has just the streams that it asked for, and the grant says so. A kept one has
// its old booking. The others belong to the latest version, which waits for just the replaced ones.
spec fn Timetable.has_configured(
  self,
  earlier: Timetable,
  streams: [Stream],
  grant: Grant,
) -> Bool {
  opaque
  address = streams.first()?.transfer.address else return false
  period = 1 << @versions.edit_of(grant.version).cue.level
  grant.version == @versions.latest
    and grant.reservations.size == streams.size
    and (every at, each in streams {
      @has_stream(earlier, each, grant.reservations[at], grant.version)
    })
    and (every endpoint: Endpoint {
      @booking(address, endpoint) is none or has_endpoint(streams, endpoint)
    })
    and (every each in streams { each.waits_for(earlier.devices) <= period })
    and any each in streams { each.waits_for(earlier.devices) == period }
}

// ---- 9. What a call finishes, and what it leaves alone ----

// Whether each device has the latest setting that it had, and is either untouched or no longer
// waiting.
spec fn Timetable.has_only_finished(self, earlier: Timetable) -> Bool {
  @devices.size == earlier.devices.size and every address, device in @devices {
    was = earlier.devices[address]
    identical(device.new_setting(), was.new_setting())
      and (identical(device, was) or device.waiting is none)
  }
}

// Whether the controller has said, during this call, that each earlier switch that still counts as
// waiting hasn't taken effect.
spec fn Timetable.has_caught_up(self, earlier: Timetable) -> Bool {
  every cue: Cue {
    @versions.waiter(cue) is none or cue.version > earlier.versions.latest or versions.is_ahead(cue)
  }
}

spec fn Timetable.unless_started(self, cue: Cue?) -> Cue? {
  if (try cue).has_come(@versions.started) { none } else { cue }
}

// Whether the device's other endpoints have the reservations and the descriptors that they had.
spec fn Timetable.keeps_other_streams_of(self, earlier: Timetable, transfer: Transfer) -> Bool {
  every other: Endpoint {
    other == transfer.endpoint
      or @booking(transfer.address, other) == earlier.booking(transfer.address, other)
  }
}

// Whether a device is as it was, but for a switch of its own that has stopped waiting.
spec fn Timetable.keeps_device_of(self, earlier: Timetable, address: Address) -> Bool {
  identical(@devices.get(address), earlier.devices.get(address))
    or (awaited(@devices, address) is none and every endpoint: Endpoint {
      @booking(address, endpoint) == earlier.booking(address, endpoint)
    })
}

// The frames in which a descriptor is carried out under these versions, and its transfer.
spec fn Timetable.turn(self, descriptor: Descriptor, running: Running) -> (Slot, Transfer)? {
  (try @tree.home(descriptor), try @tree.contents(descriptor).transfer_in(running))
}

// Whether each of the earlier versions still has the same turns, unless the controller has said
// that it's running a later one.
spec fn Timetable.keeps_versions_of(self, earlier: Timetable) -> Bool {
  every running: Running {
    running[0] > earlier.versions.latest
      or not @versions.allows(running)
      or versions.is_running(running[0] + 1, 0)
      or every each: Descriptor { @turn(each, running) == earlier.turn(each, running) }
  }
}

// Whether each descriptor that the controller could still reach is neither free nor written over.
// One that was linked may have a new link, an end or a handover, and any other is as it was.
spec fn Timetable.spares_descriptors_of(self, earlier: Timetable) -> Bool {
  every each: Descriptor {
    (was, now) = (earlier.tree.contents(each), @tree.contents(each))
    is_intact = if earlier.tree.home(each) is none {
      now == was and @tree.link_of(each) == earlier.tree.link_of(each)
    } else {
      now.transfer == was.transfer and now.from == was.from
    }

    earlier.pool.is_out_of_reach(each) or (is_intact and not @pool.is_free(each))
  }
}
