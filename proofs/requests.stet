// Why what `switch` claims is what each kind of request promises.

part of timetable

// Once a device's outgoing time is taken off the loads, they say how much room its requests have.
proof fn outgoing_time_counts_as_free(bus: Timetable, address: Address, kept: EndpointSet) {
  require address < bus.devices.size and bus.devices[address].waiting is none

  claim every others: Loads {
    if others.frames == bus.config.frames
        and (every frame in 0..others.frames {
          bus.config.budget - others.time_in(frame) == bus.time_for(address, frame)
        }) {
      every slot: Slot {
        not others.is_lightest(slot) or bus.is_lightest(address, slot)
      }
    }
  } by {
    if others.frames == bus.config.frames { lightest_has_most_room(bus, address, others) }
  }
}

proof fn lightest_has_most_room(bus: Timetable, address: Address, others: Loads) {
  require others.frames == bus.config.frames
  claim if every frame in 0..others.frames {
    bus.config.budget - others.time_in(frame) == bus.time_for(address, frame)
  } {
    every slot: Slot {
      not others.is_lightest(slot) or bus.is_lightest(address, slot)
    }
  } by {
    prove every slot: Slot {
      every time: FrameTime {
        bus.has_room_for(address, slot, time) == others.is_under(slot, bus.config.budget - time)
      }
    }
  }
}

proof fn lightest_stays(earlier: Timetable, later: Timetable, address: Address) {
  require later.config == earlier.config, address < earlier.devices.size
  require identical(later.devices, earlier.devices.with_item_at(address, later.devices[address]))
  claim every slot: Slot {
    not earlier.is_lightest(address, slot) or later.is_lightest(address, slot)
  }

  prove every frame in 0..later.config.frames {
    later.time_for(address, frame) == earlier.time_for(address, frame)
  }
}

proof fn new_device_is_empty(bus: Timetable, address: Address, kept: EndpointSet) {
  require address < bus.devices.size, not bus.has_streams(address)

  spec device = bus.devices[address]
  claim device.steady.is_empty() and device.waiting is none
  claim every frame: Int { time_of(rest_of(device.steady, kept), frame) == 0 }

  if device.new_setting().first() is some(first) {
    prove bus.booking(address, first.endpoint()) is not none
  }
}

proof fn change_frees_own_time(bus: Timetable, transfer: Transfer, kept: EndpointSet) {
  require every endpoint: Endpoint { kept[endpoint] == (endpoint != transfer.endpoint) }
  claim if bus.devices.get(transfer.address) is some(device)
      and device.waiting is none
      and entry_at(device.steady, transfer.endpoint) is some(own) {
    every frame: Int {
      time_of(rest_of(device.steady, kept), frame) == own.reservation.time_in(frame)
    }
  }

  device = bus.devices.get(transfer.address) else return
  if device.waiting is not none { return }
  bookings_split(device.steady, kept)
}

// The prover applies this wherever `switch` has refused a join or a change.
proof fn lone_request_is_too_full(
  bus: Timetable,
  refusal: Refusal,
  address: Address,
  kept: EndpointSet,
  requests: [Request],
) {
  about bus.is_fair_to_switch(refusal, address, kept, requests)
  claim if bus.is_fair_to_switch(refusal, address, kept, requests)
      and refusal is :too_full(shortage)
      and requests is [only]
      and only.transfer.address == address
      and (not bus.has_streams(address) or bus.is_change(only.transfer, kept)) {
    bus.is_too_full(shortage, only.transfer, only.period)
  } by {
    if bus.has_streams(address) {
      change_frees_own_time(bus, requests[0].transfer, kept)
    } else if address < bus.devices.size {
      new_device_is_empty(bus, address, kept)
    }

    prove every frame: Int {
      bus.time_left(address, kept, frame) - total(bus.placed, frame)
        == bus.time_free(requests[0].transfer, frame)
    }
  }
}

spec fn Timetable.is_change(self, transfer: Transfer, kept: EndpointSet) -> Bool {
  @booking(transfer.address, transfer.endpoint) is not none
    and every endpoint: Endpoint { kept[endpoint] == (endpoint != transfer.endpoint) }
}

proof fn plan_keeps_next(
  devices: [Device],
  streams: [Stream],
  done: Size,
  kept: EndpointSet,
  requests: [Request],
) {
  require is_setting(streams), done < streams.size
  require is_plan(devices, streams[..done], kept, requests), streams[done].is_kept(devices)
  require are_apart(requests, streams[0].transfer.address, kept)

  spec next = streams[done].transfer.endpoint
  claim every more: EndpointSet {
    if every endpoint: Endpoint { more[endpoint] == (endpoint == next or kept[endpoint]) } {
      is_plan(devices, streams[..done + 1], more, requests)
        and are_apart(requests, streams[0].transfer.address, more)
    }
  }
}

proof fn plan_requests_next(
  devices: [Device],
  streams: [Stream],
  done: Size,
  kept: EndpointSet,
  requests: [Request],
  request: Request,
) {
  require is_setting(streams), done < streams.size
  require is_plan(devices, streams[..done], kept, requests), request.is_for(streams[done], devices)
  require are_apart(requests, streams[0].transfer.address, kept)

  spec more = requests + [request]
  claim is_plan(devices, streams[..done + 1], kept, more)
  claim are_apart(more, streams[0].transfer.address, kept)

  next = request.transfer.endpoint
  prove not kept[next] and not is_requested(requests, next)
}

proof fn plan_survives_sorting(
  devices: [Device],
  streams: [Stream],
  address: Address,
  kept: EndpointSet,
  unsorted: [Request],
  requests: [Request],
) {
  require is_permutation(requests, unsorted)
  require is_plan(devices, streams, kept, unsorted), are_apart(unsorted, address, kept)
  claim is_plan(devices, streams, kept, requests)
  claim are_apart(requests, address, kept)

  prove every endpoint: Endpoint {
    is_requested(requests, endpoint) == is_requested(unsorted, endpoint)
  }
}

// A device's streams share a route, so a change is on it just when it matches the one it replaces.
proof fn old_stream_decides_route(device: Device, request: Request) {
  spec setting = device.new_setting()
  claim if entry_at(setting, request.transfer.endpoint) is some(own) {
    are_on_route([request], setting) == is_same_route(request.transfer, own.reservation.transfer)
  }
}

// A kept stream is one of the device's own, so it's enough to check the routes of the others.
proof fn requests_decide_route(
  bus: Timetable,
  streams: [Stream],
  kept: EndpointSet,
  requests: [Request],
) {
  require is_setting(streams), is_plan(bus.devices, streams, kept, requests)
  require streams[0].transfer.address < bus.devices.size

  spec setting = bus.devices[streams[0].transfer.address].new_setting()
  claim mixes_routes(bus.devices, streams) == not are_on_route(requests, setting)

  prove share_route(setting, setting)
  prove every request in requests {
    any each in streams { each.transfer == request.transfer }
  } by {
    prove is_requested(requests, request.transfer.endpoint)
  }

  prove every each in streams {
    (any request in requests { request.transfer == each.transfer })
      or any own in setting { own.reservation.transfer == each.transfer }
  } by {
    prove has_endpoint(streams, each.transfer.endpoint)
    prove each.previous(bus.devices) == entry_at(setting, each.transfer.endpoint)
  }
}

// `start` is the timetable as the call found it, and `earlier` has finished its switches.
proof fn setting_is_granted(
  start: Timetable,
  earlier: Timetable,
  later: Timetable,
  streams: [Stream],
  kept: EndpointSet,
  requests: [Request],
  grant: Grant,
) {
  require is_setting(streams)

  spec address = streams[0].transfer.address
  spec period = 1 << later.versions.edit_of(grant.version).cue.level

  require address < earlier.devices.size, address < later.devices.size
  require every endpoint: Endpoint {
    earlier.booking(address, endpoint) == start.booking(address, endpoint)
  }

  require is_plan(earlier.devices, streams, kept, requests)
  require is_outcome(
    later.devices[address].new_setting(),
    earlier.devices[address].new_setting(),
    kept,
    requests,
    grant.version,
  )
  require every each in requests { each.longer_period() <= period }
  require period == 1 or any each in requests { each.longer_period() == period }
  require grant.version == later.versions.latest, grant.reservations.size == streams.size
  require every at, each in streams {
    later.booking(address, each.transfer.endpoint)?.reservation == grant.reservations[at]
  }

  claim later.has_configured(start, streams, grant)

  prove every at, each in streams {
    later.has_stream(start, each, grant.reservations[at], grant.version)
      and 1 <= each.waits_for(start.devices) <= period
  } by {
    prove each.previous(start.devices) == each.previous(earlier.devices)
    prove has_endpoint(streams, each.transfer.endpoint)
    if requests.first_where(request => request.transfer.endpoint == each.transfer.endpoint)
        is some(request) {
      prove request.is_for(each, earlier.devices)
      prove each.waits_for(start.devices) == request.longer_period()
    } else {
      prove kept[each.transfer.endpoint] and each.is_kept(start.devices)
    }
  }

  if requests.first_where(request => request.longer_period() == period) is some(longest) {
    prove is_requested(requests, longest.transfer.endpoint)
      and has_endpoint(streams, longest.transfer.endpoint)
    prove every each in streams {
      if each.transfer.endpoint == longest.transfer.endpoint {
        each.waits_for(start.devices) == period
      }
    } by {
      prove each.previous(start.devices) == each.previous(earlier.devices)
      prove longest.is_for(each, earlier.devices)
    }
  }
}
