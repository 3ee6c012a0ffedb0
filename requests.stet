// Checks what a caller asks for, and plans it: which of the device's streams are kept, and which
// have to be placed, in what order.

part of timetable

// A stream that needs a phase and a descriptor, and the slot of any stream that it replaces.
type Request { transfer: Transfer, period: Period, replaced: Slot? }

// Whether each endpoint is in the set.
type EndpointSet = [Bool; 16]

const no_endpoints: EndpointSet = [false; 16]
const all_endpoints: EndpointSet = [true; 16]

fn Timetable.check_address(self, address: Address) fails Refusal {
  if address >= @devices.size { fail :bad_address }
}

fn Timetable.checked_period(self, period: Int) -> Period fails Refusal {
  if period > @config.frames { fail :bad_period }
  Period.of(period) else fail :bad_period
}

// The device that a setting is for. It's none if the streams don't make up a setting.
fn address_of(streams: [Stream]) -> Address? {
  claim result == if is_setting(streams) { streams[0].transfer.address } else { none }

  address = (try streams.first()).transfer.address
  var seen = no_endpoints
  for stream in streams {
    if stream.transfer.address != address or seen[stream.transfer.endpoint] { return none }
    seen[stream.transfer.endpoint] = true
  }

  address
}

// Finds the endpoints that a setting keeps, and puts its other streams in the order of placing.
fn Timetable.differences(self, streams: [Stream]) -> (EndpointSet, List<Request>) fails Refusal {
  proved require is_setting(streams)
  claim succeeds == every each in streams { @config.allows(each.period) }
  claim if fails refusal { refusal is :bad_period }
  claim if succeeds {
    is_plan(@devices, streams, result.0, result.1)
      and are_in_order(result.1)
      and are_apart(result.1, streams[0].transfer.address, result.0)
  }

  var kept = no_endpoints, requests = List<Request>()
  for done, stream in streams {
    invariant is_plan(@devices, streams[..done], kept, requests)
    invariant are_apart(requests, streams[0].transfer.address, kept)

    (transfer, period) = (stream.transfer, @checked_period(stream.period))
    previous = @reservation(transfer.address, transfer.endpoint)
    if previous?.transfer == transfer and previous?.period == period {
      proof plan_keeps_next(@devices, streams, done, kept, requests)
      kept[transfer.endpoint] = true
    } else {
      request = Request { transfer, period, replaced: previous?.slot() }
      proof plan_requests_next(@devices, streams, done, kept, requests, request)
      requests.push(request)
    }
  }

  spec unsorted = requests
  requests.sort_by(request => request.rank())
  proof plan_survives_sorting(
    @devices,
    streams,
    streams[0].transfer.address,
    kept,
    unsorted,
    requests,
  )
  (kept, requests)
}

// Period 1 is placed first, as it has no choice of phase. Then longer turns go before shorter ones.
fn Request.rank(self) -> (Bool, Int, Endpoint) {
  (@period > 1, -@transfer.time(), @transfer.endpoint)
}

// The branch whose phases are in step with the replaced stream's.
fn Request.preferred(self) -> Slot {
  old_slot = @replaced else return every_frame
  old_slot.widened_to(min(old_slot.period, @period))
}

// The shortest period that's a multiple of the old and new periods of each replaced stream.
fn common_period(requests: [Request]) -> Period {
  claim every each in requests { each.longer_period() <= result }
  claim result == 1 or any each in requests { each.longer_period() == result }

  var longest: Period = 1
  for request in requests {
    if request.replaced is some(old_slot) {
      longest = max(longest, max(old_slot.period, request.period))
    }
  }

  longest
}
