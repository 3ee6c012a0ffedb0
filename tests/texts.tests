// A refusal's text has to be true whenever it's given. Every call here is made between frames.

import random
import ../hardware { Controller }
import ../simulator { Simulator }
import ../timetable {
  Address, Config, Endpoint, Refusal, Reservation, Speed, Stream, Timetable, Transfer,
}
import ./helpers { camera_bus, moving, setting, short }

with Controller = Simulator.new(Config {}.memory_words())

test "a joined device that names an unused endpoint isn't just told that it hasn't joined" {
  var bus = camera_bus()
  expect bus.change(moving(1, 0, 50), 1) fails :not_joined
  expect bus.change(moving(9, 0, 50), 1) fails :not_joined
  expect bus.leave(9) fails :not_joined
  expect "{Refusal.not_joined}" == "the device hasn't joined, or has no stream at that endpoint"
}

test "a setting that needs two descriptors isn't told that none is free" {
  var bus = camera_bus(Config { ..short, descriptors: 3 })
  expect bus.configure(setting(1, [(1, 500, 2), (2, 400, 1)])) fails :no_descriptor
  expect "{Refusal.no_descriptor}"
    == "too few descriptors are free: each added or replaced stream needs one"
  expect bus.free_descriptors() == 1
  expect bus.configure(setting(1, [(1, 500, 2), (2, 100, 1)])).version == 2
}

type Call = join | change | configure | leave

// A join or a change has one stream, and a leave has none.
data Request { call: Call, address: Address, streams: List<Stream> }

// Each part of it is sometimes wrong.
fn random_request(edit rng: random.Rng, config: Config) -> Request {
  (call, address) = (Call.all[rng.below(4)], u16(rng.below(config.addresses + 1)))
  count = match call {
    :join | :change => 1
    :configure => rng.below(4)
    :leave => 0
  }

  streams = List.filled_by(count, _ => {
    speed: Speed = if rng.below(8) == 0 { :high } else { :full }
    hubs: u8 = if rng.below(8) == 0 { 1 } else { 0 }
    transfer = Transfer { address, endpoint: Endpoint(rng.below(4)), speed, bytes: 8, hubs }
    Stream { transfer, period: [1, 2, 3, 4, 8, 16][rng.below(6)] }
  })

  Request { call, address, streams }
}

fn Request.send(self, edit bus: Timetable) {
  match @call {
    :join => _ = bus.join(@streams[0].transfer, @streams[0].period)
    :change => _ = bus.change(@streams[0].transfer, @streams[0].period)
    :configure => _ = bus.configure(@streams)
    :leave => _ = bus.leave(@address)
  }
}

fn Request.added_or_replaced(self, own: [Reservation]) -> Int {
  if @call is not :configure { return @streams.size }
  had = own.map(each => Stream { transfer: each.transfer, period: each.period })
  @streams.count(each => not had.has(each))
}

// Takes a refusal's text at its word. It goes by the text and not the reason, so a text that's new
// or reworded has to be given its meaning here.
fn is_true(text: Str, request: Request, bus: Timetable) -> Bool {
  Request { address, streams, .. } = request
  own = List.filled_by(16, n => Endpoint(n)).filter_map(each => bus.reservation(address, each))
  endpoints = Set.of(streams.map(each => each.transfer.endpoint))
  match text {
    "too few descriptors are free: each added or replaced stream needs one" =>
      bus.free_descriptors() < request.added_or_replaced(own)
    "the period isn't a power of two from 1 to Config.frames" =>
      streams.any(each => not each.period.is_power_of_two() or each.period > bus.config.frames)
    "the address isn't below Config.addresses" => address >= bus.config.addresses
    "a device with that address has already joined" => not own.is_empty()
    "the device hasn't joined, or has no stream at that endpoint" => own.is_empty()
      or (streams is [only] and bus.reservation(address, only.transfer.endpoint) is none)
    "the device's last change hasn't taken effect yet" =>
      own.any(each => not bus.has_taken_effect(each.version))
    "the setting has no streams, more than one address, or an endpoint twice" =>
      request.call is :configure and (streams.is_empty() or endpoints.size < streams.size)
    "a device has one speed and one count of hubs until it leaves" => {
      transfers = own.map(each => each.transfer) + streams.map(each => each.transfer)
      Set.of(transfers.map(each => (each.speed, each.hubs))).size > 1
    }
    else => false
  }
}

// The turns are too short to fill a frame. A text about time is made from its refusal's numbers,
// and has tests of its own.
test "each refusal's text is true of the request and the bus" (seed: u64) {
  var bus = Timetable.new(Config { ..short, addresses: 3, descriptors: 5 }), rng = random.new(seed)
  var texts = Set<Text>()
  while texts.size < 8 or Controller.frame() < 100 {
    // Every text has come up long before this.
    expect Controller.frame() < 100_000
    if rng.below(4) == 0 { _ = Controller.run_frame() }

    request = random_request(edit rng, bus.config)
    request.send(edit bus) catch refusal {
      if not is_true("{refusal}", request, bus) { panic("\"{refusal}\" is false of {request}") }
      texts.add("{refusal}")
    }
  }
}
