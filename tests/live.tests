// Makes random requests while the controller is running. Each answer is compared with a plain
// model, and what the controller really did is then checked against the rules.

import random
import ../hardware { Controller }
import ../simulator
import ../timetable {
  BusyFrame, Config, Endpoint, FrameTime, FullFrame, Grant, Overload, Refusal, Reservation,
  Shortage, Speed, Stream, Timetable, Transfer, Version,
}
import ./restless { Pace, Restless }

// Each run provides its own. This one only tells the helpers below which fake the port has.
with Controller = Restless.new(0, 1, :steady, 0)

// A reservation, and the frames in which it has to run. `admission` tells a stream from one that
// had the same address and endpoint earlier, and was dropped or left.
data Stint {
  admission: Int,
  reservation: Reservation,
  from: Int,
  until: Int = Int.max_value(),
  // The edit that ends it takes effect at a multiple of this.
  alignment: Int = 1,
  holds_time: Bool = true,
  descriptor: Recovery = :in_use,
}

// How far a descriptor has to have got on its way back. The numbers are frames.
type Recovery = in_use | removed_in(Int) | reclaimed_in(Int) | back

// The plain model is a list of all that has been granted. It works out when each edit takes effect
// from that device's own calls, and never from what the controller was told.
type Model {
  config: Config,
  stints: List<Stint> = [],
  // What each device had before its latest grant.
  old_settings: Map<u16, List<Stint>> = Map(),
  // For each version, the frame in which its edit takes effect.
  starts: List<Int> = [-1],
  // Each earlier budget, and the first frame that it didn't apply to.
  old_budgets: List<(FrameTime, Int)> = [],
}

fn is_due(reservation: Reservation, frame: Int) -> Bool {
  frame % reservation.period == reservation.phase
}

fn Stint.address(self) -> u16 { @reservation.transfer.address }

fn stream_of(transfer: Transfer) -> (u16, Endpoint) { (transfer.address, transfer.endpoint) }

data Route { speed: Speed, hubs: u8 }

fn route_of(transfer: Transfer) -> Route { Route { speed: transfer.speed, hubs: transfer.hubs } }

fn Stint.route(self) -> Route { route_of(@reservation.transfer) }

// The stints of a device's latest setting, unless it has left.
fn Model.setting(self, address: u16) -> List<Stint> {
  @stints.filter(stint => stint.address() == address and stint.descriptor is :in_use)
}

fn at_endpoint(setting: [Stint], endpoint: Endpoint) -> Stint? {
  setting.first_where(stint => stint.reservation.transfer.endpoint == endpoint)
}

fn add_turn(edit times: [Int], reservation: Reservation) {
  time = reservation.transfer.time()
  for frame in reservation.phase..times.size by reservation.period { times[frame] += time }
}

// The time in each frame, leaving out the device at this address. Each other device holds the
// larger of its latest setting's total and, while that waits, its old one's.
fn Model.times_without(self, address: u16?) -> List<Int> {
  var times = List.filled(@config.frames, 0)
  for other in u16(0)..u16(@config.addresses) {
    if other == address { continue }
    var with_old = copy times
    for stint in @setting(other) { add_turn(edit times, stint.reservation) }
    if not @is_waiting(other) { continue }

    for stint in @old_settings[other] { add_turn(edit with_old, stint.reservation) }
    for frame, time in with_old { times[frame] = max(times[frame], time) }
  }

  times
}

// Follows a call that was made when the next frame was `called_before`. It has to have freed the
// old time of each switch that had taken effect. One that took effect during the call goes by when
// the driver looked.
fn Model.finish_switches(edit self, called_before: Int) {
  for edit stint in @stints {
    looked_before = Controller.asked_before[u32(stint.alignment).trailing_zeros()]
    if stint.until < max(called_before, looked_before) { stint.holds_time = false }
  }
}

fn Model.is_waiting(self, address: u16) -> Bool {
  @stints.any(
    stint => stint.holds_time and stint.address() == address and stint.descriptor is not :in_use
  )
}

fn busiest(times: [Int], period: Int, phase: Int) -> Int {
  var most = 0
  for frame in phase..times.size by period { most = max(most, times[frame]) }
  most
}

// The lightest phase that has room, and is in step with the replaced stream if any such is.
fn Model.best_phase(self, times: [Int], stream: Stream, replaced: Reservation?) -> Int? {
  Stream { transfer, period } = stream
  var phases = List.filled_by(period, phase => phase)
  phases.retain(phase => busiest(times, period, phase) + transfer.time() <= @config.budget)
  if replaced is some(before) {
    shorter = min(period, before.period)
    in_step = phases.filter(phase => phase % shorter == before.phase % shorter)
    if not in_step.is_empty() { phases = in_step }
  }

  phases.min_by(phase => (busiest(times, period, phase), tie_rank(phase)))
}

// Ties go in the order 0, 4, 2, 6, 1 and so on, which is that of the phases' bits read backward.
fn tie_rank(phase: Int) -> u32 { u32(phase).reverse_bits() }

fn Model.shortage(self, times: [Int], transfer: Transfer) -> Shortage {
  var frames = List<FullFrame>()
  for frame, time in times {
    if time + transfer.time() > @config.budget {
      frames.push(FullFrame { frame, free: @config.budget - time })
    }
  }

  Shortage { endpoint: transfer.endpoint, needed: transfer.time(), frames }
}

// What a device should be told if it asks for this setting. A change is a setting too, but its
// stream is replaced even by an equal one. This leaves out the need for descriptors.
fn Model.plan(self, streams: [Stream], changed: Endpoint?) -> Grant fails Refusal {
  address = streams[0].transfer.address
  (before, version) = (@setting(address), u64(@starts.size))
  routes = before.map(stint => stint.route()) + streams.map(each => route_of(each.transfer))
  if Set.of(routes).size > 1 { fail :bad_route }
  if @is_waiting(address) { fail :change_waiting }

  var times = @times_without(address), granted = Map<Endpoint, Reservation>()
  for stint in before {
    Reservation { transfer, period, .. } = stint.reservation
    if streams.has(Stream { transfer, period }) and transfer.endpoint != changed {
      granted[transfer.endpoint] = stint.reservation
      add_turn(edit times, stint.reservation)
    }
  }

  // Each sort is stable, so the last counts for most.
  var rest = streams.filter(each => not granted.has(each.transfer.endpoint))
  rest.sort_by(each => each.transfer.endpoint)
  rest.sort_with((a, b) => a.transfer.time() > b.transfer.time())
  rest.sort_by(each => min(each.period, 2))
  for stream in rest {
    Stream { transfer, period } = stream
    replaced = at_endpoint(before, transfer.endpoint)?.reservation
    phase = @best_phase(times, stream, replaced) else fail :too_full(@shortage(times, transfer))
    granted[transfer.endpoint] = Reservation { transfer, period, phase, version }
    add_turn(edit times, granted[transfer.endpoint])
  }

  Grant { reservations: streams.map(each => granted[each.transfer.endpoint]), version }
}

// Records an edit whose call has just returned, and gives the frame in which it takes effect. It
// can't be sooner, since the controller doesn't move after a call's last step, which publishes it.
fn Model.record(edit self, version: Version, alignment: Int = 1) -> Int {
  expect Int(version) == @starts.size
  start = Controller.next_frame().round_up(alignment)
  @starts.push(start)
  start
}

// Follows a grant whose call has just returned.
fn Model.switch(edit self, address: u16, grant: Grant) {
  before = @setting(address)
  fresh = grant.reservations.filter(each => each.version == grant.version)
  var alignment = 1
  for reservation in fresh {
    if at_endpoint(before, reservation.transfer.endpoint) is some(replaced) {
      alignment = max(alignment, max(replaced.reservation.period, reservation.period))
    }
  }

  from = @record(grant.version, alignment)
  for edit stint in @stints {
    if before.has(stint) and not grant.reservations.has(stint.reservation) {
      stint = Stint {
        ..stint,
        until: from,
        alignment,
        holds_time: alignment > 1,
        descriptor: :removed_in(from),
      }
    }
  }

  for reservation in fresh {
    admission = at_endpoint(before, reservation.transfer.endpoint)?.admission else @stints.size
    @stints.push(Stint { admission, reservation, from })
  }

  @old_settings[address] = before
}

// Makes a call that asks for this setting, and compares its answer with the model's.
fn request(
  edit bus: Timetable,
  edit model: Model,
  streams: [Stream],
  changed: Endpoint?,
  call: fn(edit Timetable) -> Grant fails Refusal,
) {
  next_frame = Controller.next_frame()
  grant = call(edit bus) catch refusal {
    model.finish_switches(next_frame)
    planned = model.plan(streams, changed) catch reason {
      expect refusal == reason
      return
    }

    needed = planned.reservations.count(each => each.version == planned.version)
    expect refusal is :no_descriptor and bus.free_descriptors() < needed
    return
  }

  model.finish_switches(next_frame)
  expect grant == model.plan(streams, changed)
  model.switch(streams[0].transfer.address, grant)
}

// Has the device join, or change one of its streams if it has joined already.
fn join_or_change(edit bus: Timetable, edit model: Model, stream: Stream) {
  Stream { transfer, period } = stream
  before = model.setting(transfer.address).map(stint => stint.reservation)
  others = before.filter(each => each.transfer.endpoint != transfer.endpoint)
  streams = others.map(each => Stream { transfer: each.transfer, period: each.period }) + [stream]
  request(edit bus, edit model, streams, transfer.endpoint, (edit driver) => {
    granted = if before.is_empty() {
      driver.join(transfer, period)
    } else {
      driver.change(transfer, period)
    }

    Grant { reservations: others + [granted], version: granted.version }
  })
}

fn leave(edit bus: Timetable, edit model: Model, address: u16) {
  next_frame = Controller.next_frame()
  if model.setting(address).is_empty() {
    expect bus.leave(address) fails :not_joined
    model.finish_switches(next_frame)
    return
  }

  end = model.record(bus.leave(address))
  model.finish_switches(next_frame)
  for edit stint in model.stints {
    if stint.address() != address or not stint.holds_time { continue }
    stint.until = min(stint.until, end)
    stint.holds_time = false
    stint.descriptor = :removed_in(end)
    model.starts[Int(stint.reservation.version)] = min(stint.from, end)
  }
}

fn set_budget(edit bus: Timetable, edit model: Model, budget: FrameTime) {
  next_frame = Controller.next_frame()
  var refusal: Refusal? = none
  bus.set_budget(budget) catch reason { refusal = reason }
  model.finish_switches(next_frame)

  times = model.times_without(none)
  var frames = List.filled_by(times.size, frame => BusyFrame { frame, total: times[frame] })
  frames.retain(each => each.total > budget)
  if frames.is_empty() {
    expect refusal is none
    model.old_budgets.push((model.config.budget, Controller.next_frame()))
    model.config.budget = budget
  } else {
    expect refusal == Refusal.over_budget(Overload { needed: busiest(times, 1, 0), frames })
    expect budget < model.config.budget
  }
}

fn Model.budget_in(self, frame: Int) -> FrameTime {
  @old_budgets.first_where(((_, until)) => frame < until)?.0 else @config.budget
}

// Once its removal has taken effect, a descriptor is back after two calls in different frames.
fn reclaim(edit bus: Timetable, edit model: Model) {
  (next_frame, finished) = (Controller.next_frame(), Controller.log.size)
  bus.reclaim()
  model.finish_switches(next_frame)
  for edit stint in model.stints {
    stint.descriptor = match stint.descriptor {
      :removed_in(frame) if frame < next_frame => :reclaimed_in(Controller.log.size)
      :reclaimed_in(frame) if frame < finished => :back
      else => continue
    }
  }

  out = model.stints.count(stint => stint.descriptor is not :back)
  expect bus.free_descriptors() >= Int(model.config.descriptors) - out
}

fn random_route(edit rng: random.Rng) -> Route {
  Route { speed: Speed.all[rng.below(3)], hubs: u8(rng.below(3)) }
}

// A new device asks for any route, and a joined one nearly always for its own.
fn likely_route(edit rng: random.Rng, before: [Stint]) -> Route {
  if before.is_empty() or rng.below(16) == 0 { random_route(edit rng) } else { before[0].route() }
}

// The stream's bytes are divided by `share`, so that several can fit.
fn random_stream(
  edit rng: random.Rng,
  address: u16,
  endpoint: Endpoint,
  route: Route,
  level: Int,
  share: Int = 1,
) -> Stream {
  Route { speed, hubs } = route
  bytes = match speed {
    :low => rng.below(9)
    :full => rng.below(1024)
    :high => rng.below(4) * 10_000
  }

  transfer = Transfer { address, endpoint, speed, bytes: u16(bytes / share), hubs }
  Stream { transfer, period: 1 << rng.below(level + 1) }
}

// Keeps, replaces or drops each of a device's streams, and adds some, in any order. Now and then,
// one of them has a route of its own.
fn random_setting(edit rng: random.Rng, before: [Stint], address: u16, level: Int) -> List<Stream> {
  (route, share) = (likely_route(edit rng, before), 1 << rng.below(5))
  var streams = List<Stream>()
  while streams.is_empty() {
    for endpoint in u8(0)..16 {
      var stream = random_stream(edit rng, address, endpoint, route, level, share)
      if at_endpoint(before, endpoint) is some(stint) {
        if rng.below(4) == 0 { continue }
        if rng.below(2) == 0 { stream.transfer = stint.reservation.transfer }
        if rng.below(3) > 0 { stream.period = stint.reservation.period }
      } else if rng.below(32) >= share {
        continue
      }

      streams.insert(rng.below(streams.size + 1), stream)
    }
  }

  if rng.below(16) == 0 {
    edit stray = streams[rng.below(streams.size)]
    other = random_route(edit rng)
    stray = random_stream(edit rng, address, stray.transfer.endpoint, other, level, share)
  }

  streams
}

// It's the highest there is, any at all, or within a nanosecond of some frame's total.
fn random_budget(edit rng: random.Rng, times: [Int]) -> FrameTime {
  total = match rng.below(4) {
    0 => return hardware.frame_nanoseconds
    1 => return rng.below(hardware.frame_nanoseconds)
    2 => times[rng.below(times.size)]
    else => busiest(times, 1, 0)
  }

  FrameTime.of(total + rng.below(3) - 1) else total
}

fn expect_same_books(bus: Timetable, model: Model) {
  expect bus.config == model.config
  expect bus.frame_times() == model.times_without(none)
  for address in u16(0)..u16(model.config.addresses) {
    setting = model.setting(address)
    for endpoint in u8(0)..16 {
      expect bus.reservation(address, endpoint) == at_endpoint(setting, endpoint)?.reservation
    }
  }
}

// The controller may begin the edit's frame during the call, and then either answer is right.
fn expect_true_answer(bus: Timetable, model: Model, version: Int) {
  start = model.starts.get(version) else Int.max_value()
  had_started = start < Controller.next_frame()
  answer = bus.has_taken_effect(u64(version))
  expect answer == had_started or answer == (start < Controller.next_frame())
}

// Each frame keeps to its budget, and has just the turns of the stints that are running and due. So
// it never has part of a setting.
fn expect_sound_frames(log: [simulator.Frame], model: Model) {
  for now, frame in log {
    expect frame.time() <= model.budget_in(now)
    due = model.stints.filter(
      each => each.from <= now < each.until and is_due(each.reservation, now)
    )
    expect frame.transfers.sorted_by(stream_of)
      == due.map(stint => stint.reservation.transfer).sorted_by(stream_of)
  }
}

// Follows each stream as it would see things, with no thought of phases. Whenever one of its
// periods begins, that has to hold exactly one visit and end as the next begins, unless it's
// dropped or its device leaves.
fn expect_one_visit_a_period(log: [simulator.Frame], model: Model) {
  departures = Map.of(model.stints, stint => (stint.admission, min(stint.until, log.size)))
  var period_ends = Map<Int, Int>()
  for stint in model.stints {
    (period, stream) = (stint.reservation.period, stream_of(stint.reservation.transfer))
    for now in stint.from.round_up(period)..min(stint.until, log.size) by period {
      if period_ends.put(stint.admission, now + period) is some(end) { expect now == end }
      if now + period > departures[stint.admission] { continue }

      frames = log[now..now + period]
      expect frames.sum(frame => frame.transfers.count(each => stream_of(each) == stream)) == 1
    }
  }
}

// A moving budget is set between some of the other moves.
type Budget = fixed | moving

// Makes this many random moves on a bus with 2^level frames, and checks all that comes of them.
fn run_traffic(
  level: Int,
  addresses: Int,
  spares: Int,
  pace: Pace,
  budget: Budget,
  moves: Int,
  seed: u64,
) {
  config = Config { frames: 1 << level, addresses, descriptors: u32(addresses + spares) }
  var controller = Restless.new(config.memory_words(), config.frames, pace, seed)
  var model = Model { config }, rng = random.new(~seed)
  with Controller = edit controller {
    var bus = Timetable.new(config)
    for _ in 0..moves {
      if budget is :moving and rng.below(4) == 0 {
        set_budget(edit bus, edit model, random_budget(edit rng, model.times_without(none)))
        expect_same_books(bus, model)
      }

      address = u16(rng.below(addresses))
      before = model.setting(address)
      match rng.below(12) {
        0 | 1 => leave(edit bus, edit model, address)
        2 => reclaim(edit bus, edit model)
        // Without a pause, a change of a long period would never take effect.
        3 => Controller.run_frames(rng.below(2 << rng.below(level + 1)))
        4..=8 => {
          endpoint = rng.choice(before)?.reservation.transfer.endpoint else u8(rng.below(16))
          route = likely_route(edit rng, before)
          stream = random_stream(edit rng, address, endpoint, route, level)
          join_or_change(edit bus, edit model, stream)
        }
        else => {
          streams = random_setting(edit rng, before, address, level)
          request(edit bus, edit model, streams, none, (edit driver) => driver.configure(streams))
        }
      }

      expect_same_books(bus, model)

      // These are any version at all, and one of the last few, up to one that hasn't been given.
      versions = model.starts.size
      expect_true_answer(bus, model, rng.below(versions))
      expect_true_answer(bus, model, versions - rng.below(min(versions, 6)))
    }

    // Everything takes effect within one pass of the frame list, and no descriptor is lost.
    Controller.run_frames(config.frames + 1)
    for version, _ in model.starts { expect bus.has_taken_effect(u64(version)) }
    for _ in 0..2 {
      bus.reclaim()
      Controller.run_frames(config.frames)
    }

    in_use = model.stints.count(stint => stint.descriptor is :in_use)
    expect bus.free_descriptors() == Int(config.descriptors) - in_use
  }

  expect_sound_frames(controller.log, model)
  expect_one_visit_a_period(controller.log, model)
}

type Level = Int where 0 <= it <= 4
type Addresses = Int where 1 <= it <= 8
type Spares = Int where 0 <= it <= 5
type Doublings = Int where 0 <= it <= 4

test "the rules hold while devices join, change and leave during traffic" (
  seed: u64,
  level: Level,
  addresses: Addresses,
  spares: Spares,
  doublings: Doublings,
  pace: Pace,
) {
  set_time_limit(120s)
  for budget in Budget.all {
    run_traffic(level, addresses, spares << doublings, pace, budget, 300, seed)
  }
}

// These runs are too slow for there to be many of them.
test "the rules hold during traffic on each longer frame list" {
  set_time_limit(120s)
  level = each(5..16)
  run_traffic(level, 8, each(2, 64), each(Pace.all), each(Budget.all), 300, u64(level))
}
