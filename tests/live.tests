// Makes random requests while the controller is running. Each answer is compared with a plain
// model, and what the controller really did is then checked against the rules.

import random
import ../hardware { Controller }
import ../simulator
import ../timetable {
  Config, FullFrame, Refusal, Reservation, Shortage, Timetable, Transfer, Version,
}
import ./restless { Pace, Restless }

// Each run provides its own. This one only tells the helpers below which fake the port has.
with Controller = Restless.new(0, 1, :steady, 0)

// A reservation, and the frames in which it has to run. `admission` tells a device from one that
// had the same address earlier.
data Stint {
  admission: Int,
  reservation: Reservation,
  from: Int,
  until: Int = Int.max_value(),
  // The longer period of the change that ends it.
  alignment: Int = 1,
  holds_time: Bool = true,
  descriptor: Recovery = :in_use,
}

// How far a descriptor has to have got on its way back. The numbers are frames.
type Recovery = in_use | removed_in(Int) | reclaimed_in(Int) | back

// The plain model is a list of all that has been granted. It works out when each edit takes effect
// from that device's own calls, and never from what the controller was told.
type Model {
  config: Config,
  stints: List<Stint> = [],
  // For each version, the frame in which its edit takes effect.
  starts: List<Int> = [-1],
}

fn is_due(reservation: Reservation, frame: Int) -> Bool {
  frame % reservation.period == reservation.phase
}

fn Stint.address(self) -> u16 { @reservation.transfer.address }

// Where the device's latest grant is, unless it has left.
fn Model.find(self, address: u16) -> Int? {
  @stints.find_where(stint => stint.address() == address and stint.descriptor is :in_use)
}

// The time in each frame, leaving out the device at this address. Each other device holds the
// longest of its turns there.
fn Model.times_without(self, address: u16?) -> List<Int> {
  held = @stints.filter(stint => stint.holds_time and stint.address() != address)
  devices = held.group_by(stint => stint.address()).values()
  List.filled_by(@config.frames, frame => devices.sum(own => longest_turn(own, frame)))
}

fn longest_turn(stints: [Stint], frame: Int) -> Int {
  var longest = 0
  for stint in stints {
    if is_due(stint.reservation, frame) {
      longest = max(longest, stint.reservation.transfer.time())
    }
  }

  longest
}

// Follows a call that was made when the next frame was `called_before`. It has to have freed the
// old time of each change that had taken effect. One that took effect during the call goes by when
// the driver looked.
fn Model.finish_changes(edit self, called_before: Int) {
  for edit stint in @stints {
    looked_before = Controller.asked_before[u32(stint.alignment).trailing_zeros()]
    if stint.until < max(called_before, looked_before) { stint.holds_time = false }
  }
}

fn Model.is_waiting(self, address: u16) -> Bool {
  @stints.count(stint => stint.holds_time and stint.address() == address) > 1
}

fn busiest(times: [Int], period: Int, phase: Int) -> Int {
  var most = 0
  for frame in phase..times.size by period { most = max(most, times[frame]) }
  most
}

// The phases that a request may be given: the lightest that have room, and are in step if any are.
fn Model.best_phases(self, transfer: Transfer, period: Int) -> List<Int> {
  times = @times_without(transfer.address)
  var phases = List.filled_by(period, phase => phase)
  phases.retain(phase => busiest(times, period, phase) + transfer.time() <= @config.budget)
  if @find(transfer.address) is some(at) {
    before = @stints[at].reservation
    shorter = min(period, before.period)
    in_step = phases.filter(phase => phase % shorter == before.phase % shorter)
    if not in_step.is_empty() { phases = in_step }
  }

  least = phases.map(phase => busiest(times, period, phase)).min()
  phases.filter(phase => busiest(times, period, phase) == least)
}

// Ties go in the order 0, 4, 2, 6, 1 and so on, which is that of the phases' bits read backward.
fn tie_rank(phase: Int) -> u32 { u32(phase).reverse_bits() }

fn Model.shortage(self, transfer: Transfer) -> Shortage {
  var frames = List<FullFrame>()
  for frame, time in @times_without(transfer.address) {
    if time + transfer.time() > @config.budget {
      frames.push(FullFrame { frame, free: @config.budget - time })
    }
  }

  Shortage { needed: transfer.time(), frames }
}

// Records an edit whose call has just returned, and gives the frame in which it takes effect. It
// can't be sooner, since the controller doesn't move after a call's last step, which publishes it.
fn Model.record(edit self, version: Version, alignment: Int = 1) -> Int {
  expect Int(version) == @starts.size
  start = Controller.next_frame().round_up(alignment)
  @starts.push(start)
  start
}

// Has the device join, or change if it has joined already.
fn request(edit bus: Timetable, edit model: Model, transfer: Transfer, period: Int) {
  known = model.find(transfer.address)
  next_frame = Controller.next_frame()
  reservation = {
    if known is none { bus.join(transfer, period) } else { bus.change(transfer, period) }
  } catch refusal {
    model.finish_changes(next_frame)
    if model.is_waiting(transfer.address) {
      expect refusal is :change_waiting
    } else if model.best_phases(transfer, period).is_empty() {
      expect refusal == Refusal.too_full(model.shortage(transfer))
    } else {
      expect refusal is :no_descriptor and bus.free_descriptors() == 0
    }

    return
  }

  model.finish_changes(next_frame)
  phases = model.best_phases(transfer, period)
  expect not model.is_waiting(transfer.address)
  expect reservation.transfer == transfer and reservation.period == period
  expect reservation.phase == phases.min_by(phase => tie_rank(phase))
  if known is some(at) {
    earlier = model.stints[at]
    alignment = max(earlier.reservation.period, period)
    from = model.record(reservation.version, alignment)
    model.stints[at] = Stint {
      ..earlier,
      until: from,
      alignment,
      holds_time: alignment > 1,
      descriptor: :removed_in(from),
    }

    model.stints.push(Stint { admission: earlier.admission, reservation, from })
  } else {
    from = model.record(reservation.version)
    model.stints.push(Stint { admission: model.stints.size, reservation, from })
  }
}

fn leave(edit bus: Timetable, edit model: Model, address: u16) {
  next_frame = Controller.next_frame()
  if model.find(address) is none {
    expect bus.leave(address) fails :not_joined
    model.finish_changes(next_frame)
    return
  }

  end = model.record(bus.leave(address))
  model.finish_changes(next_frame)
  for edit stint in model.stints {
    if stint.address() != address or not stint.holds_time { continue }
    stint.until = min(stint.until, end)
    stint.holds_time = false
    stint.descriptor = :removed_in(end)
    model.starts[Int(stint.reservation.version)] = min(stint.from, end)
  }
}

// Once its removal has taken effect, a descriptor is back after two calls in different frames.
fn reclaim(edit bus: Timetable, edit model: Model) {
  (next_frame, finished) = (Controller.next_frame(), Controller.log.size)
  bus.reclaim()
  model.finish_changes(next_frame)
  for edit stint in model.stints {
    stint.descriptor = match stint.descriptor {
      :removed_in(frame) if frame < next_frame => :reclaimed_in(Controller.log.size)
      :reclaimed_in(frame) if frame < finished => :back
      else => continue
    }
  }

  out = model.stints.count(stint => stint.descriptor is not :back)
  expect bus.free_descriptors() >= Int(model.config.descriptors) - out
}

fn random_transfer(edit rng: random.Rng, address: u16) -> Transfer {
  hubs = u8(rng.below(3))
  match rng.below(3) {
    0 => Transfer { address, speed: :low, bytes: u16(rng.below(9)), hubs }
    1 => Transfer { address, speed: :full, bytes: u16(rng.below(1024)), hubs }
    else => Transfer { address, speed: :high, bytes: u16(rng.below(4) * 10_000), hubs }
  }
}

fn expect_same_books(bus: Timetable, model: Model) {
  expect bus.frame_times() == model.times_without(none)
  for address in u16(0)..u16(model.config.addresses) {
    expect bus.reservation(address) == model.find(address).map(at => model.stints[at].reservation)
  }
}

// The controller may begin the edit's frame during the call, and then either answer is right.
fn expect_true_answer(bus: Timetable, model: Model, version: Int) {
  start = model.starts.get(version) else Int.max_value()
  had_started = start < Controller.next_frame()
  answer = bus.has_taken_effect(u64(version))
  expect answer == had_started or answer == (start < Controller.next_frame())
}

// Each frame keeps to its budget, and has just the turns of the stints that are running and due.
fn expect_sound_frames(log: [simulator.Frame], model: Model) {
  for now, frame in log {
    expect frame.time() <= model.config.budget
    due = model.stints.filter(
      each => each.from <= now < each.until and is_due(each.reservation, now)
    )
    expect frame.transfers.sorted_by(transfer => transfer.address)
      == due.map(stint => stint.reservation.transfer).sorted_by(transfer => transfer.address)
  }
}

// Follows each device as it would see things, with no thought of phases. Whenever one of its
// periods begins, that has to hold exactly one visit and end as the next begins, unless the device
// leaves.
fn expect_one_visit_a_period(log: [simulator.Frame], model: Model) {
  departures = Map.of(model.stints, stint => (stint.admission, min(stint.until, log.size)))
  var period_ends = Map<Int, Int>()
  for stint in model.stints {
    period = stint.reservation.period
    for now in stint.from.round_up(period)..min(stint.until, log.size) by period {
      if period_ends.put(stint.admission, now + period) is some(end) { expect now == end }
      if now + period > departures[stint.admission] { continue }

      frames = log[now..now + period]
      expect frames.sum(frame => frame.transfers.count(each => each.address == stint.address()))
        == 1
    }
  }
}

// Makes this many random moves on a bus with 2^level frames, and checks all that comes of them.
fn run_traffic(level: Int, addresses: Int, spares: Int, pace: Pace, moves: Int, seed: u64) {
  config = Config { frames: 1 << level, addresses, descriptors: u32(addresses + spares) }
  var controller = Restless.new(config.memory_words(), config.frames, pace, seed)
  var model = Model { config }, rng = random.new(~seed)
  with Controller = edit controller {
    var bus = Timetable.new(config)
    for _ in 0..moves {
      address = u16(rng.below(addresses))
      match rng.below(9) {
        0 | 1 => leave(edit bus, edit model, address)
        2 => reclaim(edit bus, edit model)
        // Without a pause, a change of a long period would never take effect.
        3 => Controller.run_frames(rng.below(2 << rng.below(level + 1)))
        else => request(
          edit bus,
          edit model,
          random_transfer(edit rng, address),
          1 << rng.below(level + 1),
        )
      }

      expect_same_books(bus, model)

      // These are any version at all, and one of the last few, up to one that hasn't been given.
      versions = model.starts.size
      expect_true_answer(bus, model, rng.below(versions))
      expect_true_answer(bus, model, versions - rng.below(min(versions, 6)))
    }

    // Everything takes effect within one pass of the frame list, and no descriptor is lost.
    Controller.run_frames(config.frames + 1)
    for version, _ in model.starts { expect bus.has_taken_effect(u64(version)) }
    for _ in 0..2 {
      bus.reclaim()
      Controller.run_frames(config.frames)
    }

    devices = model.stints.count(stint => stint.descriptor is :in_use)
    expect bus.free_descriptors() == Int(config.descriptors) - devices
  }

  expect_sound_frames(controller.log, model)
  expect_one_visit_a_period(controller.log, model)
}

type Level = Int where 0 <= it <= 4
type Addresses = Int where 1 <= it <= 8
type Spares = Int where 0 <= it <= 5

test "the rules hold while devices join, change and leave during traffic" (
  seed: u64,
  level: Level,
  addresses: Addresses,
  spares: Spares,
  pace: Pace,
) {
  run_traffic(level, addresses, spares, pace, 225, seed)
}

// These runs are too slow for there to be many of them.
test "the rules hold during traffic on each longer frame list" {
  set_time_limit(120s)
  level = each(5..16)
  run_traffic(level, 8, each(2, 24), each(Pace.all), 225, u64(level))
}
