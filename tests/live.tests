// Makes random requests while the controller is running. Each answer is compared with a plain
// model, and what the controller really did is then checked against the rules.

import random
import ../hardware { Controller }
import ../simulator
import ../timetable {
  Config, FullFrame, Refusal, Reservation, Shortage, Timetable, Transfer, Version,
}
import ./restless { Pace, Restless }

// `admission` tells a device from one that had the same address earlier.
data Admitted { admission: Int, reservation: Reservation }

// An edit may wait for a multiple of `alignment`, and has to be running by the frame `deadline`.
data Wait { alignment: Int, deadline: Int = 0 }

// The plain model is a list of the devices. It keeps the list and the wait that each version had.
type Model {
  config: Config,
  devices: List<Admitted> = [],
  history: List<List<Admitted>> = [[]],
  waits: List<Wait> = [Wait { alignment: 1 }],
}

fn is_due(reservation: Reservation, frame: Int) -> Bool {
  frame % reservation.period == reservation.phase
}

fn Model.find(self, address: u16) -> Int? {
  @devices.find_where(device => device.reservation.transfer.address == address)
}

// The time in each frame, leaving out the device at this address.
fn Model.times_without(self, address: u16?) -> List<Int> {
  others =
    @devices.map(device => device.reservation).filter(each => each.transfer.address != address)
  List.filled_by(@config.frames, frame => {
    others.sum(other => if is_due(other, frame) { other.transfer.time() } else { 0 })
  })
}

fn busiest(times: [Int], period: Int, phase: Int) -> Int {
  var most = 0
  for frame in phase..times.size by period { most = max(most, times[frame]) }
  most
}

// The phases that a request may be given: the lightest that have room, and are in step if any are.
fn Model.best_phases(self, transfer: Transfer, period: Int) -> List<Int> {
  times = @times_without(transfer.address)
  var phases = List.filled_by(period, phase => phase)
  phases.retain(phase => busiest(times, period, phase) + transfer.time() <= @config.budget)
  if @find(transfer.address) is some(at) {
    before = @devices[at].reservation
    shorter = min(period, before.period)
    in_step = phases.filter(phase => phase % shorter == before.phase % shorter)
    if not in_step.is_empty() { phases = in_step }
  }

  least = phases.map(phase => busiest(times, period, phase)).min()
  phases.filter(phase => busiest(times, period, phase) == least)
}

// Ties go in the order 0, 4, 2, 6, 1 and so on, which is that of the phases' bits read backward.
fn tie_rank(phase: Int) -> u32 { u32(phase).reverse_bits() }

fn Model.shortage(self, transfer: Transfer) -> Shortage {
  var frames = List<FullFrame>()
  for frame, time in @times_without(transfer.address) {
    if time + transfer.time() > @config.budget {
      frames.push(FullFrame { frame, free: @config.budget - time })
    }
  }

  Shortage { needed: transfer.time(), frames }
}

fn Model.record(edit self, version: Version, alignment: Int = 1) {
  expect Int(version) == @history.size
  @history.push(@devices)
  @waits.push(Wait { alignment })
}

// The edits after the `running` version all wait together, and no earlier one may hold them up.
fn Model.set_deadlines(edit self, running: Version, frame: Int) {
  edit waiting = @waits[Int(running) + 1..]
  longest = waiting.map(wait => wait.alignment).max() else 1
  for edit wait in waiting { wait.deadline = (frame + 1).round_up(longest) }
}

// Has the device join, or change if it has joined already.
fn request(edit bus: Timetable, edit model: Model, transfer: Transfer, period: Int) {
  known = model.find(transfer.address)
  phases = model.best_phases(transfer, period)
  reservation = {
    if known is none { bus.join(transfer, period) } else { bus.change(transfer, period) }
  } catch refusal {
    if phases.is_empty() {
      expect refusal == Refusal.too_full(model.shortage(transfer))
    } else {
      expect refusal is :no_descriptor and bus.free_descriptors() == 0
    }

    return
  }

  expect reservation.transfer == transfer and reservation.period == period
  expect reservation.phase == phases.min_by(phase => tie_rank(phase))
  if known is some(at) {
    earlier = replace(edit model.devices[at].reservation, reservation)
    model.record(reservation.version, max(earlier.period, period))
  } else {
    model.devices.push(Admitted { admission: model.history.size, reservation })
    model.record(reservation.version)
  }
}

fn leave(edit bus: Timetable, edit model: Model, address: u16) {
  if model.find(address) is some(at) {
    _ = model.devices.remove(at)
    model.record(bus.leave(address))
  } else {
    expect bus.leave(address) fails :not_joined
  }
}

fn random_transfer(edit rng: random.Rng, address: u16) -> Transfer {
  hubs = u8(rng.below(3))
  match rng.below(3) {
    0 => Transfer { address, speed: :low, bytes: u16(rng.below(9)), hubs }
    1 => Transfer { address, speed: :full, bytes: u16(rng.below(1024)), hubs }
    else => Transfer { address, speed: :high, bytes: u16(rng.below(4) * 10_000), hubs }
  }
}

fn expect_same_books(bus: Timetable, model: Model) {
  expect bus.frame_times() == model.times_without(none)
  for address in u16(0)..u16(model.config.addresses) {
    expect bus.reservation(address) == model.find(address).map(at => model.devices[at].reservation)
  }
}

fn expect_no_needless_wait(log: [simulator.Frame], model: Model) {
  for version, wait in model.waits { expect log[wait.deadline].version >= u64(version) }
}

// Each frame keeps to its budget, and visits just the devices that are due in its version.
fn expect_sound_frames(log: [simulator.Frame], model: Model) {
  for frame in log {
    expect frame.time() <= model.config.budget
    due = model.history[Int(frame.version)].filter(
      device => is_due(device.reservation, frame.number)
    )
    expect frame.transfers.sorted_by(transfer => transfer.address)
      == due.map(device => device.reservation.transfer).sorted_by(transfer => transfer.address)
  }
}

// Follows each device as it would see things, with no thought of phases. Whenever one of its
// periods begins, that has to hold exactly one visit and end as the next begins, unless the device
// leaves.
fn expect_one_visit_a_period(log: [simulator.Frame], model: Model) {
  var period_ends = Map<Int, Int>()
  for now, frame in log {
    for device in model.history[Int(frame.version)] {
      period = device.reservation.period
      if period_ends.get(device.admission) is some(end) {
        expect (now % period == 0) == (now == end)
      }

      if now % period != 0 { continue }
      period_ends[device.admission] = now + period

      if now + period > log.size { continue }
      frames = log[now..now + period]
      last_version = model.history[Int(frames[period - 1].version)]
      address = device.reservation.transfer.address
      if last_version.any(each => each.admission == device.admission) {
        expect frames.sum(each => each.transfers.count(transfer => transfer.address == address))
          == 1
      }
    }
  }
}

// Makes this many random moves on a bus with 2^level frames, and checks all that comes of them.
fn run_traffic(level: Int, addresses: Int, spares: Int, pace: Pace, moves: Int, seed: u64) {
  config = Config { frames: 1 << level, addresses, descriptors: u32(addresses + spares) }
  var controller = Restless.new(config.memory_words(), config.frames, pace, seed)
  var model = Model { config }, rng = random.new(~seed)
  with Controller = edit controller {
    var bus = Timetable.new(config)
    for _ in 0..moves {
      address = u16(rng.below(addresses))
      (running, versions) = (Controller.version(), model.history.size)
      match rng.below(9) {
        0 | 1 => leave(edit bus, edit model, address)
        2 => bus.reclaim()
        // Without a pause, a change of a long period would never take effect.
        3 => Controller.run_frames(rng.below(2 << rng.below(level + 1)))
        else => request(
          edit bus,
          edit model,
          random_transfer(edit rng, address),
          1 << rng.below(level + 1),
        )
      }

      if model.history.size > versions { model.set_deadlines(running, Controller.log.size) }
      expect_same_books(bus, model)

      // A missed deadline has to be seen now, before a later edit moves it.
      latest = model.waits.size - 1
      expect Controller.log.size <= model.waits[latest].deadline
        or Int(Controller.version()) == latest

      version = u64(rng.below(versions + 1))
      answer = bus.has_taken_effect(version)
      expect answer == (version <= Controller.version())
    }

    // Everything takes effect within one pass of the frame list, and no descriptor is lost.
    Controller.run_frames(config.frames + 1)
    expect bus.has_taken_effect(u64(model.history.size - 1))
    for _ in 0..2 {
      bus.reclaim()
      Controller.run_frames(config.frames)
    }

    expect bus.free_descriptors() == Int(config.descriptors) - model.devices.size
  }

  expect_sound_frames(controller.log, model)
  expect_one_visit_a_period(controller.log, model)
  expect_no_needless_wait(controller.log, model)
}

type Level = Int where 0 <= it <= 4
type Addresses = Int where 1 <= it <= 8
type Spares = Int where 0 <= it <= 5

test "the rules hold while devices join, change and leave during traffic" (
  seed: u64,
  level: Level,
  addresses: Addresses,
  spares: Spares,
  pace: Pace,
) {
  run_traffic(level, addresses, spares, pace, 225, seed)
}

// These runs are too slow for there to be many of them.
test "the rules hold during traffic on each longer frame list" {
  set_time_limit(120s)
  level = each(5..16)
  run_traffic(level, 8, each(2, 24), each(Pace.all), 225, u64(level))
}
