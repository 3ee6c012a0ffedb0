// Gives a device at every address a stream at every endpoint, in the longest frame list. It
// replaces every setting during traffic, and then lowers the budget and removes the devices while
// each has a setting waiting.

import random
import ../hardware { Controller }
import ../simulator { Simulator }
import ../timetable { BusyFrame, Config, Endpoint, Overload, Stream, Timetable, Transfer }

const endpoints = 16
const config = Config { frames: 32_768, addresses: 65_536, descriptors: 2 * 16 * 65_536 }

// A device's first setting moves no bytes, and its second moves one in each turn. `periods` has
// those of each setting's streams, and the second setting begins in the frame `switch`.
data Plan { periods: [[u16; endpoints]; 2], switch: Int }

fn random_plan(edit rng: random.Rng, address: Int) -> Plan {
  var periods = [[u16(0); endpoints]; 2], longest = 1
  choices = 1 + rng.below(4)
  for edit setting in periods {
    for edit period in setting {
      period = u16(4096 << rng.below(choices))
      longest = max(longest, Int(period))
    }
  }

  // Two devices switch after each frame of the first pass.
  Plan { periods, switch: (address / 2 + 1).round_up(longest) }
}

fn Plan.setting(self, address: Int, bytes: u16) -> List<Stream> {
  List.filled_by(endpoints, n => {
    transfer = Transfer { address: u16(address), endpoint: Endpoint(n), speed: :high, bytes }
    Stream { transfer, period: @periods[bytes][n] }
  })
}

// An exact fit is granted, and a budget of 0 gets the longest refusal that there can be.
fn check_budgets(edit bus: Timetable) {
  times = bus.frame_times()
  needed = times.max() else panic("the frame list isn't empty")
  bus.set_budget(needed)

  frames = List.filled_by(config.frames, frame => BusyFrame { frame, total: times[frame] })
  bus.set_budget(0) catch :over_budget(overload) {
    if overload != (Overload { needed, frames }) { panic("a refused budget has the wrong totals") }
  }

  if bus.config.budget != needed { panic("the exact fit isn't in force") }
}

fn main() {
  var rng = random.new(7), controller = Simulator.new(config.memory_words())
  plans = List.filled_by(config.addresses, address => random_plan(edit rng, address))
  var bus = with Controller = edit controller { Timetable.new(config) }
  with Controller = edit controller {
    for address, plan in plans { _ = bus.configure(plan.setting(address, 0)) }
  }

  // The frame in which each stream's next period starts.
  var starts = List.filled(config.addresses, [0; endpoints])
  for now in 0..2 * config.frames {
    frame = controller.run_frame()
    if frame.time() > config.budget { panic("frame {now} is over its budget") }
    for transfer in frame.transfers {
      Transfer { address, endpoint, bytes, .. } = transfer
      period = Int(plans[address].periods[bytes][endpoint])
      edit start = starts[address][endpoint]
      if (bytes == 1) != (now >= plans[address].switch) or not (start <= now < start + period) {
        panic("endpoint {endpoint} of device {address} is visited out of turn in frame {now}")
      }

      start += period
    }

    with Controller = edit controller {
      bus.reclaim()
      for address in 2 * now..min(2 * now + 2, config.addresses) {
        _ = bus.configure(plans[address].setting(address, 1))
      }
    }
  }

  if starts.any(each => each != [2 * config.frames; endpoints]) {
    panic("a stream missed a period")
  }

  with Controller = edit controller {
    for address, plan in plans { _ = bus.configure(plan.setting(address, 0)) }
    check_budgets(edit bus)
    for address in 0..config.addresses { _ = bus.leave(u16(address)) }
    bus.set_budget(0)
  }

  for _ in 0..2 {
    if not controller.run_frame().transfers.is_empty() { panic("a stream outlives its device") }
    with Controller = edit controller { bus.reclaim() }
  }

  if bus.free_descriptors() != Int(config.descriptors) { panic("a descriptor was lost") }
  Console.print(
    "{endpoints * config.addresses} streams kept their turns over {2 * config.frames} frames"
  )
}
