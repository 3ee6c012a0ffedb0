// Fills the longest frame list with a device at every address, changes them all during traffic, and
// then removes them. The simulated controller checks every frame of each pass.

import random
import ../hardware { Controller }
import ../simulator { Simulator }
import ../timetable { Config, Refusal, Timetable, Transfer }

const config = Config { frames: 32_768, addresses: 65_536, descriptors: 131_072 }

fn transfer_for(address: Int) -> Transfer {
  Transfer { address: u16(address), speed: :high, bytes: 64 }
}

fn random_period(edit rng: random.Rng) -> Int { 128 << rng.below(9) }

// Runs one pass of the frame list, in which `periods` gives each address's period. `meanwhile` is
// called after each frame.
fn check_pass(
  edit controller: Simulator,
  periods: [Int],
  meanwhile: fn(edit Simulator, Int) fails Refusal,
) {
  var visits = List.filled(periods.size, 0)
  for now in 0..config.frames {
    frame = controller.run_frame()
    if frame.time() > config.budget { panic("frame {frame.number} is over its budget") }
    for transfer in frame.transfers {
      if visits[transfer.address] != now / periods[transfer.address] {
        panic("device {transfer.address} is visited out of turn in frame {frame.number}")
      }

      visits[transfer.address] += 1
    }

    meanwhile(edit controller, now)
  }

  for address, period in periods {
    if visits[address] != config.frames / period { panic("device {address} missed a period") }
  }
}

fn main() {
  var rng = random.new(7), controller = Simulator.new(config.memory_words())
  var before = List<Int>(), after = List<Int>()
  for _ in 0..config.addresses {
    before.push(random_period(edit rng))
    after.push(random_period(edit rng))
  }

  // The first change waits for the end of the pass, and so all the others do.
  before[0] = config.frames

  var bus = with Controller = edit controller { Timetable.new(config) }
  with Controller = edit controller {
    for address, period in before { _ = bus.join(transfer_for(address), period) }
  }

  check_pass(edit controller, before, (edit running, now) => with Controller = edit running {
    for address in [2 * now, 2 * now + 1] { _ = bus.change(transfer_for(address), after[address]) }
  })

  check_pass(edit controller, after, (edit running, _) => with Controller = edit running {
    bus.reclaim()
  })

  with Controller = edit controller {
    for address in 0..config.addresses { _ = bus.leave(u16(address)) }
  }

  for _ in 0..2 {
    if not controller.run_frame().transfers.is_empty() {
      panic("a device is visited after leaving")
    }

    with Controller = edit controller { bus.reclaim() }
  }

  if bus.free_descriptors() != Int(config.descriptors) { panic("a descriptor was lost") }
  if controller.memory[..config.frames].any(link => link != 0) { panic("the tree isn't empty") }
  Console.print("{config.addresses} devices kept their turns over {2 * config.frames} frames")
}
