// Fills the longest frame list with a device at every address, changes them all during traffic, and
// then removes them while each has a change waiting. The simulated controller checks every frame of
// each pass.

import random
import ../hardware { Controller }
import ../simulator { Simulator }
import ../timetable { Config, Refusal, Timetable, Transfer, Version }

const config = Config { frames: 32_768, addresses: 65_536, descriptors: 131_072 }

fn transfer_for(address: Int) -> Transfer {
  Transfer { address: u16(address), speed: :high, bytes: 64 }
}

fn random_period(edit rng: random.Rng) -> Int { 128 << rng.below(9) }

// A device's next period starts at the frame `next`. It's `after` frames long from the frame
// `switch` on, and `before` until then.
data Rhythm { before: Int, after: Int, switch: Int, next: Int = 0 }

fn Rhythm.period(self) -> Int {
  if @next < @switch { @before } else { @after }
}

// Runs one pass of the frame list. `meanwhile` is called after each frame.
fn check_pass(
  edit controller: Simulator,
  edit rhythms: [Rhythm],
  meanwhile: fn(edit Simulator, Int) fails Refusal,
) {
  for _ in 0..config.frames {
    frame = controller.run_frame()
    if frame.time() > config.budget { panic("frame {frame.number} is over its budget") }
    for transfer in frame.transfers {
      edit rhythm = rhythms[transfer.address]
      if not (rhythm.next <= frame.number < rhythm.next + rhythm.period()) {
        panic("device {transfer.address} is visited out of turn in frame {frame.number}")
      }

      rhythm.next += rhythm.period()
    }

    meanwhile(edit controller, frame.number)
  }

  for address, rhythm in rhythms {
    if u64(rhythm.next) != controller.frame() { panic("device {address} missed a period") }
  }
}

fn main() {
  var rng = random.new(7), controller = Simulator.new(config.memory_words())
  var rhythms = List<Rhythm>()
  for address in 0..config.addresses {
    (before, after) = (random_period(edit rng), random_period(edit rng))

    // Two devices change after each frame of the first pass.
    rhythms.push(Rhythm { before, after, switch: (address / 2 + 1).round_up(max(before, after)) })
  }

  after = rhythms.map(rhythm => rhythm.after)
  var bus = with Controller = edit controller { Timetable.new(config) }
  with Controller = edit controller {
    for address, rhythm in rhythms { _ = bus.join(transfer_for(address), rhythm.before) }
  }

  check_pass(edit controller, edit rhythms, (edit running, now) => with Controller = edit running {
    for address in [2 * now, 2 * now + 1] { _ = bus.change(transfer_for(address), after[address]) }
  })

  check_pass(edit controller, edit rhythms, (edit running, _) => with Controller = edit running {
    bus.reclaim()
  })

  var cancelled = List<Version>()
  with Controller = edit controller {
    for address, period in after {
      cancelled.push(bus.change(transfer_for(address), period).version)
    }

    for address in 0..config.addresses { _ = bus.leave(u16(address)) }
    if cancelled.any(each => bus.has_taken_effect(each)) { panic("a change took effect early") }
  }

  for _ in 0..2 {
    if not controller.run_frame().transfers.is_empty() {
      panic("a device is visited after leaving")
    }

    with Controller = edit controller {
      if not cancelled.all(each => bus.has_taken_effect(each)) { panic("a change still waits") }
      bus.reclaim()
    }
  }

  if bus.free_descriptors() != Int(config.descriptors) { panic("a descriptor was lost") }
  if controller.memory[..config.frames].any(link => link != 0) { panic("the tree isn't empty") }
  Console.print("{config.addresses} devices kept their turns over {2 * config.frames} frames")
}
