// Times the driver's calls on a busy bus. The controller here is only a memory and two registers,
// so the times leave out what real hardware would add to each store and each read of a register.

import random
import ../hardware { Controller, Level, Period, Version }
import ../timetable { Config, Refusal, Stream, Timetable, Transfer }

const rounds = 200_000

// It's always a frame further on, and running the latest version.
type Instant { memory: List<u64>, version: Version = 0, frames_done: u64 = 0 }

Instant is Controller {
  fn stop(self) {}
  fn start(self, _frames: Period) {}
  fn store(edit self, at: Size, word: u64) { @memory[at] = word }
  fn publish(edit self, version: Version) { @version = version }
  fn running_version(self, _level: Level) -> Version { @version }

  fn frame(edit self) -> u64 {
    @frames_done += 1
    @frames_done
  }
}

fn time(name: Str, count: Int, work: fn() fails Refusal) {
  start = Clock.monotonic()
  work()
  nanoseconds = (Clock.monotonic() - start).float_seconds() * 1e9 / F64(count)
  Console.print("  {name.pad_end(16)}{nanoseconds.to_fixed(0).pad_start(8)} ns")
}

// Every address has a device, with a period from 2^lowest_level frames to the longest there is.
fn measure(config: Config, lowest_level: Int) {
  Console.print(
    "{config.addresses} devices, with periods from {1 << lowest_level} to {config.frames}"
  )
  var rng = random.new(1)
  levels = u32(config.frames).bit_width() - lowest_level
  requests = List.filled_by(rounds, n => {
    transfer = Transfer {
      address: u16(n % config.addresses),
      speed: :high,
      bytes: u16(rng.below(256)),
    }

    (transfer, 1 << (lowest_level + rng.below(levels)))
  })

  with Controller = Instant { memory: List.filled(config.memory_words(), u64(0)) } {
    var bus = Timetable.new(config)
    for (transfer, period) in requests[..config.addresses] { _ = bus.join(transfer, period) }

    time("change", rounds, () => {
      for (transfer, period) in requests { _ = bus.change(transfer, period) }
    })

    time("leave and join", rounds, () => {
      for (transfer, period) in requests {
        _ = bus.leave(transfer.address)
        _ = bus.join(transfer, period)
      }
    })

    // Every frame is too full for this, which makes the longest list.
    too_long = Transfer { address: 0, speed: :high, bytes: 65_535 }
    time("refusal", 2000, () => {
      for _ in 0..2000 {
        _ = bus.change(too_long, 8) catch :too_full(_) { continue }
      }
    })

    time("budget", rounds, () => {
      for round in 0..rounds { bus.set_budget(config.budget + 1 - round % 2) }
    })

    time("refused budget", 2000, () => {
      for _ in 0..2000 {
        bus.set_budget(0) catch :over_budget(_) { continue }
      }
    })

    // Nearly every one of these replaces all of device 0's streams.
    for size in [2, 16] {
      settings = List.filled_by(rounds / size, round => List.filled_by(size, n => {
        (transfer, period) = requests[round * size + n]
        Stream { transfer: Transfer { ..transfer, address: 0, endpoint: u8(n) }, period }
      }))

      time("setting of {size}", settings.size, () => {
        for streams in settings { _ = bus.configure(streams) }
      })
    }
  }
}

fn main() {
  measure(Config { addresses: 4 }, 0)
  measure(Config {}, 0)
  measure(Config { frames: 32_768, addresses: 65_536, descriptors: 70_000 }, 7)
}
