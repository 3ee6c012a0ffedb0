// A microphone, two cameras and a mouse share a bus with a simulated controller. Each picture shows
// what the controller really did in its next eight frames.

import ../hardware { Controller }
import ../simulator { Simulator }
import ../timetable { Config, Timetable, Transfer }

const microphone = Transfer { address: 1, speed: :full, bytes: 192, hubs: 1 }
const camera = Transfer { address: 2, speed: :high, bytes: 24_000 }
const mouse = Transfer { address: 3, speed: :low, bytes: 4, hubs: 2 }
const second_camera = Transfer { address: 4, speed: :high, bytes: 18_000 }

// The letter that's drawn for each address.
const letters = " MCoK"
const nanoseconds_per_letter = 20_000

fn show_frames(title: Str, edit controller: Simulator) {
  Console.print("\n{title}")
  for _ in 0..8 {
    frame = controller.run_frame()
    var bar = ""
    for transfer in frame.transfers {
      bar.add("{Char(letters[transfer.address])}".repeat(transfer.time() / nanoseconds_per_letter))
    }

    Console.print("  frame {frame.number.zero_pad(2)} |{bar.pad_end(45)}| {frame.time() / 1000} us")
  }
}

fn main() {
  config = Config { frames: 8 }
  var controller = Simulator.new(config.memory_words())
  var bus = with Controller = edit controller { Timetable.new(config) }

  with Controller = edit controller {
    _ = bus.join(microphone, period: 1)
    _ = bus.join(camera, period: 2)
    _ = bus.join(mouse, period: 8)
    _ = bus.join(second_camera, period: 4)
  }

  show_frames(
    "A microphone (M), a camera (C), a mouse (o) and a second camera (K) join.",
    edit controller,
  )

  with Controller = edit controller {
    _ = bus.change(camera, period: 1) catch refusal { Console.print("\nRefused: {refusal}") }
  }

  show_frames("The camera asked for every frame, and keeps its old rate.", edit controller)

  with Controller = edit controller {
    _ = bus.leave(second_camera.address)
    _ = bus.change(camera, period: 1)
  }

  show_frames("The second camera leaves, and the first asks again.", edit controller)
}
