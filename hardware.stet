// The invented controller, as a driver sees it: what it can be asked to do, and how long that
// takes.

pub module

must only panic explicitly

pub const frame_nanoseconds = 1_000_000

// An amount of time within one frame, in nanoseconds.
pub type FrameTime = Int where 0 <= it <= frame_nanoseconds

// The times are in nanoseconds. A hub passes high-speed traffic straight through, but has to switch
// to a slower device's speed and back.
pub table Speed | per_turn: u16 | per_byte: u16 | per_hub: u16 {
  low           | 64_000        | 6_250         | 20_000
  full          | 9_000         | 780           | 5_000
  high          | 1_000         | 20            | 0
}

pub type Address = u16

// What the controller does in one device's turn. `hubs` counts those between it and the device.
pub data Transfer { address: Address, speed: Speed, bytes: u16, hubs: u8 = 0 }

// How long the transfer holds the bus, in nanoseconds. That can be more than a whole frame.
pub fn Transfer.time(self) -> Int {
  claim 0 < result < 1 << 32

  Int(@speed.per_turn) + Int(@bytes) * Int(@speed.per_byte) + Int(@hubs) * Int(@speed.per_hub)
}

// Packs the address into bits 0 to 15, the bytes into 16 to 31, the hubs into 32 to 39 and the
// speed into 40 and 41.
pub fn Transfer.word(self) -> u64 {
  claim Transfer.from_word(result) == self

  u64(@address) | (u64(@bytes) << 16) | (u64(@hubs) << 32) | (u64(Int(@speed)) << 40)
}

// Returns none for a word that no transfer packs into.
pub fn Transfer.from_word(word: u64) -> Transfer? {
  speed: Speed = match word >> 40 {
    0 => :low
    1 => :full
    2 => :high
    else => return none
  }

  Transfer {
    address: u16.wrap(word),
    speed,
    bytes: u16.wrap(word >> 16),
    hubs: u8.wrap(word >> 32),
  }
}
