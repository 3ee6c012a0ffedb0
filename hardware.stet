// The invented controller, as a driver sees it.
//
// It shares a memory of 64-bit words with the driver. That begins with the frame list, which has a
// link for each frame, and the descriptors follow. It keeps a running version for each level, where
// level k stands for the frames that are multiples of 2^k. In each frame it does this:
//
// 1. It starts to run the published version at each level that the frame belongs to.
// 2. It reads the frame's link, at the frame's number modulo the length of the list.
// 3. It follows the links to the end. It carries out a descriptor's transfer if its `from` cue has
//    come, its `handover` cue hasn't, and the version at level 0 is less than its `until`.
//    Otherwise it skips the descriptor.
// 4. It adds one to its frame counter, and forgets all that it has read.
//
// It reads a word at a time, and the driver may write between any two reads. Only transfers take
// time on the bus.

pub module

import ./slots

pub type Level = slots.Level
pub type Period = slots.Period

// A provider has to carry out the calls in order, so that each store is visible to the controller
// before the next call starts. On real hardware, that takes a memory barrier.
pub port Controller {
  // Returns once the controller has stopped reading the memory.
  stop()

  // Starts at frame 0, with version 0 published, and running at every level.
  start(frames: Period)

  // Writes one whole word of the shared memory.
  store(at: Size, word: u64)

  publish(version: Version)

  running_version(level: Level) -> Version

  // The number of frames that the controller has finished.
  frame() -> u64
}

// Each edit of the schedule makes a new version.
pub type Version = u64

// The `until` of a descriptor that hasn't been removed. It's the most that fits in a cue's word,
// and is never published. A million edits a second would take 36,000 years to get there.
pub const no_end: Version = (1 << 60) - 1

// The version that the controller is running at each level. It stays the same for a whole frame.
pub type Running = [Version; 16]

// A cue comes in the first frame that begins after `version` is published and is a multiple of
// 2^level. The driver can't name that frame itself, as it may be held up until the frame is past.
pub data Cue { version: Version, level: Level = 0 }

// The `handover` of a descriptor that no other is waiting to replace.
pub const no_handover: Cue = Cue { version: no_end }

pub fn Cue.has_come(self, running: Running) -> Bool { @version <= running[@level] }

// Packs the level into bits 0 to 3, and the version into the rest.
pub fn Cue.pack(self) -> u64 {
  claim Cue.unpack(result) == self

  @version * 16 + u64(@level)
}

pub fn Cue.unpack(word: u64) -> Cue { Cue { version: word / 16, level: Level(word % 16) } }

// A link is the position of a descriptor's first word, or this. No descriptor can be at position 0,
// as the frame list is there.
pub const end_of_list = 0

// The positions of a descriptor's words, from its start.
pub const link_word = 0
pub const transfer_word = 1
pub const from_word = 2
pub const until_word = 3
pub const handover_word = 4
pub const descriptor_words = 5

pub const frame_nanoseconds = 1_000_000

// An amount of time within one frame, in nanoseconds.
pub type FrameTime = Int where 0 <= it <= frame_nanoseconds

// The times are in nanoseconds. A hub passes high-speed traffic straight through, but has to switch
// to a slower device's speed and back.
pub table Speed | per_turn: u16 | per_byte: u16 | per_hub: u16 {
  low           | 64_000        | 6_250         | 20_000
  full          | 9_000         | 780           | 5_000
  high          | 1_000         | 20            | 0
}

pub type Address = u16

// Tells one of a device's streams from the others.
pub type Endpoint = u8 where it < 16

// What the controller does in one stream's turn. `hubs` counts those between it and the device.
pub data Transfer {
  address: Address,
  endpoint: Endpoint = 0,
  speed: Speed,
  bytes: u16,
  hubs: u8 = 0,
}

// How long the transfer holds the bus, in nanoseconds. That can be more than a whole frame.
pub fn Transfer.time(self) -> Int {
  claim 0 < result < 1 << 32

  Int(@speed.per_turn) + Int(@bytes) * Int(@speed.per_byte) + Int(@hubs) * Int(@speed.per_hub)
}

// Packs the address into bits 0 to 15, the bytes into 16 to 31, the hubs into 32 to 39, the speed
// into 40 and 41, and the endpoint into 42 to 45.
pub fn Transfer.pack(self) -> u64 {
  claim Transfer.unpack(result) == self

  u64(@address)
    | (u64(@bytes) << 16)
    | (u64(@hubs) << 32)
    | (u64(Int(@speed)) << 40)
    | (u64(@endpoint) << 42)
}

// Returns none for a word that no transfer packs into.
pub fn Transfer.unpack(word: u64) -> Transfer? {
  speed: Speed = match (word >> 40) & 3 {
    0 => :low
    1 => :full
    2 => :high
    else => return none
  }

  Transfer {
    address: u16.wrap(word),
    endpoint: try Endpoint.of(word >> 42),
    speed,
    bytes: u16.wrap(word >> 16),
    hubs: u8.wrap(word >> 32),
  }
}
