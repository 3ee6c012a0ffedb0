// Numbers the versions of the schedule, and tells the controller when it may start each one.
//
// The controller has one register for this, so publishing a version replaces any that's still
// waiting. The new one includes the waiting one's edits, so it has to keep that one's alignment
// too.

import ./hardware { Controller, Period, Version }
import ./slots { Level, level_of }

pub type Versions {
  latest: Version = 0,
  // For each level, the latest version that has to start at a multiple of 2^level.
  aligned: [Version; 16] = [0; 16],
  // No version that's still waiting needs a higher level than this.
  level: Level = 0,
}

pub fn Versions.new() -> Versions { Versions {} }

// The version that's being prepared.
pub fn Versions.next(self) -> Version { @latest + 1 }

// Publishes the next version, to start at a frame that's a multiple of `alignment`.
pub fn Versions.publish(edit self, alignment: Period = 1) -> Version {
  needed = level_of(alignment)
  if @level > needed {
    // If the controller moves on just after this, the new version only waits longer than it had to.
    running = Controller.running_version()
    while @level > needed and @aligned[@level] <= running { @level -= 1 }
  } else {
    @level = needed
  }

  @latest = @next()
  @aligned[needed] = @latest
  Controller.publish(@latest, 1 << @level)
  @latest
}
