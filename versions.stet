// Numbers the versions of the schedule, and tells the controller when it may start each one.
//
// The controller has one register for this, so publishing a version replaces any that's still
// waiting. The new one includes the waiting one's edits, so it has to keep that one's alignment
// too.

import ./hardware { Controller, Period, Version, no_end }
import ./slots { Level, level_of }

pub type Versions {
  pub readonly latest: Version = 0,
  // For each level, the latest version that has to start at a multiple of 2^level.
  aligned: [Version; 16] = [0; 16],
  // No version that's still waiting needs a higher level than this.
  level: Level = 0,
  // The alignment that each version was published with.
  pub readonly asked: ProofOnly<List<Period>> = proof_only([1]),
  // The latest version that the controller has said it was running.
  pub readonly started: ProofOnly<Version> = proof_only(0),
}
  claim @asked.size == @latest + 1 and @latest < no_end
  claim every k, version in @aligned {
    version <= @latest and (version == 0 or @asked[version] == 1 << k)
  }
  claim every version, alignment in @asked { version <= @aligned[level_of(alignment)] }
  claim every k in @level + 1..16 { @aligned[k] <= @started }

pub fn Versions.new() -> Versions { Versions {} }

// The version that's being prepared. It can't be `no_end`, at which every descriptor would end.
pub fn Versions.next(self) -> Version {
  require @latest + 1 < no_end

  @latest + 1
}

// Publishes the next version, to start at a frame that's a multiple of `alignment`.
pub fn Versions.publish(edit self, alignment: Period = 1) -> Version {
  claim result == @latest and @latest == old @latest + 1 and @asked == old @asked + [alignment]
  claim Controller.publish(result, _) called and Controller.publish.calls.size == 1
  claim @started == old @started or is_running(@started)

  // A version keeps its alignment, whatever follows it, until the controller says that it's
  // running.
  claim before Controller.publish(_, given) {
    given >= alignment and every version, asked in old @asked {
      given >= asked or version <= old @started or is_running(version)
    }
  }

  // It never waits for the sake of a version that the controller has reached.
  claim before Controller.publish(_, given) {
    given == alignment
      or (last Controller.running_version returned running
        and any version, asked in old @asked { version > running and given == asked })
  }

  needed = level_of(alignment)
  if @level > needed {
    // If the controller moves on just after this, the new version only waits longer than it had to.
    running = Controller.running_version(0)
    @started = proof_only(max(@started, running))
    while @level > needed and @aligned[@level] <= running { @level -= 1 }
  } else {
    @level = needed
  }

  @latest = @next()
  @aligned[needed] = @latest
  @asked = proof_only(@asked + [alignment])
  Controller.publish(@latest, 1 << @level)
  @latest
}

// Whether the controller has said, during this call, that it has reached the version.
pub spec fn is_running(version: Int) -> Bool {
  any Controller.running_version(level) returned running { level == 0 and version <= running }
}
