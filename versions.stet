// Numbers the versions of the schedule, and follows each one's edit until it has taken effect.
//
// Most edits take effect in the next frame, and need no record. A waiting change can be overtaken
// by later edits, but not by one of its own level, so each level has a queue.

import sorted { SortedMap }
import ./hardware { Address, Controller, Cue, Level, Running, Version, no_end }

// `cancelled_by` is the version of a leave that came while the edit was waiting.
pub data Edit { cue: Cue, cancelled_by: Version? = none }

pub type Versions {
  pub readonly latest: Version = 0,
  // The latest version that the controller has said it was running, at each level.
  pub readonly started: Running = [0; 16],
  // For each level, the devices whose changes are waiting for it, by the changes' versions.
  waiting: List<SortedMap<Version, Address>>,
  // A cancelled change is kept until it's known to count as having taken effect.
  cancelled: SortedMap<Version, Edit>,
} where waiting.size == 16
  claim @latest < no_end
  claim @cancelled.is_valid() and every queue in @waiting { queue.is_valid() }

// Whether the controller could be running these versions, after all that it has said.
pub spec fn Versions.allows(self, running: Running) -> Bool {
  every level in 0..16 { @started[level] <= running[level] <= running[0] }
}

pub fn Versions.new() -> Versions {
  Versions {
    waiting: List.filled_by(16, _ => SortedMap<Version, Address>.new()),
    cancelled: SortedMap.new(),
  }
}

// The version that's being prepared. It can't be `no_end`, at which every descriptor would end.
pub fn Versions.next(self) -> Version {
  require @latest + 1 < no_end

  @latest + 1
}

pub fn Versions.publish(edit self) -> Version {
  claim result == @latest and @latest == old @latest + 1
  claim Controller.publish(result) called and Controller.publish.calls.size == 1

  @latest = @next()
  Controller.publish(@latest)
  @latest
}

pub fn Versions.begin_wait(edit self, cue: Cue, address: Address) {
  _ = @waiting[cue.level].put(cue.version, address)
}

pub fn Versions.end_wait(edit self, cue: Cue) { _ = @waiting[cue.level].remove(cue.version) }

// Cancels a waiting change, as of the next version.
pub fn Versions.cancel(edit self, cue: Cue) {
  @end_wait(cue)
  _ = @cancelled.put(cue.version, Edit { cue, cancelled_by: @next() })
}

// Asks the controller how far it has got, at each level that an edit is waiting for.
pub fn Versions.refresh(edit self) {
  for level in 1..16 {
    if not @waiting[level].is_empty() { @read_level(level) }
  }

  if @cancelled.is_empty() { return }
  @read_level(0)
  while @cancelled.first()?.value.cancelled_by is some(leave) and leave <= @started[0] {
    _ = @cancelled.pop_first()
  }
}

fn Versions.read_level(edit self, level: Level) {
  @started[level] = max(@started[level], Controller.running_version(level))
}

// Finds a device whose change is still listed as waiting, though the controller has started on it.
pub fn Versions.find_started(self) -> Address? {
  for level in 1..16 {
    if @waiting[level].first() is some(oldest) and oldest.key <= @started[level] {
      return oldest.value
    }
  }

  none
}

pub fn Versions.has_taken_effect(self, version: Version) -> Bool {
  level = @waiting.find_where(queue => queue.has(version)) else 0
  known = @cancelled.get(version) else Edit { cue: Cue { version, level } }
  version <= Controller.running_version(known.cue.level)
    or (known.cancelled_by is some(leave) and leave <= Controller.running_version(0))
}

// Whether the controller has said, during this call, that it has reached the version.
pub spec fn is_running(version: Int, level: Level) -> Bool {
  any Controller.running_version(asked) returned running { asked == level and version <= running }
}

// Whether the controller has said, during this call, that the cue hasn't come.
pub spec fn is_ahead(cue: Cue) -> Bool {
  any Controller.running_version(asked) returned running {
    asked == cue.level and running < cue.version
  }
}
