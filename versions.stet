// Numbers the versions of the schedule, and follows each one's edit until it has taken effect.
//
// Most edits take effect in the next frame, and need no record. A waiting switch, which is a change
// or a whole setting, can be overtaken by later edits, but not by one of its own level. So each
// level has a queue.

import sorted { SortedMap }
import ./hardware { Address, Controller, Cue, Level, Running, Version, no_end }

// `cancelled_by` is the version of a leave that came while the edit was waiting.
pub data Edit { cue: Cue, cancelled_by: Version? = none }

pub spec fn Edit.is_in_effect(self, running: Running) -> Bool {
  @cue.has_come(running) or (@cancelled_by is some(leave) and leave <= running[0])
}

type Queue = SortedMap<Version, Address>

pub type Versions {
  pub readonly latest: Version = 0,
  // The latest version that the controller has said it was running, at each level.
  pub readonly started: Running = [0; 16],
  // For each level, the devices whose switches are waiting for it, by the switches' versions.
  waiting: List<Queue>,
  // A cancelled switch is kept until its leave is known to have taken effect.
  cancelled: SortedMap<Version, Edit>,
  // Every switch that has ever waited.
  history: ProofOnly<SpecMap<Version, Edit>> = proof_only(SpecMap<Version, Edit>()),
} where waiting.size == 16
  claim @latest < no_end
  claim @cancelled.is_valid() and every queue in @waiting { queue.is_valid() }
  claim every cue: Cue {
    @waiter(cue) is none or (cue.level > 0 and @history.get(cue.version) == Edit { cue })
  }
  claim every version: Version {
    if @cancelled.get(version) is some(switch) {
      @history.get(version) == switch and switch.cancelled_by is not none
    }
  }
  // No switch is forgotten before it has taken effect.
  claim every version: Version {
    if @history.get(version) is some(switch) {
      switch.cue.version == version <= @latest
        and (switch.cancelled_by else version) >= version
        and (@waiter(switch.cue) is not none
          or @cancelled.get(version) is not none
          or switch.is_in_effect(@started))
    }
  }
  claim every pub method { @has_only_learned(old self) }

// The edit that made a version.
pub spec fn Versions.edit_of(self, version: Version) -> Edit {
  @history.get(version) else Edit { cue: Cue { version } }
}

// The device whose switch is listed as waiting for a cue.
pub spec fn Versions.waiter(self, cue: Cue) -> Address? { @waiting[cue.level].get(cue.version) }

// Whether the controller could be running these versions, after all that it has said.
pub spec fn Versions.allows(self, running: Running) -> Bool {
  every level in 0..16 { @started[level] <= running[level] <= running[0] }
}

// Whether `started` has only moved on, and only as far as the controller has said during this call.
pub spec fn Versions.has_only_learned(self, earlier: Versions) -> Bool {
  every level in 0..16 {
    @started[level] == earlier.started[level]
      or (@started[level] > earlier.started[level] and is_running(@started[level], level))
  }
}

pub fn Versions.new() -> Versions {
  claim result.latest == 0 and result.allows([0; 16])
  claim every cue: Cue { result.waiter(cue) is none }

  Versions { waiting: List.filled(16, Queue.new()), cancelled: SortedMap.new() }
}

// The version that's being prepared. It can't be `no_end`, at which every descriptor would end.
pub fn Versions.next(self) -> Version {
  require @latest + 1 < no_end

  @latest + 1
}

// Publishes the next version, whose edit takes effect in the next frame.
pub fn Versions.publish(edit self) -> Version {
  claim result == @latest and @latest == old @latest + 1
  claim Controller.publish(result) called and Controller.publish.calls.size == 1
  claim @edit_of(result) == Edit { cue: Cue { version: result } }

  @latest = @next()
  Controller.publish(@latest)
  @latest
}

// Publishes the next version, whose edit is a device's switch that waits for a level.
pub fn Versions.publish_waiting(edit self, level: Level, address: Address) {
  require level > 0
  claim @latest == old @latest + 1
  claim Controller.publish(@latest) called and Controller.publish.calls.size == 1

  spec added = Cue { version: old @latest + 1, level }
  claim every cue: Cue {
    @waiter(cue) == if cue == added { address } else { (old self).waiter(cue) }
  }

  claim @records(Edit { cue: added }, old self)

  version = @publish()
  _ = @waiting[level].put(version, address)
  @history = proof_only(@history.with_entry(version, Edit { cue: Cue { version, level } }))
}

// Stops listing a switch that has taken effect.
pub fn Versions.end_wait(edit self, ended: Cue) {
  proved require ended.has_come(@started)
  claim @has_unlisted(ended, old self)

  _ = @waiting[ended.level].remove(ended.version)
}

// Cancels a waiting switch, as of the next version.
pub fn Versions.cancel(edit self, cue: Cue) {
  proved require @waiter(cue) is not none
  claim @has_unlisted(cue, old self)
  claim @records(Edit { cue, cancelled_by: @latest + 1 }, old self)

  switch = Edit { cue, cancelled_by: @next() }
  _ = @waiting[cue.level].remove(cue.version)
  _ = @cancelled.put(cue.version, switch)
  @history = proof_only(@history.with_entry(cue.version, switch))
}

pub spec fn Versions.has_unlisted(self, ended: Cue, earlier: Versions) -> Bool {
  every cue: Cue {
    @waiter(cue) == if cue == ended { none } else { earlier.waiter(cue) }
  }
}

// Whether each version that `earlier` had has the same edit, unless it's this cancelled one.
pub spec fn Versions.keeps_edits_of(self, earlier: Versions, cancelled: Cue?) -> Bool {
  every version: Version {
    if cancelled is some(cue) and cue.version == version {
      @edit_of(version) == Edit { cue, cancelled_by: @latest }
    } else {
      version > earlier.latest or @edit_of(version) == earlier.edit_of(version)
    }
  }
}

// Whether this is now its version's edit, and every other version's is as it was.
pub spec fn Versions.records(self, switch: Edit, earlier: Versions) -> Bool {
  every version: Version {
    @edit_of(version)
      == if version == switch.cue.version { switch } else { earlier.edit_of(version) }
  }
}

// Asks the controller how far it has got, at each level that an edit is waiting for.
pub fn Versions.refresh(edit self) {
  claim every level in 0..16 { @started[level] >= (old @started)[level] }
  claim every cue: Cue {
    @waiter(cue) is none or cue.has_come(@started) or is_ahead(cue)
  }

  for level in 1..16 {
    invariant every cue: Cue {
      cue.level >= level or @waiter(cue) is none or cue.has_come(@started) or is_ahead(cue)
    }

    if not @waiting[level].is_empty() { @read_level(level) }
  }

  if @cancelled.is_empty() { return }
  @read_level(0)
  @forget_cancelled()
}

fn Versions.read_level(edit self, level: Level) {
  @started[level] = max(@started[level], Controller.running_version(level))
}

fn Versions.forget_cancelled(edit self) {
  while @cancelled.first()?.value.cancelled_by is some(leave) and leave <= @started[0] {
    _ = @cancelled.pop_first()
  }
}

// Finds a device whose switch is still listed as waiting, though the controller has started on it.
pub fn Versions.find_started(self) -> Address? {
  claim if result is some(address) {
    any cue: Cue { @waiter(cue) == address and cue.has_come(@started) }
  } else {
    every cue: Cue { @waiter(cue) is none or not cue.has_come(@started) }
  }

  for level in 1..16 {
    if @waiting[level].first() is some(oldest) and oldest.key <= @started[level] {
      prove @waiter(Cue { version: oldest.key, level }) == oldest.value
      return oldest.value
    }
  }

  none
}

pub fn Versions.has_taken_effect(self, version: Version) -> Bool {
  claim @is_true_answer(version, result)

  level = @waiting.find_where(queue => queue.has(version)) else 0
  known = @cancelled.get(version) else Edit { cue: Cue { version, level } }

  // A switch is only forgotten once it has taken effect, and by then level 0 has reached it too.
  prove known == @edit_of(version)
    or (known == Edit { cue: Cue { version } } and @edit_of(version).is_in_effect(@started))
  version <= Controller.running_version(known.cue.level)
    or (known.cancelled_by is some(leave) and leave <= Controller.running_version(0))
}

// A yes has to hold however much further the controller goes, and a no has to have held up to the
// start of this call.
pub spec fn Versions.is_true_answer(self, version: Version, answer: Bool) -> Bool {
  every running: Running {
    is_covered = every Controller.running_version(level) returned said {
      if answer { running[level] >= said } else { running[level] <= said }
    }

    if @allows(running) and is_covered { @edit_of(version).is_in_effect(running) == answer }
  }
}

// Whether the controller has said, during this call, that it has reached the version.
pub spec fn is_running(version: Int, level: Level) -> Bool {
  any Controller.running_version(asked) returned running { asked == level and version <= running }
}

// Whether the controller has said, during this call, that the cue hasn't come.
pub spec fn is_ahead(cue: Cue) -> Bool {
  any Controller.running_version(asked) returned running {
    asked == cue.level and running < cue.version
  }
}
