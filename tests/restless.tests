// A controller that runs on by a random amount before each of the driver's calls, as real hardware
// does while the driver is busy or interrupted. It panics if the driver reuses a descriptor too
// soon, or if a frame would have gone differently at any other speed.

import random
import ../hardware { Controller, Level, Period, Version }
import ../simulator { Frame, Simulator }
import ./walks { Walks }

// How far the controller gets between two calls. A bursty one mostly stays where it is.
pub type Pace = crawling | steady | bursty

pub shared type Restless {
  simulator: Simulator,
  frames: Period,
  pace: Pace,
  rng: random.Rng,
  pub readonly log: List<Frame> = [],
  // For each level, the next frame to begin when the driver last asked for its running version.
  pub readonly asked_before: [Int; 16] = [0; 16],
  stage: Stage = :stopped,
}

// A frame's other walks are only followed once the driver has written a word that they could read.
type Stage = stopped | between_frames | in_frame | in_edited_frame(Walks)

pub fn Restless.new(words: Size, frames: Period, pace: Pace, seed: u64) -> Restless {
  Restless { simulator: Simulator.new(words), frames, pace, rng: random.new(seed) }
}

pub Restless is Controller {
  fn stop(edit self) {
    @simulator.stop()
    @stage = :stopped
  }

  fn start(edit self, frames: Period) {
    @simulator.start(frames)
    @stage = :between_frames
  }

  fn store(edit self, at: Size, word: u64) {
    @drift()
    if at >= @frames { @check_store(at) }
    if @stage is :in_frame and (at >= @frames or u64(at) == @simulator.frame() % u64(@frames)) {
      walks = Walks.new(@simulator.memory, @frames, @simulator.frame(), @simulator.running)
      @stage = :in_edited_frame(walks)
    }

    @simulator.store(at, word)
    if edit @stage is :in_edited_frame(walks) { walks.note_store(@simulator.memory, at) }
  }

  fn publish(edit self, version: Version) {
    @drift()
    @simulator.publish(version)
  }

  fn running_version(edit self, level: Level) -> Version {
    @drift()
    @asked_before[level] = @next_frame()
    @simulator.running_version(level)
  }

  fn frame(edit self) -> u64 {
    @drift()
    @simulator.frame()
  }
}

fn Restless.drift(edit self) {
  steps = match @pace {
    :crawling => @rng.below(2)
    :steady => @rng.below(12)
    :bursty => if @rng.below(12) == 0 { @rng.below(120) } else { 0 }
  }

  for _ in 0..steps {
    if @stage is :between_frames { @stage = :in_frame }
    if @simulator.step() is some(frame) { @end_frame(frame) }
  }
}

fn Restless.end_frame(edit self, take frame: Frame) {
  if @stage is :in_edited_frame(walks) and not walks.all_carry_out(frame.transfers) {
    panic("a frame's transfers depend on the controller's speed")
  }

  @log.push(frame)
  @stage = :between_frames
}

// The number of the next frame to begin. Reading it doesn't move the controller on.
pub fn Restless.next_frame(self) -> Int {
  @log.size + if @stage is :between_frames { 0 } else { 1 }
}

pub fn Restless.run_frames(edit self, count: Int) {
  for _ in 0..count { @end_frame(@simulator.run_frame()) }
}

// A linked descriptor may get a new link, an end or a handover. Any other write to one that the
// controller can reach means that it's being reused.
fn Restless.check_store(self, at: Size) {
  word = (at - @frames) % hardware.descriptor_words
  descriptor = at - word
  is_linked = @simulator.memory[..@frames].any(link => @leads_to(Size(link), descriptor))
  is_ahead = @simulator.cursor() is some(cursor) and @leads_to(cursor, descriptor)
  is_edit =
    is_linked and [hardware.link_word, hardware.until_word, hardware.handover_word].has(word)
  if (is_linked or is_ahead) and not is_edit { panic("a descriptor was reused within reach") }
}

fn Restless.leads_to(self, start: Size, descriptor: Size) -> Bool {
  var link = start
  for _ in 0..@simulator.memory.size {
    if link == hardware.end_of_list { return false }
    if link == descriptor { return true }
    link = Size(@simulator.memory[link + hardware.link_word])
  }

  panic("the links go round in a circle")
}
