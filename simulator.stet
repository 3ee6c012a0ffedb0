// A controller in software, for demos and tests. It only moves when it's told to, and can be moved
// one read at a time, so a test can stop it anywhere in a frame.

pub module

import ./hardware { Controller, Cue, Running, Transfer, Version, end_of_list }
import ./slots { Level, Period }

// What the controller did in one frame. `version` is the one that it ran at level 0.
pub data Frame { number: Int, version: Version, transfers: List<Transfer> }

// The time that the frame's transfers took, in nanoseconds.
pub fn Frame.time(self) -> Int { @transfers.sum(transfer => transfer.time()) }

// What the controller does next. The numbers are the positions of descriptors.
type Next =
  | stopped
  | begin_frame
  | read_frame_list
  | read_from(Size)
  | read_until(Size)
  | read_handover(Size)
  | read_transfer(Size)
  | read_link(Size)
  | end_frame

pub shared type Simulator {
  pub readonly memory: List<u64>,
  frames: Period = 1,
  published: Version = 0,
  pub readonly running: Running = [0; 16],
  current: Frame = Frame { number: 0, version: 0, transfers: [] },
  next: Next = :stopped,
}

// The memory starts out full of junk, as real memory does.
pub fn Simulator.new(words: Size) -> Simulator {
  Simulator { memory: List.filled(words, u64(0xdead_beef_dead_beef)) }
}

pub Simulator is Controller {
  pub fn stop(edit self) { @next = :stopped }

  pub fn start(edit self, frames: Period) {
    @frames = frames
    @published = 0
    @running = [0; 16]
    @current = Frame { number: 0, version: 0, transfers: [] }
    @next = :begin_frame
  }

  pub fn store(edit self, at: Size, word: u64) { @memory[at] = word }

  pub fn publish(edit self, version: Version) { @published = version }

  pub fn running_version(self, level: Level) -> Version { @running[level] }

  pub fn frame(self) -> u64 { u64(@current.number) }
}

// Runs to the end of the current frame. It panics if the controller is stopped.
pub fn Simulator.run_frame(edit self) -> Frame {
  if @next is :stopped { panic("the controller hasn't been started") }
  loop {
    if @step() is some(frame) { return frame }
  }
}

// Takes one step, which reads at most one word. Returns the frame, if that step finished it.
pub fn Simulator.step(edit self) -> Frame? {
  match copy @next {
    :stopped => {}
    :begin_frame => {
      @current.version = @published
      for level in 0..16 {
        if @current.number % (1 << level) == 0 { @running[level] = @published }
      }

      @next = :read_frame_list
    }
    :read_frame_list => @follow(@current.number % @frames)
    :read_from(at) => {
      has_begun = Cue.unpack(@memory[at + hardware.from_word]).has_come(@running)
      @next = if has_begun { :read_until(at) } else { :read_link(at) }
    }
    :read_until(at) => {
      has_ended = @memory[at + hardware.until_word] <= @current.version
      @next = if has_ended { :read_link(at) } else { :read_handover(at) }
    }
    :read_handover(at) => {
      is_replaced = Cue.unpack(@memory[at + hardware.handover_word]).has_come(@running)
      @next = if is_replaced { :read_link(at) } else { :read_transfer(at) }
    }
    :read_transfer(at) => {
      word = @memory[at + hardware.transfer_word]
      @current.transfers.push(Transfer.unpack(word) else panic("a linked descriptor holds junk"))
      @next = :read_link(at)
    }
    :read_link(at) => @follow(at + hardware.link_word)
    :end_frame => {
      @next = :begin_frame
      following = Frame { number: @current.number + 1, version: @current.version, transfers: [] }
      return replace(edit @current, following)
    }
  }

  none
}

fn Simulator.follow(edit self, link_at: Size) {
  link = Size(@memory[link_at])
  @next = if link == end_of_list { :end_frame } else { :read_from(link) }
}

// The position of the descriptor that the controller is in the middle of, if there is one.
pub fn Simulator.cursor(self) -> Size? {
  match @next {
    :read_from(at) | :read_until(at) | :read_handover(at) | :read_transfer(at) | :read_link(at) =>
      at
    :stopped | :begin_frame | :read_frame_list | :end_frame => none
  }
}
