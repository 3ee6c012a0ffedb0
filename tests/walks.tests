// Follows a frame at every speed at once. A simulated controller makes each read at just one
// moment, but a real one could have made it between any two of the driver's stores in that frame.

import ../hardware {
  Cue, Running, Transfer, descriptor_words, end_of_list, from_word, handover_word, link_word,
  transfer_word, until_word,
}

// The position of the word that a controller reads next, if any, and what it has carried out.
data Walk { next: Size?, transfers: List<u64> }

// Each place that a controller could have got to in one frame.
pub type Walks { frames: Size, running: Running, reached: Set<Walk> = Set() }

pub fn Walks.new(memory: [u64], frames: Size, frame: u64, running: Running) -> Walks {
  var walks = Walks { frames, running }
  walks.follow(memory, Walk { next: Size(frame % u64(frames)), transfers: [] })
  walks
}

// A controller that hadn't read this word yet may now go another way.
pub fn Walks.note_store(edit self, memory: [u64], at: Size) {
  for walk in @reached.filter(each => each.next == at) { @follow(memory, walk) }
}

pub fn Walks.all_carry_out(self, transfers: [Transfer]) -> Bool {
  words = transfers.map(transfer => transfer.pack())
  @reached.all(walk => walk.next is not none or walk.transfers == words)
}

// Goes on to the end of the frame, and records each place on the way.
fn Walks.follow(edit self, memory: [u64], take start: Walk) {
  var walk = start
  for _ in 0..=memory.size {
    _ = @reached.add(walk)
    at = walk.next else return
    word = memory[at]
    offset = if at < @frames { link_word } else { (at - @frames) % descriptor_words }
    descriptor = at - offset
    if offset == transfer_word { walk.transfers.push(word) }
    walk.next = if offset == link_word {
      if word == end_of_list { none } else { Size(word) + from_word }
    } else if offset == from_word and Cue.unpack(word).has_come(@running) {
      descriptor + until_word
    } else if offset == until_word and word > @running[0] {
      descriptor + handover_word
    } else if offset == handover_word and not Cue.unpack(word).has_come(@running) {
      descriptor + transfer_word
    } else {
      descriptor + link_word
    }
  }

  panic("the links go round in a circle")
}

test "a link that's wrong for just one store spoils the frame" {
  mouse = Transfer { address: 1, speed: :low, bytes: 4 }
  var memory: List<u64> = [
    1,
    end_of_list,
    mouse.pack(),
    0,
    hardware.no_end,
    hardware.no_handover.pack(),
  ]
  var walks = Walks.new(memory, 1, 0, [0; 16])
  expect walks.all_carry_out([mouse]) and not walks.all_carry_out([])

  for link in [u64(end_of_list), 1] {
    memory[0] = link
    walks.note_store(memory, 0)
  }

  expect not walks.all_carry_out([mouse])
}
