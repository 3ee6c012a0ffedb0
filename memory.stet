// The memory that's shared with the controller. The driver only writes it, so the proofs keep a
// record of what it holds, which takes no room or time in a build.

import ./hardware { Controller }

pub type Memory { words: ProofOnly<SpecMap<Int, u64>> = proof_only(SpecMap<Int, u64>()) }

pub fn Memory.new() -> Memory {
  claim every at: Int { result.word(at) is none }

  Memory {}
}

// What was last stored at a position. It's none if nothing has been, so the word could be any junk.
pub spec fn Memory.word(self, at: Int) -> u64? {
  opaque
  @words.get(at)
}

// Whether each store of this call wrote what its word still holds. A controller that reads a word
// during such a call gets either its old value or its new one, and nothing in between.
pub spec fn Memory.keeps_each_store(self) -> Bool {
  every Controller.store(at, word) returned _ { @word(at) == word }
}

pub fn Memory.store(edit self, at: Size, word: u64) {
  claim Controller.store(at, word) called and Controller.store.calls.size == 1
  claim @word(at) == word
  claim every other: Int { other == at or @word(other) == (old self).word(other) }

  Controller.store(at, word)
  @words = proof_only(@words.with_entry(at, word))
}
