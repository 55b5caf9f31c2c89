// The rounds that a block has heard. They mostly come in order, so they're kept as words of bits,
// and the word that was used last is at hand.

pub type Rounds {
  index: u64 = 0,  // of that word
  word: u64 = 0,
  others: Map<u64, u64> = Map(),  // its own entry here may be out of date
}
  claim if @word == 0 { (@others.get(@index) else 0) == 0 }

pub spec fn Rounds.has(self, round: u64) -> Bool {
  opaque

  has_bit(@word_at(round / 64), Int(round % 64))
}

spec fn Rounds.word_at(self, index: u64) -> u64 {
  if index == @index { @word } else { @others.get(index) else 0 }
}

pub fn Rounds.new() -> Rounds {
  claim every round: u64 { not result.has(round) }

  Rounds {}
}

// Returns whether the round is new.
pub inline fn Rounds.add(edit self, round: u64) -> Bool {
  claim never panics
  claim result == not (old self).has(round)
  claim every other: u64 { @has(other) == (other == round or (old self).has(other)) }

  if round / 64 != @index { @turn_to(round / 64) }
  bit = u64(1) << Int(round % 64)
  is_new = @word & bit == 0
  @word |= bit
  is_new
}

fn Rounds.turn_to(edit self, index: u64) {
  claim @index == index and every other: u64 { @word_at(other) == (old self).word_at(other) }

  if @word != 0 { @others[@index] = @word }
  @word = @others.get(index) else 0
  @index = index
}
