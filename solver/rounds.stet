// The rounds that a block has heard. They mostly come in order, so they're kept as words of bits,
// and the word that was used last is at hand.

pub type Rounds {
  index: u64 = 0,  // of that word
  word: u64 = 0,
  others: Map<u64, u64> = Map(),  // its own entry here may be out of date
}

pub fn Rounds.new() -> Rounds { Rounds {} }

// Returns whether the round is new.
pub inline fn Rounds.add(edit self, round: u64) -> Bool {
  if round / 64 != @index { @turn_to(round / 64) }
  bit = u64(1) << Int(round % 64)
  is_new = @word & bit == 0
  @word |= bit
  is_new
}

fn Rounds.turn_to(edit self, index: u64) {
  if @word != 0 { @others[@index] = @word }
  @word = @others.get(index) else 0
  @index = index
}
