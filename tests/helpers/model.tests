// What a school should know and answer. It's worked out by plain elimination on every packet that
// the school heard, or that a school it pooled with did, and shares no code with the solver.

import fountain { Encoder, Outcome, Progress }
import ./plain { Gauss }
import ../../code/equations { Code }
import ../../wire/layout

pub type Model {
  code: Code,
  all_heard: List<Gauss>,
  heard: Set<u64> = Set(),
  pub readonly kept: List<u64> = [],
  kept_counts: List<Int>,
}

pub fn Model.new(encoder: Encoder) -> Model {
  code = Code.new(layout.SymbolCount(encoder.block_symbols()))
  Model {
    code,
    all_heard: List.filled(encoder.block_count(), Gauss.of_precode(code)),
    kept_counts: List.filled(encoder.block_count(), 0),
  }
}

fn Model.is_finished(self) -> Bool { @all_heard.all(gauss => gauss.is_solved()) }

// Returns the packet's block, and whether it raised the rank there.
fn Model.learn(edit self, number: u64) -> (Size, Bool) {
  turn = layout.turn(number, @all_heard.size)
  @heard.add(number)
  (turn.block, @all_heard[turn.block].add(plain.packet_columns(@code, turn.round)))
}

pub fn Model.receive(edit self, number: u64) -> Outcome {
  if @is_finished() { return :not_needed }
  (block, is_new) = @learn(number)

  // Until a block has as many packets as symbols, it only turns away exact repeats.
  is_filling = @kept_counts[block] < @code.source_count
  if not is_new and (not is_filling or @kept.has(number)) { return :not_needed }
  @kept.push(number)
  @kept_counts[block] += 1
  if @is_finished() { :finished } else { :kept }
}

pub fn Model.pool(edit self, other: Model) -> Outcome {
  if @is_finished() { return :not_needed }
  answers = other.kept.map(number => @receive(number))

  // The packets that the other school dropped mustn't be missed.
  for number in other.heard { _ = @learn(number) }
  if @is_finished() { :finished } else if answers.has(:kept) { :kept } else { :not_needed }
}

pub fn Model.progress(self) -> Progress {
  var needed_packets = 0
  for block, gauss in @all_heard {
    if not gauss.is_solved() {
      needed_packets += max(@code.source_count - @kept_counts[block], 1)
    }
  }

  decoded_blocks = @all_heard.count(gauss => gauss.is_solved())
  Progress { decoded_blocks, block_count: @all_heard.size, needed_packets }
}
