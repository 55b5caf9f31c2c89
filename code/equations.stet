// The code itself: which symbols make up each parity symbol, and each packet.
//
// A block's symbols are numbered in three groups, and a symbol's number is its column in the
// equations.
// - The source symbols are the book's.
// - The sparse parity symbols each add up a few percent of the source. They recover the symbols
//   that no packet happened to include, and peel as cheaply as packets do.
// - The dense parity symbols each add up about half of both those groups, and catch whatever the
//   sparse equations still leave open. They're what makes the code as good as a fully random one.
//
// Everything here is part of the packet format, so a change needs a new format tag.

import splitmix
import ../wire/layout { SymbolCount }

pub const dense_count = 32

const sparse_sums_per_source = 3
const dense_symbols_per_packet = 2
const max_degree = 32

// The shape of the code for one size of block.
pub data Code { source_count: SymbolCount, sparse_count: Size }

pub fn Code.new(source_count: SymbolCount) -> Code {
  // Packets miss under 1% of the symbols on average, and the root allows for bad luck.
  sparse_count = source_count / 100 + (2 * source_count).isqrt() + sparse_sums_per_source
  Code { source_count, sparse_count }
}

// The column of the first dense parity symbol, which is also the number of columns before it.
pub fn Code.first_dense(self) -> Size { @source_count + @sparse_count }

pub fn Code.column_count(self) -> Size { @first_dense() + dense_count }

// Returns the source columns that each sparse parity symbol is the sum of.
pub fn Code.sparse_sums(self) -> List<List<u32>> {
  var sums = List.filled(@sparse_count, List<u32>()), picked = List<u32>()
  for column in 0..@source_count {
    var draws = Draws.new(:sparse_parity, u64(column))
    picked.clear()
    draws.pick(sparse_sums_per_source, 0, @sparse_count, edit picked)
    for parity in picked { sums[parity].push(u32(column)) }
  }

  sums
}

// The dense parity comes from a running sum of the columns before it. After each column, the sum so
// far is added to the two parity symbols that this returns, counted from the first dense one. That
// takes three additions for each column, where independent random sums would take sixteen.
pub fn dense_taps(column: Size) -> [Size; 2] {
  var draws = Draws.new(:dense_parity, u64(column))
  first = draws.below(dense_count)
  [first, (first + 1 + draws.below(dense_count - 1)) % dense_count]
}

// Returns the columns that a block's packet in this round is the sum of. No column is repeated.
pub fn Code.packet_columns(self, round: u64) -> List<u32> {
  var draws = Draws.new(:packet, round), columns = List<u32>()
  degree = min(draws.degree(), @first_dense())
  columns.reserve(degree + dense_symbols_per_packet)
  draws.pick(degree, 0, @first_dense(), edit columns)
  draws.pick(dense_symbols_per_packet, @first_dense(), dense_count, edit columns)
  columns
}

// Each purpose has its own streams of random numbers.
type Purpose = sparse_parity | dense_parity | packet

type Draws { state: u64 }

fn Draws.new(purpose: Purpose, index: u64) -> Draws {
  Draws { state: splitmix.mix(splitmix.mix(index) +% u64(Int(purpose))) }
}

fn Draws.below(edit self, limit: Size) -> Size {
  require limit > 0

  Int(splitmix.next(edit @state).mul_high(u64(limit)))
}

// The ideal soliton distribution, in which degree d has a chance of 1 / (d (d - 1)). Its tail is
// folded into max_degree, and one packet in 128 has degree 1, so that peeling can start.
fn Draws.degree(edit self) -> Size {
  if @below(128) == 0 { return 1 }
  scale = 1 << 32
  min(scale / (@below(scale - 1) + 1) + 1, max_degree)
}

// Appends `count` different numbers from `first..first + choices`, by Floyd's sampling algorithm.
fn Draws.pick(edit self, count: Size, first: Size, choices: Size, edit picked: List<u32>) {
  require count <= choices

  start = picked.size
  for last in choices - count..choices {
    drawn = u32(first + @below(last + 1))
    picked.push(if picked[start..].has(drawn) { u32(first + last) } else { drawn })
  }
}
