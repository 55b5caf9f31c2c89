// The code itself: which symbols make up each parity symbol, and each packet.
//
// A block's symbols are numbered in three groups, and a symbol's number is its column in the
// equations.
// - The source symbols are the book's.
// - The sparse parity symbols each add up a few percent of the source. They recover the symbols
//   that no packet happened to include, and peel as cheaply as packets do.
// - The dense parity symbols each add up about half of both those groups, and catch whatever the
//   sparse equations still leave open. They're what makes the code as good as a fully random one.
//
// Everything here is part of the packet format, so a change needs a new format tag.

import splitmix
import ../wire/layout { SymbolCount }

pub const dense_count = 32

pub const sparse_sums_per_source = 3
const dense_symbols_per_packet = 2
const max_degree = 32

// No packet is the sum of more columns than this.
pub const max_packet_columns = max_degree + dense_symbols_per_packet

// What `Code.new` gives the smallest block and the largest.
pub type SparseCount = Int where 4 <= it <= 1020

// The shape of the code for one size of block.
pub data Code { source_count: SymbolCount, sparse_count: SparseCount }

pub fn Code.new(source_count: SymbolCount) -> Code {
  claim result.source_count == source_count

  // Packets miss under 1% of the symbols on average, and the root allows for bad luck.
  sparse_count = source_count / 100 + (2 * source_count).isqrt() + sparse_sums_per_source
  Code { source_count, sparse_count }
}

// The column of the first dense parity symbol, which is also the number of columns before it.
pub fn Code.first_dense(self) -> Size { @source_count + @sparse_count }

pub fn Code.column_count(self) -> Size { @first_dense() + dense_count }

// Returns the sparse parity symbols that include this source column, counted from the first one.
pub inline fn Code.sparse_parities(self, column: Size) -> [Size; sparse_sums_per_source] {
  claim every i in 0..sparse_sums_per_source { result[i] == @parities_of(column)[i] }

  var draws = Draws.new(:sparse_parity, u64(column))
  draws.pick_few<sparse_sums_per_source>(@sparse_count)
}

pub spec fn Code.parities_of(self, column: Size) -> [u32] {
  opaque

  claim is_choice(result, sparse_sums_per_source, @sparse_count)

  Draws.new(:sparse_parity, u64(column)).picks(sparse_sums_per_source, @sparse_count)
}

// The dense parity comes from a running sum of the columns before it. After each column, the sum so
// far is added to the two parity symbols that this returns, counted from the first dense one. That
// takes three additions for each column, where independent random sums would take sixteen.
pub fn dense_taps(column: Size) -> [Size; 2] {
  claim never panics
  claim result[0] < dense_count and result[1] < dense_count and result[0] != result[1]

  var draws = Draws.new(:dense_parity, u64(column))
  first = draws.below(dense_count)
  [first, (first + 1 + draws.below(dense_count - 1)) % dense_count]
}

// The columns that a block's packet in this round is the sum of. The encoder and the decoder each
// work them out in their own way.
pub spec fn Code.columns_of(self, round: u64) -> [u32] {
  opaque

  claim every column in result { column < @column_count() }

  @packet(round).sparse() + @packet(round).dense().map(dense => u32(@first_dense() + dense))
}

// A packet's columns, counted but not yet drawn, so that the caller can find room for them.
pub type PacketColumns { pub readonly degree: Size, pub readonly first_dense: Size, draws: Draws }
  where 1 <= degree <= max_degree and degree <= first_dense < 1 << 17

pub spec fn PacketColumns.sparse(self) -> [u32] {
  opaque

  claim is_choice(result, @degree, @first_dense)

  @draws.picks(@degree, @first_dense)
}

pub spec fn PacketColumns.dense(self) -> [u32] {
  opaque

  claim is_choice(result, dense_symbols_per_packet, dense_count)

  @draws.after(@degree).picks(dense_symbols_per_packet, dense_count)
}

// Returns the columns that a block's packet in this round is the sum of.
pub inline fn Code.packet(self, round: u64) -> PacketColumns {
  claim never panics
  claim result.first_dense == @first_dense()

  var draws = Draws.new(:packet, round)
  degree = min(draws.degree(), @first_dense())
  PacketColumns { degree, first_dense: @first_dense(), draws }
}

// Fills `sparse` with the columns before the dense ones, none of them repeated. Returns the two
// dense ones, counted from the first.
pub inline fn PacketColumns.draw(self, edit sparse: [u32]) -> [Size; dense_symbols_per_packet] {
  require sparse.size == @degree

  claim sparse == @sparse()
  claim result[0] == @dense()[0] and result[1] == @dense()[1]

  var draws = @draws
  draws.pick(@first_dense, edit sparse)
  draws.pick_few<dense_symbols_per_packet>(dense_count)
}

// Writes all of a packet's columns at the start of `room`, and returns how many there are.
pub inline fn Code.packet_columns(self, round: u64, edit room: [u32; max_packet_columns]) -> Size {
  claim never panics
  claim result <= max_packet_columns and room[..result] == @columns_of(round)

  packet = @packet(round)
  for i, dense in packet.draw(edit room[..packet.degree]) {
    room[packet.degree + i] = u32(@first_dense() + dense)
  }

  packet.degree + dense_symbols_per_packet
}

// Each purpose has its own streams of random numbers.
type Purpose = sparse_parity | dense_parity | packet

type Draws { state: u64 }

inline fn Draws.new(purpose: Purpose, index: u64) -> Draws {
  Draws { state: splitmix.mix(splitmix.mix(index) +% u64(Int(purpose))) }
}

// The stream that's left after this many draws.
spec fn Draws.after(self, count: Int) -> Draws {
  if count <= 0 {
    self
  } else {
    Draws { state: @after(count - 1).state +% splitmix.increment }
  }
}

spec fn Draws.next_below(self, limit: Int) -> Int {
  opaque

  require limit > 0
  claim 0 <= result < limit

  Int(splitmix.mix(@state +% splitmix.increment)) * limit / (1 << 64)
}

inline fn Draws.below(edit self, limit: Size) -> Size {
  require limit > 0

  claim never panics
  claim result < limit
  claim result == (old self).next_below(limit) and @state == old @state +% splitmix.increment

  Int(splitmix.next(edit @state).mul_high(u64(limit)))
}

// The ideal soliton distribution, in which degree d has a chance of 1 / (d (d - 1)). Its tail is
// folded into max_degree, and one packet in 128 has degree 1, so that peeling can start.
inline fn Draws.degree(edit self) -> Size {
  claim 1 <= result <= max_degree

  if @below(128) == 0 { return 1 }
  scale = 1 << 32
  min(scale / (@below(scale - 1) + 1) + 1, max_degree)
}

// Whether these are `count` different numbers below `choices`.
pub spec fn is_choice(picked: [u32], count: Int, choices: Int) -> Bool {
  picked.size == count and picked.all_distinct(it => it) and every it in picked { it < choices }
}

// Floyd's sampling algorithm.
spec fn Draws.picks(self, count: Int, choices: Int) -> [u32] {
  require 0 <= count <= choices < 1 << 32
  decreases count
  claim is_choice(result, count, choices)

  if count == 0 { return [] }
  earlier = @picks(count - 1, choices - 1)
  drawn = u32(@after(count - 1).next_below(choices))
  earlier + [if earlier.has(drawn) { u32(choices - 1) } else { drawn }]
}

// Fills `picked` with different numbers below `choices`.
inline fn Draws.pick(edit self, choices: Size, edit picked: [u32]) {
  require picked.size <= choices < 1 << 32

  claim picked == (old self).picks(picked.size, choices) and self == (old self).after(picked.size)

  // A number can only be a repeat if its low six bits have been seen, and its next six too. That
  // saves most searches.
  var lows = u64(0), highs = u64(0)
  for i in 0..picked.size {
    invariant self == (old self).after(i)
    invariant picked[..i] == (old self).picks(i, choices - picked.size + i)
    invariant every j in 0..i {
      has_bit(lows, Int(picked[j]) & 63) and has_bit(highs, (Int(picked[j]) >> 6) & 63)
    }

    last = choices - picked.size + i
    var drawn = @below(last + 1)
    if (lows >> (drawn & 63)) & (highs >> ((drawn >> 6) & 63)) & 1 == 1 {
      if picked[..i].has(u32(drawn)) { drawn = last }
    }

    picked[i] = u32(drawn)
    lows |= u64(1) << (drawn & 63)
    highs |= u64(1) << ((drawn >> 6) & 63)
  }
}

// The same for a small fixed count, with no branch.
inline fn Draws.pick_few<count>(edit self, choices: Size) -> [Size; count] {
  require count <= choices < 1 << 32

  claim every i in 0..count { result[i] == (old self).picks(count, choices)[i] }

  var picked = [Size(0); count]
  for i in 0..count {
    invariant self == (old self).after(i)
    invariant every j in 0..i { picked[j] == (old self).picks(i, choices - count + i)[j] }

    last = choices - count + i
    drawn = @below(last + 1)
    var repeats = 0
    for earlier in 0..i {
      invariant repeats == Int(any j in 0..earlier { picked[j] == drawn })

      repeats |= Int(picked[earlier] == drawn)
    }

    picked[i] = drawn + repeats * (last - drawn)
  }

  picked
}
