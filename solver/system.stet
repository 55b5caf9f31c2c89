// A block's equations, once they've been peeled.
//
// The equations that peeling didn't use are rewritten in terms of the inactive columns, and so is
// each later packet, as it comes. Each of those steps keeps the system's rank, so the block is
// solvable exactly when that small remainder is. Payloads aren't touched until then.

import ./bits as bit_rows { bit_row_size, flip_bit }
import ./catches { Catches, Caught }
import ./elimination { Elimination }
import ./sparse { Equation, Payloads, Sparse }
import ../code/equations { dense_count }
import ../code/precode { Precode }
import ../code/symbols { Symbols, plus }

// The dependence is traced in stripes of this many bytes.
const trace_width = 32

pub type System {
  sparse: Sparse,

  // For each column, a bit for each inactive column that its value depends on, in stripes. It's
  // dropped once the system is solvable.
  dependence: List<Symbols>,
  elimination: Elimination,
  accepted: List<Accepted> = [],
}

type Accepted = sparse(Equation) | dense(parity: Size)

pub fn System.new(precode: Precode, catches: Catches) -> System {
  (sparse, spares) = Sparse.new(precode, catches)
  row_size = bit_row_size(sparse.inactive.size)
  var dense = Symbols.zeros(dense_count, row_size)
  dependence =
    List.filled_by(row_size / trace_width, stripe => trace(precode, sparse, stripe, edit dense))

  var system = System { elimination: Elimination.new(sparse.inactive.size), sparse, dependence }
  for equation in spares {
    _ = system.offer(:sparse(equation), system.in_unknowns(equation))
  }

  for parity in 0..dense_count { _ = system.offer(:dense(parity), dense.at(parity)) }
  system
}

pub fn System.is_solvable(self) -> Bool { @elimination.is_complete() }

// Returns whether the packet was kept. It's only dropped if it follows from those that were.
pub fn System.add(edit self, packet: Caught) -> Bool {
  require not @is_solvable()

  spec before = @sparse
  equation = @sparse.add(packet)
  is_new = @offer(:sparse(equation), @in_unknowns(equation))
  if not is_new { @sparse.remove(equation, proof_only(before)) }
  is_new
}

fn System.offer(edit self, equation: Accepted, bits: [u8]) -> Bool {
  // allow(slow-guard): it reads under 32 bytes, and accepting the equation reads far more.
  is_new = @elimination.accept(bits)
  if is_new { @accepted.push(equation) }
  if @is_solvable() { @dependence = [] }
  is_new
}

// This is substitution with rows of bits for symbols, where each inactive column stands for itself.
// Returns one stripe of the dependence, and fills in that stripe of the dense equations.
simd fn trace(precode: Precode, sparse: Sparse, stripe: Size, edit dense: Symbols) -> Symbols {
  var bits = Symbols.zeros(precode.code.column_count(), trace_width)
  for bit, column in sparse.inactive[stripe * trace_width * 8..].first_items(trace_width * 8) {
    var itself = [u8(0); trace_width]
    flip_bit(edit itself, bit)
    bits.store<trace_width>(column, itself)
  }

  sparse.substitute<trace_width>(none, true, edit bits)
  for parity, error in precode.dense_errors<trace_width>(bits) {
    dense.write(parity, stripe * trace_width, error)
  }

  bits
}

// Returns an equation as a bit for each inactive column.
simd fn System.in_unknowns(self, equation: Equation) -> List<u8> {
  var bits = List<u8>()
  for stripe in @dependence {
    bits.extend(@sparse.error<trace_width>(equation, none, true, stripe))
  }

  bits
}

// Returns the width of the stripes that symbols of this size are solved in. They're as few as they
// can be, with up to 256 bytes each, and then as narrow as they can be, in whole vectors.
pub fn stripe_width(symbol_size: Size) -> Size {
  require symbol_size > 0

  symbol_size.ceil_div(symbol_size.ceil_div(256)).round_up(32)
}

// Returns one stripe of all the block's symbols. Every payload has to have `width` bytes from the
// offset on. Those that are past its end can be anything, and only affect the same bytes here.
pub fn System.solve(self, precode: Precode, payloads: Payloads, width: Size) -> Symbols {
  require @is_solvable()

  match width {
    32 => @solve_stripe<32>(precode, payloads)
    64 => @solve_stripe<64>(precode, payloads)
    96 => @solve_stripe<96>(precode, payloads)
    128 => @solve_stripe<128>(precode, payloads)
    160 => @solve_stripe<160>(precode, payloads)
    192 => @solve_stripe<192>(precode, payloads)
    224 => @solve_stripe<224>(precode, payloads)
    256 => @solve_stripe<256>(precode, payloads)
    else => panic("stripe_width gives no other width")
  }
}

simd fn System.solve_stripe<width>(self, precode: Precode, payloads: Payloads) -> Symbols {
  // Take the inactive symbols to be zero. How far the remainder's equations then are from holding
  // depends only on what those symbols really are.
  var symbols = Symbols.zeros(precode.code.column_count(), width)
  @sparse.substitute<width>(payloads, false, edit symbols)
  dense = precode.dense_errors<width>(symbols)
  var errors = Symbols.zeros(@accepted.size, width)
  for i, accepted in @accepted {
    match accepted {
      :dense(parity) => errors.store<width>(i, dense[parity])
      :sparse(equation) =>
        errors.store<width>(i, @sparse.error<width>(equation, payloads, false, symbols))
    }
  }

  for unknown, column in @sparse.inactive {
    var sum = [u8(0); width]
    elimination.each_set_bit(@elimination.recipe(unknown), i => {
      sum = plus<width>(sum, errors.load<width>(i))
    })

    symbols.store<width>(column, sum)
  }

  // Going through the sparse rows again is far cheaper than adding in each column's dependence.
  @sparse.substitute<width>(payloads, true, edit symbols)
  symbols
}
