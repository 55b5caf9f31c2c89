// A block's sparse equations, in the order that peeling solves them.
//
// Each byte of a symbol is solved independently of the rest, so the functions here work on one
// stripe of the block at a time. That fits in a core's cache, where the whole block wouldn't.

import ./peeling
import ../code/equations { Code, PacketColumns, dense_count }
import ../code/precode { Precode }
import ../code/rows { Rows }
import ../code/symbols { Symbols, plus, stripe_at }

// A packet that was kept, and where its payload starts among those that the decoder has stored.
pub data Caught { round: u64, payload: Size }

// The symbols at some columns add up to a payload.
pub data Equation {
  payload: Size?,  // none for the precode's, whose sums are zero
  start: u32,      // where its columns before the dense ones are, in `rows.columns`
  count: u16,
  dense: [u8; 2],  // the precode's have the same one twice, which cancels out
}

// The equation gives the column, in terms of inactive columns and those of earlier steps.
data Step { equation: Equation, column: u32 }

pub type Sparse { code: Code, rows: Rows, steps: List<Step>, pub readonly inactive: List<u32> }

// Peels the equations of the precode and these packets, and also returns those that no step uses.
pub fn Sparse.new(precode: Precode, caught: [Caught]) -> (Sparse, List<Equation>) {
  code = precode.code
  packets = caught.map(packet => code.packet(packet.round))
  var rows = Rows.sized_by(packets.size + code.sparse_count, row => {
    if row < packets.size {
      packets[row].degree
    } else {
      precode.sparse.at(row - packets.size).size
    }
  })

  var equations = List<Equation>()
  equations.reserve_exact(rows.count())
  for row, packet in packets {
    [first, second] = packet.draw(edit rows.at(row))
    equations.push(equation_in(rows, row, caught[row].payload, [u8(first), u8(second)]))
  }

  for parity in 0..code.sparse_count {
    rows.at(packets.size + parity).copy_from(precode.sparse.at(parity))
    equations.push(equation_in(rows, packets.size + parity, none, [0, 0]))
  }

  var plan = peeling.plan(rows, code.first_dense())
  for column in code.first_dense()..code.column_count() { plan.inactive.push(u32(column)) }
  steps = plan.steps.map(step => Step { equation: equations[step.row], column: step.column })
  spares = plan.spare_rows.map(row => equations[row])
  (Sparse { code, rows, steps, inactive: take plan.inactive }, spares)
}

inline fn equation_in(rows: Rows, row: Size, payload: Size?, dense: [u8; 2]) -> Equation {
  Equation { payload, start: rows.starts[row], count: u16(rows.at(row).size), dense }
}

// Adds the equation of a packet that came after peeling.
pub fn Sparse.add(edit self, packet: Caught) -> Equation {
  drawn = @code.packet(packet.round)
  var columns = List.filled(drawn.degree, u32(0))
  [first, second] = drawn.draw(edit columns)
  @rows.push(columns)
  equation_in(@rows, @rows.count() - 1, packet.payload, [u8(first), u8(second)])
}

// Forgets the equation that was added last.
pub fn Sparse.remove_last(edit self) { @rows.pop() }

// What the equations' sums should be, in one stripe: the bytes from `offset` on in each payload.
pub data Payloads { bytes: [u8], offset: Size }

// Payloads are read in a random order, so each is fetched this many steps before it's needed.
const fetch_distance = 8

// Corrects each peeled symbol in turn, so that the equation which gives it holds. With no payloads,
// every sum is taken to be zero.
pub inline fn Sparse.substitute<width>(
  self,
  payloads: Payloads?,
  has_dense: Bool,
  edit symbols: Symbols,
) {
  for i, step in @steps {
    if @steps.get(i + fetch_distance) is some(later) {
      @rows.columns.prefetch(later.equation.start)
      if payloads is some(stored) and later.equation.payload is some(at) {
        for line in 0..width.ceil_div(64) { stored.bytes.prefetch(at + stored.offset + line * 64) }
      }
    }

    error = @error<width>(step.equation, payloads, has_dense, symbols)
    symbols.store<width>(step.column, plus<width>(symbols.load<width>(step.column), error))
  }
}

// Returns the difference between the two sides of an equation. If `has_dense` is false, the dense
// symbols are all zero, and needn't be read.
pub inline fn Sparse.error<width>(
  self,
  equation: Equation,
  payloads: Payloads?,
  has_dense: Bool,
  symbols: Symbols,
) -> [u8; width] {
  var error = [u8(0); width]
  if payloads is some(stored) and equation.payload is some(at) {
    error = plus<width>(error, stripe_at<width>(stored.bytes, at + stored.offset))
  }

  if has_dense {
    for dense in equation.dense {
      error = plus<width>(error, symbols.load<width>(@code.first_dense() + dense))
    }
  }

  for column in @rows.columns[equation.start..][..equation.count] {
    error = plus<width>(error, symbols.load<width>(column))
  }

  error
}
