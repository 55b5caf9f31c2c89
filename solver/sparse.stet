// A block's sparse equations, in the order that peeling solves them.
//
// Each byte of a symbol is solved independently of the rest, so the functions here work on one
// stripe of the block at a time. That fits in a core's cache, where the whole block wouldn't.

import ./catches { Catches, Caught }
import ./peeling
import ../code/equations { Code, PacketColumns, dense_count }
import ../code/precode { Precode }
import ../code/rows { Rows }
import ../code/symbols { Symbols, plus, stripe_at }
import ../wire/layout { SymbolSize }

// The symbols at some columns add up to a payload, or to zero if the equation is the precode's.
pub data Equation {
  slot: Size,      // of its payload
  start: u32,      // where its columns before the dense ones are, in `Sparse.columns`
  count: u16,      // of those columns
  dense: [u8; 2],  // the precode's have the same one twice, which cancels out
}

inline fn Equation.has_payload(self) -> Bool { @dense[0] != @dense[1] }

pub type Sparse {
  code: Code,
  columns: List<u32>,

  // Each step's equation gives the column at the same place in `peeled`, in terms of inactive
  // columns and those of earlier steps.
  steps: List<Equation>,
  peeled: List<u32>,
  pub readonly inactive: List<u32>,
}

// Peels the equations of the precode and these packets, and also returns those that no step uses.
pub fn Sparse.new(precode: Precode, catches: Catches) -> (Sparse, List<Equation>) {
  (rows, equations) = equations_of(precode, catches)
  code = precode.code
  var plan = peeling.plan(rows, code.first_dense())
  for column in code.first_dense()..code.column_count() { plan.inactive.push(u32(column)) }

  // Leave room for the packets that are still to come, so that they don't double the list.
  var columns = rows.into_columns()
  columns.reserve_exact((code.source_count - catches.count + 16) * 8)
  sparse = Sparse {
    code,
    columns,
    steps: plan.steps.map(step => equations[step.row]),
    peeled: plan.steps.map(step => step.column),
    inactive: take plan.inactive,
  }

  (sparse, plan.spare_rows.map(row => equations[row]))
}

// Returns the packets' equations and then the precode's, each with a row of its sparse columns.
fn equations_of(precode: Precode, catches: Catches) -> (Rows, List<Equation>) {
  code = precode.code
  packets = catches.list().map(caught => (caught.slot, code.packet(caught.round)))
  var rows = Rows.sized(List.filled_by(packets.size + code.sparse_count, row => {
    if row < packets.size {
      u32(packets[row].1.degree)
    } else {
      u32(precode.sparse.at(row - packets.size).size)
    }
  }))

  equations = List.filled_by(rows.count(), row => {
    start = rows.starts[row]
    edit columns = rows.at(row)
    if packets.get(row) is some((slot, packet)) {
      return draw_equation(packet, slot, start, edit columns)
    }

    columns.copy_from(precode.sparse.at(row - packets.size))
    Equation { slot: 0, start, count: u16(columns.size), dense: [0, 0] }
  })

  (rows, equations)
}

inline fn draw_equation(
  packet: PacketColumns,
  slot: Size,
  start: u32,
  edit columns: [u32],
) -> Equation {
  [first, second] = packet.draw(edit columns)
  Equation { slot, start, count: u16(columns.size), dense: [u8(first), u8(second)] }
}

// Adds the equation of a packet that came after peeling.
pub fn Sparse.add(edit self, caught: Caught) -> Equation {
  packet = @code.packet(caught.round)
  start = @columns.size
  @columns.grow_by(packet.degree, 0)
  draw_equation(packet, caught.slot, u32(start), edit @columns[start..])
}

// Forgets an equation, which has to be the one that was added last.
pub fn Sparse.remove(edit self, last: Equation) { @columns.truncate(last.start) }

// What the equations' sums should be, in one stripe: the bytes from `offset` on in each payload.
pub data Payloads { bytes: [u8], size: SymbolSize, offset: Size }

inline fn Payloads.start_of(self, equation: Equation) -> Int { equation.slot * @size + @offset }

// Payloads are read in a random order, so each is fetched this many steps before it's needed.
const fetch_distance = 8

// Corrects each peeled symbol in turn, so that the equation which gives it holds. With no payloads,
// every sum is taken to be zero.
pub inline fn Sparse.substitute<width>(
  self,
  payloads: Payloads?,
  has_dense: Bool,
  edit block: Symbols,
) {
  for i, step in @steps {
    if @steps.get(i + fetch_distance) is some(later) {
      @columns.prefetch(later.start)
      if payloads is some(stored) {
        symbols.prefetch<width>(stored.bytes, stored.start_of(later))
      }
    }

    error = @error<width>(step, payloads, has_dense, block)
    block.store<width>(@peeled[i], plus<width>(block.load<width>(@peeled[i]), error))
  }
}

// Returns the difference between the two sides of an equation. If `has_dense` is false, the dense
// symbols are all zero, and needn't be read.
pub inline fn Sparse.error<width>(
  self,
  equation: Equation,
  payloads: Payloads?,
  has_dense: Bool,
  block: Symbols,
) -> [u8; width] {
  var error = [u8(0); width]
  if payloads is some(stored) and equation.has_payload() {
    error = plus<width>(error, stripe_at<width>(stored.bytes, stored.start_of(equation)))
  }

  if has_dense {
    for dense in equation.dense {
      error = plus<width>(error, block.load<width>(@code.first_dense() + dense))
    }
  }

  for column in @columns[equation.start..][..equation.count] {
    error = plus<width>(error, block.load<width>(column))
  }

  error
}
