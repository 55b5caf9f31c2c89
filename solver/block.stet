// Decodes one block.
//
// No block can be solved from fewer packets than it has source symbols, so that many are just
// stored. Then the system is peeled once, and the equations that peeling didn't use are rewritten
// in terms of the inactive columns. So is each later packet, as it comes. Each of those steps keeps
// the system's rank, so the block is solvable exactly when that small remainder is. Payloads aren't
// touched until then.

import ./elimination { Elimination, bit_row_size, flip_bit }
import ./peeling { Plan }
import ../code/equations { Code, dense_count }
import ../code/precode
import ../code/rows { Rows }
import ../code/symbols { Symbols, add }
import ../wire/layout { SymbolSize }

pub type Block {
  code: Code,
  symbol_size: SymbolSize,
  rounds: Set<u64> = Set(),  // of the packets that are stored

  // The sparse equations. The symbols at each row's columns add up to its payload.
  rows: List<List<u32>> = [],
  payloads: List<List<u8>> = [],
  remainder: Remainder? = none,
}

type Remainder {
  plan: Plan,

  // For each column, a bit for each inactive column that its value depends on.
  dependence: Symbols,
  elimination: Elimination,
  accepted: List<Equation> = [],
}

type Equation = sparse(row: Size) | dense(parity: Size)

pub fn Block.new(code: Code, symbol_size: SymbolSize) -> Block { Block { code, symbol_size } }

// Returns whether the packet was kept. It's only dropped if it follows from those that were.
pub fn Block.receive(edit self, round: u64, payload: [u8]) -> Bool {
  require payload.size == @symbol_size

  if @rounds.has(round) { return false }
  columns = @code.packet_columns(round)
  if edit @remainder is some(remainder) {
    if not remainder.offer_row(@rows.size, columns) { return false }
  }

  @rounds.add(round)
  @rows.push(columns)
  @payloads.push(copy payload)
  if @rounds.size == @code.source_count {
    @add_sparse_precode()
    @remainder = Remainder.new(@code, @rows)
  }

  true
}

pub fn Block.is_solvable(self) -> Bool {
  @remainder is some(remainder) and remainder.elimination.is_complete()
}

// Returns the first `size` bytes of the block's source symbols.
pub fn Block.solve(self, size: Size) -> List<u8> {
  require @is_solvable(), size <= @code.source_count * @symbol_size

  remainder = @remainder else panic("a solvable block has been peeled")

  // Take the inactive symbols to be zero. How far the remainder's equations then are from holding
  // depends only on what those symbols really are.
  var symbols = Symbols.zeros(@code.column_count(), @symbol_size)
  @substitute(remainder.plan, edit symbols)
  errors = @errors(remainder.accepted, symbols)
  for unknown, column in remainder.plan.inactive {
    errors.add_to(edit symbols.at(column), remainder.elimination.recipe(unknown))
  }

  // Going through the sparse rows again is far cheaper than adding in each column's dependence.
  @substitute(remainder.plan, edit symbols)
  symbols.into_bytes(size)
}

fn Block.add_sparse_precode(edit self) {
  for i, sum in @code.sparse_sums() {
    @rows.push(sum + [u32(@code.source_count + i)])
    @payloads.push(List.filled(@symbol_size, u8(0)))
  }
}

// Corrects each peeled symbol in turn, so that the equation which gives it holds.
fn Block.substitute(self, plan: Plan, edit symbols: Symbols) {
  var error = List.filled(@symbol_size, u8(0))
  for step in plan.steps {
    error.copy_from(@payloads[step.row])
    symbols.add_to(edit error, @rows[step.row])
    add(edit symbols.at(step.column), error)
  }
}

// Returns the difference between the two sides of each equation, given these symbols.
fn Block.errors(self, equations: [Equation], symbols: Symbols) -> Symbols {
  dense = dense_errors(@code, symbols)
  var errors = Symbols.zeros(equations.size, @symbol_size)
  for i, equation in equations {
    match equation {
      :dense(parity) => errors.at(i).copy_from(dense.at(parity))
      :sparse(row) => {
        errors.at(i).copy_from(@payloads[row])
        symbols.add_to(edit errors.at(i), @rows[row])
      }
    }
  }

  errors
}

fn dense_errors(code: Code, symbols: Symbols) -> Symbols {
  var errors = precode.dense_sums(code, symbols)
  for i in 0..dense_count { add(edit errors.at(i), symbols.at(code.first_dense() + i)) }
  errors
}

fn Remainder.new(code: Code, rows: [List<u32>]) -> Remainder {
  sparse = Rows.of(rows.map(row => row.filter(column => column < code.first_dense())))
  var plan = peeling.plan(sparse, code.first_dense())
  for column in code.first_dense()..code.column_count() { plan.inactive.push(u32(column)) }
  var remainder = Remainder {
    dependence: trace_dependence(plan, rows, code.column_count()),
    elimination: Elimination.new(plan.inactive.size),
    plan,
  }

  for row in copy remainder.plan.spare_rows { _ = remainder.offer_row(row, rows[row]) }
  dense = dense_errors(code, remainder.dependence)
  for parity in 0..dense_count { _ = remainder.offer(:dense(parity), dense.at(parity)) }
  remainder
}

// This is substitution with rows of bits for symbols, where each inactive column stands for itself.
fn trace_dependence(plan: Plan, rows: [List<u32>], column_count: Size) -> Symbols {
  var dependence = Symbols.zeros(column_count, bit_row_size(plan.inactive.size))
  for unknown, column in plan.inactive { flip_bit(edit dependence.at(column), unknown) }

  var bits = List.filled(dependence.symbol_size, u8(0))
  for step in plan.steps {
    bits.fill(0)
    dependence.add_to(edit bits, rows[step.row])
    dependence.at(step.column).copy_from(bits)
  }

  dependence
}

fn Remainder.offer_row(edit self, row: Size, columns: [u32]) -> Bool {
  var bits = List.filled(@dependence.symbol_size, u8(0))
  @dependence.add_to(edit bits, columns)
  @offer(:sparse(row), bits)
}

fn Remainder.offer(edit self, equation: Equation, bits: [u8]) -> Bool {
  is_new = @elimination.accept(bits)
  if is_new { @accepted.push(equation) }
  is_new
}
