// How each column's value depends on the inactive columns. That rewrites any equation as a row of
// bits, with one for each of them.

part proofs/dependence

import ./algebra { Order, mixed, totals }
import ./bits { bit_row_size, dot, is_set }
import ./sparse { Equation, Sparse }
import ../code/equations { dense_count }
import ../code/precode { Precode, dense_equation }
import ../code/sums { is_zero, total, value_at }
import ../code/symbols { Symbols }

// It's traced in stripes of this many bytes.
pub const trace_width = 32

// For each column, a bit for each inactive column that its value depends on.
pub type Dependence { stripes: List<Symbols> = [] }

pub spec fn Dependence.lanes(self) -> [List<u8>] {
  opaque

  claim result.size == @stripes.size * trace_width
  claim every at in 0..result.size {
    result[at] == @stripes[at / trace_width].lane(at % trace_width)
  }

  range_list(0, @stripes.size * trace_width)
    .map(at => @stripes[at / trace_width].lane(at % trace_width))
}

pub spec fn Dependence.is_of(self, order: Order) -> Bool {
  opaque

  @stripes.size == order.inactive.size.ceil_div(trace_width * 8)
    and every index, stripe in @stripes { is_trace(order, index, stripe) }
}

// Whether a row of bits has the same sum as these columns, wherever the steps' sums are zero.
pub spec fn rewrites(order: Order, row: [u8], columns: [u32]) -> Bool {
  row.size == order.inactive.size.ceil_div(256) * 32
    and (every bit in order.inactive.size..row.size * 8 { not is_set(row, bit) })
    and every lane: List<u8> {
      if order.holds(lane, []) { dot(row, order.unknowns(lane)) == total(lane, columns) }
    }
}

pub fn Dependence.empty() -> Dependence { Dependence {} }

pub fn Dependence.new(sparse: Sparse) -> Dependence {
  claim never panics
  claim result.is_of(sparse.order())

  count = bit_row_size(sparse.inactive.size) / trace_width
  Dependence { stripes: List.filled_by(count, index => trace(sparse, index)) }
}

// This is substitution with rows of bits for symbols, where each inactive column stands for itself.
simd fn trace(sparse: Sparse, index: Size) -> Symbols {
  proved require index * trace_width * 8 < sparse.inactive.size

  claim never panics
  claim is_trace(sparse.order(), index, result)

  var stripe = Symbols.zeros(sparse.code.column_count(), trace_width)
  first = index * trace_width * 8
  for unknown in first..min(first + trace_width * 8, sparse.inactive.size) {
    invariant every k in 0..trace_width {
      every i, column in sparse.inactive {
        stripe.lane(k)[column] == if i < unknown { own_byte(i, index * trace_width + k) } else { 0 }
      }
    }

    var itself = [u8(0); trace_width]
    itself[(unknown - first) / 8] = u8(1) << (unknown % 8)
    stripe.store<trace_width>(sparse.inactive[unknown], itself)
  }

  sparse.substitute<trace_width>(none, true, edit stripe)
  stripe
}

// Returns an equation as a bit for each inactive column.
pub simd fn Dependence.row(self, sparse: Sparse, equation: Equation) -> List<u8> {
  spec columns = sparse.rule(equation).columns

  proved require @is_of(sparse.order()), sparse.has(equation)

  claim never panics
  claim rewrites(sparse.order(), result, columns)

  var row = List<u8>()
  for index, stripe in @stripes {
    invariant row.size == index * trace_width
    invariant every at in 0..row.size { row[at] == total(@lanes()[at], columns) }

    row.extend(sparse.error<trace_width>(equation, none, true, stripe))
  }

  proof @totals_rewrite(sparse.order(), columns)
  row
}

// The same for each of the precode's dense equations.
pub simd fn Dependence.dense_rows(self, precode: Precode, order: ProofOnly<Order>) -> Symbols {
  proved require @is_of(order), order.is_valid(), order.column_count == precode.code.column_count()
  proved require 0 < order.inactive.size < 1 << 17

  claim never panics
  claim result.count == dense_count
  claim every parity in 0..dense_count {
    rewrites(order, result.symbol(parity), dense_equation(precode.code, parity))
  } by {
    @totals_rewrite(order, dense_equation(precode.code, parity))
  }

  var rows = Symbols.zeros(dense_count, @stripes.size * trace_width)
  for index, stripe in @stripes {
    invariant every parity in 0..dense_count {
      @starts_row(rows.symbol(parity), dense_equation(precode.code, parity), index)
    }

    errors = precode.dense_errors<trace_width>(stripe)
    for next in 0..dense_count {
      invariant every parity in 0..dense_count {
        @starts_row(
          rows.symbol(parity),
          dense_equation(precode.code, parity),
          index + Int(parity < next),
        )
      }

      rows.write(next, index * trace_width, errors[next])
    }
  }

  rows
}
