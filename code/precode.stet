// Works out a block's parity symbols, and the equations that they give a decoder.

part proofs/precode

import ./equations { Code, dense_count, dense_taps, sparse_sums_per_source }
import ./rows { Rows, is_row }
import ./sums { byte_of, lane_of, total, total_grows, total_joins, totals_agree }
import ./symbols { Symbols, add, add_at, add_forward, plus, symbol_at }
import ../wire/layout { SymbolSize }

// Whether a lane of a block satisfies all of the precode's equations.
pub spec fn is_codeword(code: Code, lane: [u8]) -> Bool {
  lane.size == code.column_count()
    and (every parity in 0..code.sparse_count { total(lane, sparse_equation(code, parity)) == 0 })
    and every parity in 0..dense_count { total(lane, dense_equation(code, parity)) == 0 }
}

// A sparse parity symbol, and the source that it's the sum of.
pub spec fn sparse_equation(code: Code, parity: Int) -> [u32] {
  sparse_terms(code, parity, code.first_dense())
}

// A dense parity symbol, and the columns of each running sum that's added to it.
pub spec fn dense_equation(code: Code, parity: Int) -> [u32] {
  require 0 <= parity < dense_count

  dense_terms(parity, code.first_dense()) + [u32(code.first_dense() + parity)]
}

spec fn sparse_terms(code: Code, parity: Int, end: Int) -> [u32] {
  require 0 <= end < 1 << 32
  claim is_row(result, end) and result.size <= end

  if end == 0 { return [] }
  earlier = sparse_terms(code, parity, end - 1)
  if is_in_sparse(code, parity, end - 1) { earlier + [u32(end - 1)] } else { earlier }
}

spec fn is_in_sparse(code: Code, parity: Int, column: Size) -> Bool {
  if column >= code.source_count { return column == code.source_count + parity }
  parities = code.parities_of(column)
  parities[0] == parity or parities[1] == parity or parities[2] == parity
}

spec fn dense_terms(parity: Int, end: Int) -> [u32] {
  require 0 <= end < 1 << 32
  claim every column in result { column < end }

  if end == 0 { return [] }
  earlier = dense_terms(parity, end - 1)
  if is_tap(end - 1, parity) { earlier + columns_before(end) } else { earlier }
}

spec fn is_tap(column: Size, parity: Int) -> Bool {
  dense_taps(column)[0] == parity or dense_taps(column)[1] == parity
}

spec fn columns_before(end: Int) -> [u32] {
  require 0 <= end < 1 << 32
  claim every column in result { column < end }

  if end == 0 { [] } else { columns_before(end - 1) + [u32(end - 1)] }
}

// Takes a symbol for every column, and replaces those after the source with its parity.
pub simd fn add_parity(code: Code, edit block: [u8], size: SymbolSize) {
  require block.size == code.column_count() * size

  claim never panics
  claim every k in 0..size { is_codeword(code, lane_of(block, size, k)) }
  claim every k in 0..size {
    every i in 0..code.source_count { byte_of(block, size, i, k) == byte_of(old block, size, i, k) }
  }

  block[code.source_count * size..].fill(0)

  // The source is read once, in order, while the parity stays in the cache.
  var running = List.filled(size, u8(0))
  for column in 0..code.first_dense() {
    invariant every k in 0..size {
      has_parity_of(code, lane_of(block, size, k), running[k], column)
    }

    spec before = block
    spec running_before = running
    add_column(code, column, edit block, size, edit running)
    prove every k in 0..size {
      has_parity_of(code, lane_of(block, size, k), running[k], column + 1)
    } by {
      parity_grows(
        code,
        lane_of(before, size, k),
        lane_of(block, size, k),
        running_before[k],
        column,
      )
    }
  }

  prove every k in 0..size { is_codeword(code, lane_of(block, size, k)) } by {
    parity_ends(code, lane_of(block, size, k), running[k])
  }
}

// Adds one column to the running sum, and to the parity symbols that include it.
inline fn add_column(
  code: Code,
  column: Size,
  edit block: [u8],
  size: SymbolSize,
  edit running: [u8],
) {
  proved require block.size / size == code.column_count()
  proved require column < code.first_dense(), running.size == size

  claim never panics
  claim every k in 0..size {
    running[k] == (old running)[k] ^ byte_of(old block, size, column, k)
  }

  claim every k in 0..size {
    every to in 0..code.column_count() {
      byte_of(block, size, to, k)
        == byte_of(old block, size, to, k)
          ^ share(code, column, byte_of(old block, size, column, k), running[k], to)
    }
  }

  if column < code.source_count { add_to_sparse(code, column, edit block, size) }
  add(edit running, symbol_at(block, size, column))
  taps = dense_taps(column)
  add_at(edit block, code.first_dense() + taps[0], running)
  add_at(edit block, code.first_dense() + taps[1], running)
}

inline fn add_to_sparse(code: Code, column: Size, edit block: [u8], size: SymbolSize) {
  proved require block.size / size == code.column_count(), column < code.source_count

  claim never panics
  claim every k in 0..size {
    every to in 0..code.column_count() {
      byte_of(block, size, to, k)
        == if is_in_sparse(code, to - code.source_count, column) {
          byte_of(old block, size, to, k) ^ byte_of(old block, size, column, k)
        } else {
          byte_of(old block, size, to, k)
        }
    }
  }

  [first, second, third] = code.sparse_parities(column)
  prove first != second and first != third and second != third
  add_forward(edit block, size, column, code.source_count + first)
  add_forward(edit block, size, column, code.source_count + second)
  add_forward(edit block, size, column, code.source_count + third)
}

// The precode's equations, as a decoder needs them. All of a book's blocks share them.
pub type Precode {
  pub readonly code: Code,
  sparse: Rows,
  taps: List<[u8; 2]>,  // for each column before the dense ones
}
  claim @sparse.count() == @code.sparse_count and @sparse.columns.size <= 3 * @code.first_dense()
  claim every parity in 0..@code.sparse_count {
    @sparse.row(parity) == sparse_equation(@code, parity)
  }
  claim @taps.size == @code.first_dense()
  claim every column in 0..@taps.size {
    @taps[column][0] == dense_taps(column)[0] and @taps[column][1] == dense_taps(column)[1]
  }

pub fn Precode.new(code: Code) -> Precode {
  claim never panics
  claim result.code == code

  taps = List.filled_by(code.first_dense(), column => {
    [first, second] = dense_taps(column)
    [u8(first), u8(second)]
  })

  users = sparse_users(code)
  prove every parity in 0..code.sparse_count {
    users.users(u32(parity), code.first_dense()) == sparse_equation(code, parity)
  } by {
    users_are_terms(code, users, u32(parity), code.first_dense())
  }

  Precode { code, sparse: users.transposed(code.sparse_count), taps }
}

// Returns the sparse equations that include each column.
fn sparse_users(code: Code) -> Rows {
  claim never panics
  claim result.count() == code.first_dense() and result.columns.size <= 3 * code.first_dense()
  claim every column in 0..code.first_dense() { result.row(column) == equations_with(code, column) }
  claim result.is_matrix(code.sparse_count)

  sizes = List.filled_by(code.first_dense(), column => {
    u32(if column < code.source_count { sparse_sums_per_source } else { 1 })
  })

  var users = Rows.sized(sizes)
  for column in 0..code.first_dense() {
    if column < code.source_count {
      [first, second, third] = code.sparse_parities(column)
      users.set(column, [u32(first), u32(second), u32(third)])
    } else {
      users.set(column, [u32(column - code.source_count)])
    }
  }

  users
}

// Returns the columns of a sparse equation.
pub inline fn Precode.sparse_row(self, parity: Size) -> [u32] {
  require parity < @code.sparse_count

  claim never panics
  claim result == sparse_equation(@code, parity) and is_row(result, @code.first_dense())
  claim 1 <= result.size <= 1 << 16

  proof sparse_terms_end(@code, parity, @code.first_dense())
  @sparse.at(parity)
}

// Whether `sum` is the sum of a block's symbols at these columns.
pub spec fn are_totals(sum: [u8], block: Symbols, columns: [u32]) -> Bool {
  every k in 0..sum.size { sum[k] == total(block.lane(k), columns) }
}

// Returns how far each dense equation is from holding, given a block's symbols of this width.
pub inline fn Precode.dense_errors<width>(self, block: Symbols) -> [[u8; width]; dense_count] {
  require block.symbol_size == width, block.count == @code.column_count()

  claim never panics
  claim every parity in 0..dense_count {
    are_totals(result[parity], block, dense_equation(@code, parity))
  }

  var errors = [[u8(0); width]; dense_count], running = [u8(0); width]
  for column, [first, second] in @taps {
    invariant are_totals(running, block, columns_before(column))
    invariant every parity in 0..dense_count {
      are_totals(errors[parity], block, dense_terms(parity, column))
    }

    proof totals_join(block, columns_before(column), [u32(column)])
    proof totals_join(block, dense_terms(first, column), columns_before(column + 1))
    proof totals_join(block, dense_terms(second, column), columns_before(column + 1))
    running = plus<width>(running, block.load<width>(column))
    errors[first] = plus<width>(errors[first], running)
    errors[second] = plus<width>(errors[second], running)
  }

  for i in 0..dense_count {
    invariant every parity in 0..i {
      are_totals(errors[parity], block, dense_equation(@code, parity))
    }

    invariant every parity in i..dense_count {
      are_totals(errors[parity], block, dense_terms(parity, @taps.size))
    }

    proof totals_join(block, dense_terms(i, @taps.size), [u32(@taps.size + i)])
    errors[i] = plus<width>(errors[i], block.load<width>(@taps.size + i))
  }

  errors
}
