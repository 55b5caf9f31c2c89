// Why `add_parity` leaves a block that satisfies the precode's equations.

part of precode

// The parity symbols and the running sum have had the columns before `end` added to them.
spec fn has_parity_of(code: Code, lane: [u8], running: u8, end: Int) -> Bool {
  opaque

  require 0 <= end <= code.first_dense()

  lane.size == code.column_count()
    and running == total(lane, columns_before(end))
    and (every column in code.source_count..code.first_dense() {
      lane[column]
        == total(lane, sparse_terms(code, column - code.source_count, min(end, code.source_count)))
    })
    and every column in code.first_dense()..code.column_count() {
      lane[column] == total(lane, dense_terms(column - code.first_dense(), end))
    }
}

// What a column's turn adds to the symbol at `to`.
spec fn share(code: Code, column: Size, symbol: u8, running: u8, to: Int) -> u8 {
  if to >= code.first_dense() {
    if is_tap(column, to - code.first_dense()) { running } else { 0 }
  } else if column < code.source_count and is_in_sparse(code, to - code.source_count, column) {
    symbol
  } else {
    0
  }
}

proof fn parity_grows(code: Code, before: [u8], after: [u8], running: u8, column: Size) {
  require column < code.first_dense(), has_parity_of(code, before, running, column)
  require before.size == code.column_count(), after.size == before.size
  require every to in 0..after.size {
    after[to] == before[to] ^ share(code, column, before[column], running ^ before[column], to)
  }

  claim has_parity_of(code, after, running ^ before[column], column + 1)
  claim every to in 0..code.source_count { after[to] == before[to] }

  unfold has_parity_of(code, before, running, column)
  prove every to in 0..max(column + 1, code.source_count) { after[to] == before[to] }
  totals_agree(before, after, columns_before(column + 1))
  prove total(after, columns_before(column + 1)) == running ^ before[column]
  end = min(column + 1, code.source_count)
  prove every to in code.source_count..code.first_dense() {
    after[to] == total(after, sparse_terms(code, to - code.source_count, end))
  } by {
    totals_agree(before, after, sparse_terms(code, to - code.source_count, end))
  }

  prove every to in code.first_dense()..code.column_count() {
    after[to] == total(after, dense_terms(to - code.first_dense(), column + 1))
  } by {
    totals_agree(before, after, dense_terms(to - code.first_dense(), column))
    total_joins(after, dense_terms(to - code.first_dense(), column), columns_before(column + 1))
  }
}

proof fn parity_ends(code: Code, lane: [u8], running: u8) {
  require has_parity_of(code, lane, running, code.first_dense())

  claim is_codeword(code, lane)

  prove every parity in 0..code.sparse_count {
    total(lane, sparse_equation(code, parity)) == 0
  } by {
    sparse_terms_end(code, parity, code.first_dense())
    total_grows(
      lane,
      sparse_terms(code, parity, code.source_count),
      u32(code.source_count + parity),
    )
  }

  prove every parity in 0..dense_count { total(lane, dense_equation(code, parity)) == 0 } by {
    total_grows(lane, dense_terms(parity, code.first_dense()), u32(code.first_dense() + parity))
  }
}

// Past the source, a sparse equation has only its own parity symbol.
proof fn sparse_terms_end(code: Code, parity: Size, end: Int) {
  require code.source_count <= end <= code.first_dense()
  decreases end

  claim sparse_terms(code, parity, end)
    == sparse_terms(code, parity, code.source_count)
      + if code.source_count + parity < end { [u32(code.source_count + parity)] } else { [] }

  if end > code.source_count { sparse_terms_end(code, parity, end - 1) }
}

// The sparse equations that include a column.
spec fn equations_with(code: Code, column: Size) -> [u32] {
  require column < code.first_dense()
  claim is_row(result, code.sparse_count)

  if column < code.source_count {
    code.parities_of(column)
  } else {
    [u32(column - code.source_count)]
  }
}

proof fn users_are_terms(code: Code, users: Rows, parity: u32, end: Size) {
  require end <= code.first_dense(), users.count() == code.first_dense()
  require every column in 0..code.first_dense() {
    users.row(column) == equations_with(code, column)
  }

  decreases end

  claim users.users(parity, end) == sparse_terms(code, parity, end)

  if end > 0 { users_are_terms(code, users, parity, end - 1) }
}

proof fn totals_join(block: Symbols, first: [u32], second: [u32]) {
  claim every k in 0..block.symbol_size {
    total(block.lane(k), first + second)
      == total(block.lane(k), first) ^ total(block.lane(k), second)
  } by {
    total_joins(block.lane(k), first, second)
  }
}
