// The words in which claims speak of sums and equations.
//
// Each byte of a symbol is added independently of the rest. So claims are about a lane, which is
// the same byte of every symbol, and an equation is just the columns that it adds up.

// A list counts as zeros beyond its ends.
pub spec fn value_at(values: [u8], index: Int) -> u8 {
  if 0 <= index < values.size { values[index] } else { 0 }
}

// The sum of the values at these columns.
pub spec fn total(values: [u8], columns: [u32]) -> u8 {
  if columns.size == 0 { return 0 }
  total(values, columns[..columns.size - 1]) ^ value_at(values, columns[columns.size - 1])
}

pub spec fn is_zero(values: [u8]) -> Bool {
  every i in 0..values.size { values[i] == 0 }
}

pub spec fn is_sum(sum: [u8], a: [u8], b: [u8]) -> Bool {
  a.size == sum.size and b.size == sum.size and every k in 0..sum.size { sum[k] == a[k] ^ b[k] }
}

// Byte `k` of a symbol, in a table whose symbols have this size.
pub spec fn byte_of(table: [u8], size: Int, index: Int, k: Int) -> u8 {
  opaque

  value_at(table, index * size + k)
}

// Byte `k` of every symbol in such a table.
pub spec fn lane_of(table: [u8], size: Int, k: Int) -> [u8] {
  opaque

  require size > 0
  claim result.size == table.size / size
  claim every i in 0..result.size { result[i] == byte_of(table, size, i, k) }

  range_list(0, table.size / size).map(i => byte_of(table, size, i, k))
}

pub proof fn regroups(a: u8, b: u8, c: u8) {
  claim (a ^ b) ^ c == a ^ (b ^ c) and (a ^ b) ^ c == (a ^ c) ^ b
}

pub proof fn total_grows(values: [u8], columns: [u32], column: u32) {
  claim total(values, columns + [column]) == total(values, columns) ^ value_at(values, column)
}

pub proof fn total_joins(values: [u8], first: [u32], second: [u32]) {
  claim total(values, first + second) == total(values, first) ^ total(values, second)

  if second.size > 0 {
    total_joins(values, first, second[..second.size - 1])
    prove (first + second)[..first.size + second.size - 1] == first + second[..second.size - 1]
  }
}

pub proof fn total_of_pair(values: [u8], columns: [u32]) {
  require columns.size == 2

  claim total(values, columns) == value_at(values, columns[0]) ^ value_at(values, columns[1])
}

// A sum only depends on its own columns.
pub proof fn totals_agree(a: [u8], b: [u8], columns: [u32]) {
  require every i in 0..columns.size { value_at(a, columns[i]) == value_at(b, columns[i]) }

  claim total(a, columns) == total(b, columns)
}

pub proof fn total_of_zeros(values: [u8], columns: [u32]) {
  require every i in 0..columns.size { value_at(values, columns[i]) == 0 }

  claim total(values, columns) == 0
}
