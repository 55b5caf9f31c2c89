// The rule that each stored equation stands for, and why a plan puts those in a valid order.

part of sparse

spec fn Equation.rule_slot(self) -> Int {
  if @has_payload() { @slot } else { no_slot }
}

spec fn Equation.dense_columns(self, code: Code) -> [u32] {
  if not @has_payload() { return [] }
  [u32(code.first_dense() + @dense[0]), u32(code.first_dense() + @dense[1])]
}

// Whether it stands for this rule, when it has these columns before the dense ones.
spec fn Equation.means(self, code: Code, columns: [u32], rule: Rule) -> Bool {
  opaque

  columns.size == @last + 1
    and is_row(columns, code.first_dense())
    and @dense[0] < dense_count
    and @dense[1] < dense_count
    and rule == Rule { columns: columns + @dense_columns(code), slot: @rule_slot() }
}

spec fn Equation.fits(self, code: Code, columns: [u32]) -> Bool {
  opaque

  claim if result { @end() <= columns.size }

  @end() <= columns.size
    and is_row(columns[@start..@end()], code.first_dense())
    and @dense[0] < dense_count
    and @dense[1] < dense_count
}

spec fn Equation.rule(self, code: Code, columns: [u32]) -> Rule {
  opaque

  claim result.slot == @rule_slot()

  if @end() > columns.size { return Rule { columns: [], slot: @rule_slot() } }
  Rule { columns: columns[@start..@end()] + @dense_columns(code), slot: @rule_slot() }
}

spec fn rules_of(code: Code, columns: [u32], equations: [Equation]) -> [Rule] {
  opaque

  claim result.size == equations.size
  claim every i in 0..result.size { result[i] == equations[i].rule(code, columns) }

  equations.map(equation => equation.rule(code, columns))
}

spec fn order_of(code: Code, rules: [Rule], peeled: [u32], inactive: [u32]) -> Order {
  Order { rules, peeled, inactive, column_count: code.column_count() }
}

proof fn Sparse.steps_are_rules(self) {
  claim @order().rules == rules_of(@code, @columns, @steps) and @order().peeled == @peeled
}

proof fn meaning_is_stored(equation: Equation, code: Code, columns: [u32], rule: Rule) {
  require equation.start <= columns.size, equation.means(code, columns[equation.start..], rule)

  claim equation.fits(code, columns) and equation.rule(code, columns) == rule
}

// Whether each equation stands for its rule, whose columns before the dense ones are its row.
spec fn are_stored(code: Code, rows: Rows, equations: [Equation], rules: [Rule]) -> Bool {
  equations.size == rows.count() and rules.size == rows.count() and every row in 0..rules.size {
    equations[row].fits(code, rows.columns)
      and equations[row].rule(code, rows.columns) == rules[row]
      and rules[row].columns == rows.row(row) + equations[row].dense_columns(code)
  }
}

proof fn meanings_are_stored(code: Code, rows: Rows, equations: [Equation], rules: [Rule]) {
  require equations.size == rows.count(), rules.size == rows.count()
  require every row in 0..rules.size {
    equations[row].start == rows.starts[row]
      and equations[row].means(code, rows.row(row), rules[row])
  }

  claim are_stored(code, rows, equations, rules) and rows.is_matrix(code.first_dense())
}

// Equations keep their meaning as long as the columns before `end` stay.
proof fn equations_stay(code: Code, before: [u32], after: [u32], steps: [Equation], end: Int) {
  require end == before.size,
    before.is_prefix_of(after),
    every step in steps { step.fits(code, before) }

  claim every equation: Equation {
    if equation.fits(code, before) {
      equation.fits(code, after) and equation.rule(code, after) == equation.rule(code, before)
    }
  }

  claim rules_of(code, after, steps) == rules_of(code, before, steps)
}

proof fn plan_is_in_range(plan: Plan, rows: Rows, column_count: Int) {
  require plan.is_in_order(rows, column_count), rows.is_matrix(column_count)

  claim every step in plan.steps { step.row < rows.count() and step.column < column_count }
  claim every row in plan.spare_rows { row < rows.count() }
}

proof fn occurs_once(columns: [u32], column: u32) {
  require columns.all_distinct(it => it)
  decreases columns.size

  claim columns.count_of(column) == Int(columns.has(column))

  if columns.size > 0 {
    rest = columns[..columns.size - 1]
    occurs_once(rest, column)
  }
}

proof fn plan_gives_order(
  code: Code,
  rows: Rows,
  equations: [Equation],
  rules: [Rule],
  plan: Plan,
  order: Order,
) {
  spec first_dense = code.first_dense()

  require are_stored(code, rows, equations, rules), rows.is_matrix(first_dense)
  require plan.is_in_order(rows, first_dense),
    every column in 0..first_dense { plan.has_column(u32(column)) }
  require order.column_count == code.column_count()
  require order.rules.size == plan.steps.size, order.peeled.size == plan.steps.size
  require every i, step in plan.steps {
    step.row < rules.size and order.rules[i] == rules[step.row] and order.peeled[i] == step.column
  }

  require order.inactive.size == plan.inactive.size + dense_count
  require every i, column in order.inactive {
    column
      == if i < plan.inactive.size {
        Int(plan.inactive[i])
      } else {
        first_dense + i - plan.inactive.size
      }
  }

  claim order.is_valid()

  prove every column in 0..order.column_count {
    order.inactive.has(u32(column)) or order.peeled.has(u32(column))
  } by {
    if column < first_dense {} else {
      prove order.inactive[plan.inactive.size + column - first_dense] == column
    }
  }

  prove every i, column in order.peeled { order.rules[i].columns.count_of(column) == 1 } by {
    row = plan.steps[i].row
    occurs_once(rows.row(row), column)
  }
}

proof fn plan_uses_each_rule(plan: Plan, rules: [Rule], steps: [Rule], spares: [Rule]) {
  require rules.size < 1 << 32, every row in 0..rules.size { plan.has_row(u32(row)) }
  require steps.size == plan.steps.size, spares.size == plan.spare_rows.size
  require every i, step in plan.steps { step.row < rules.size and steps[i] == rules[step.row] }
  require every i, row in plan.spare_rows { row < rules.size and spares[i] == rules[row] }

  claim every rule in steps { rules.has(rule) }
  claim every rule in spares { rules.has(rule) }
  claim every row in 0..rules.size { steps.has(rules[row]) or spares.has(rules[row]) }
}

// An equation's payload, plus its dense symbols.
spec fn Equation.rest(self, code: Code, lane: [u8], payloads: [u8]) -> u8 {
  value_at(payloads, @rule_slot())
    ^ value_at(lane, code.first_dense() + @dense[0])
    ^ value_at(lane, code.first_dense() + @dense[1])
}

proof fn error_splits(equation: Equation, code: Code, columns: [u32], lane: [u8], payloads: [u8]) {
  require equation.end() <= columns.size

  claim equation.rule(code, columns).error(lane, payloads)
    == equation.rest(code, lane, payloads) ^ total(lane, columns[equation.start..equation.end()])

  own = columns[equation.start..equation.end()]
  first = value_at(lane, code.first_dense() + equation.dense[0])
  second = value_at(lane, code.first_dense() + equation.dense[1])
  total_joins(lane, own, equation.dense_columns(code))
  if equation.has_payload() { total_of_pair(lane, equation.dense_columns(code)) }
  prove total(lane, equation.dense_columns(code)) == first ^ second
  terms_swap(total(lane, own), first, second, value_at(payloads, equation.rule_slot()))
}

proof fn terms_swap(a: u8, b: u8, c: u8, d: u8) { claim (a ^ (b ^ c)) ^ d == (d ^ b ^ c) ^ a }

proof fn stripe_is_read(stored: Payloads, slot: Size, width: Size) {
  spec start = slot * stored.size + stored.offset

  require can_read(stored, slot, width)

  claim 0 <= slot * stored.size and start + width <= stored.bytes.size
  claim every k in 0..width {
    value_at(payload_lane(stored, k), slot) == value_at(stored.bytes, start + k)
  }
}
