// A block's sparse equations, in the order that peeling solves them.
//
// Each byte of a symbol is solved independently of the rest, so the functions here work on one
// stripe of the block at a time. That fits in a core's cache, where the whole block wouldn't.

part proofs/sparse

import ./algebra { Order, Rule, no_slot }
import ./catches { Catches, Caught }
import ./peeling { Plan }
import ../code/equations { Code, PacketColumns, dense_count }
import ../code/precode { Precode, sparse_equation }
import ../code/rows { Rows, is_row }
import ../code/sums { lane_of, total, total_joins, total_of_pair, value_at }
import ../code/symbols { Symbols, plus, stripe_at }
import ../wire/layout { SymbolSize }

// The symbols at some columns add up to a payload, or to zero if the equation is the precode's.
pub data Equation {
  slot: Size,      // of its payload
  start: u32,      // where its columns before the dense ones are, in `Sparse.columns`
  last: u16,       // where the last of those is, counted from the start
  dense: [u8; 2],  // the precode's have the same one twice, which cancels out
}

inline fn Equation.has_payload(self) -> Bool { @dense[0] != @dense[1] }

inline fn Equation.end(self) -> Size { Int(@start) + @last + 1 }

// What a packet says about its block.
pub spec fn packet_rule(code: Code, caught: Caught) -> Rule {
  Rule { columns: code.columns_of(caught.round), slot: caught.slot }
}

// What these packets say, and then what the precode's sparse equations do.
pub spec fn sparse_rules(code: Code, caught: [Caught]) -> [Rule] {
  opaque

  claim result.size == caught.size + code.sparse_count
  claim every row in 0..caught.size { result[row] == packet_rule(code, caught[row]) }
  claim every row in caught.size..result.size {
    result[row] == Rule { columns: sparse_equation(code, row - caught.size), slot: no_slot }
  }

  caught.map(packet => packet_rule(code, packet))
    + range_list(0, code.sparse_count)
      .map(parity => Rule { columns: sparse_equation(code, parity), slot: no_slot })
}

pub type Sparse {
  pub readonly code: Code,
  pub readonly columns: List<u32>,

  // Each step's equation gives the column at the same place in `peeled`, in terms of inactive
  // columns and those of earlier steps.
  steps: List<Equation>,
  peeled: List<u32>,
  pub readonly inactive: List<u32>,
}
  claim @steps.size == @peeled.size and 0 < @inactive.size <= @code.column_count()
  claim every step in @steps { step.fits(@code, @columns) }
  claim every column in @peeled { column < @code.first_dense() }
  claim order_of(@code, rules_of(@code, @columns, @steps), @peeled, @inactive).is_valid()

pub spec fn Sparse.order(self) -> Order {
  opaque

  claim result.is_valid()
    and result.inactive == @inactive
    and result.column_count == @code.column_count()

  order_of(@code, rules_of(@code, @columns, @steps), @peeled, @inactive)
}

// Whether an equation's columns are stored here.
pub spec fn Sparse.has(self, equation: Equation) -> Bool { equation.fits(@code, @columns) }

pub spec fn Sparse.rule(self, equation: Equation) -> Rule { equation.rule(@code, @columns) }

// Whether it has the same steps as before, and each earlier equation still means the same.
pub spec fn Sparse.extends(self, before: Sparse) -> Bool {
  @code == before.code and @order() == before.order() and every equation: Equation {
    if before.has(equation) { @has(equation) and @rule(equation) == before.rule(equation) }
  }
}

// Whether the steps and the spare equations are just these rules.
pub spec fn Sparse.shares_out(self, rules: [Rule], spares: [Equation]) -> Bool {
  (every rule in @order().rules { rules.has(rule) })
    and (every spare in spares { @has(spare) and rules.has(@rule(spare)) })
    and every rule in rules {
      @order().rules.has(rule) or any spare in spares { @rule(spare) == rule }
    }
}

// Peels the equations of the precode and these packets, and also returns those that no step uses.
pub fn Sparse.new(precode: Precode, catches: Catches) -> (Sparse, List<Equation>) {
  require catches.count <= precode.code.source_count

  claim never panics
  claim result.0.code == precode.code and result.0.columns.size < 1 << 30
  claim result.0.shares_out(sparse_rules(precode.code, catches.pushed), result.1)
  claim result.0.inactive.size
    == result.1.size + dense_count + precode.code.source_count - catches.count

  (rows, equations) = equations_of(precode, catches.list())
  code = precode.code
  plan = peeling.plan(rows, code.first_dense())
  proof plan_is_in_range(plan, rows, code.first_dense())
  spec planned = plan
  steps = plan.steps.map(step => equations[step.row])
  peeled = plan.steps.map(step => step.column)
  spares = plan.spare_rows.map(row => equations[row])
  inactive = plan.inactive + List.filled_by(dense_count, i => u32(code.first_dense() + i))

  spec rules = sparse_rules(code, catches.pushed)
  spec order = order_of(code, rules_of(code, rows.columns, steps), peeled, inactive)
  proof plan_gives_order(code, rows, equations, rules, planned, order)
  proof plan_uses_each_rule(planned, rules, order.rules, rules_of(code, rows.columns, spares))

  // Leave room for the packets that are still to come, so that they don't double the list.
  var columns = rows.into_columns()
  columns.reserve_exact((code.source_count - catches.count + 16) * 8)
  sparse = Sparse { code, columns, steps, peeled, inactive }
  prove sparse.order() == order
  (sparse, spares)
}

// Returns the packets' equations and then the precode's, each with a row of its sparse columns.
fn equations_of(precode: Precode, caught: [Caught]) -> (Rows, List<Equation>) {
  spec rules = sparse_rules(precode.code, caught)

  proved require caught.size < 1 << 16

  claim never panics
  claim result.0.is_matrix(precode.code.first_dense()) and result.0.columns.size < 1 << 30
  claim are_stored(precode.code, result.0, result.1, rules)

  code = precode.code
  packets = caught.map(packet => code.packet(packet.round))
  sizes = row_sizes(precode, packets)
  var rows = Rows.sized(sizes), equations = List<Equation>()
  equations.reserve_exact(sizes.size)
  spec starts = rows.starts
  for row in 0..sizes.size {
    invariant rows.starts == starts and equations.size == row
    invariant every done in 0..row {
      equations[done].start == starts[done]
        and equations[done].means(code, rows.row(done), rules[done])
    }

    spec before = rows
    start = rows.starts[row]
    equation = if row < packets.size {
      draw_equation(proof_only(code), packets[row], caught[row], start, edit rows.at(row))
    } else {
      copy_equation(precode, row - packets.size, start, edit rows.at(row))
    }

    proof rows.one_is_written(before, row)
    prove equation.means(code, rows.row(row), rules[row])
    equations.push(equation)
  }

  proof meanings_are_stored(code, rows, equations, rules)
  (rows, equations)
}

inline fn row_sizes(precode: Precode, packets: [PacketColumns]) -> List<u32> {
  proved require packets.size < 1 << 16

  claim never panics
  claim result.size == packets.size + precode.code.sparse_count and result.sum() < 1 << 30
  claim every row in 0..packets.size { result[row] == packets[row].degree }
  claim every row in packets.size..result.size {
    result[row] == sparse_equation(precode.code, row - packets.size).size
  }

  degrees = packets.map(packet => u32(packet.degree))
  sizes = List.filled_by(precode.code.sparse_count, parity => u32(precode.sparse_row(parity).size))
  prove degrees.sum() <= 32 * degrees.size
  prove sizes.sum() <= 65_536 * sizes.size
  degrees + sizes
}

inline fn copy_equation(
  precode: Precode,
  parity: Size,
  start: u32,
  edit columns: [u32],
) -> Equation {
  spec rule = Rule { columns: sparse_equation(precode.code, parity), slot: no_slot }

  proved require parity < precode.code.sparse_count, columns.size == rule.columns.size

  claim never panics
  claim result.start == start and result.means(precode.code, columns, rule)

  columns.copy_from(precode.sparse_row(parity))
  Equation { slot: 0, start, last: u16(columns.size - 1), dense: [0, 0] }
}

inline fn draw_equation(
  code: ProofOnly<Code>,
  packet: PacketColumns,
  caught: Caught,
  start: u32,
  edit columns: [u32],
) -> Equation {
  proved require packet == code.packet(caught.round), columns.size == packet.degree

  claim never panics
  claim result.start == start and result.means(code, columns, packet_rule(code, caught))

  [first, second] = packet.draw(edit columns)
  prove code.columns_of(caught.round)
    == columns + [u32(code.first_dense() + first), u32(code.first_dense() + second)]
  Equation { slot: caught.slot, start, last: u16(columns.size - 1), dense: [u8(first), u8(second)] }
}

// Adds the equation of a packet that came after peeling.
pub fn Sparse.add(edit self, caught: Caught) -> Equation {
  require @columns.size < 1 << 32

  claim never panics
  claim @adds_to(old self) and @extends(old self)
  claim @has(result) and @rule(result) == packet_rule(@code, caught)
  claim result.start == old @columns.size and result.start <= @columns.size <= result.start + 32

  packet = @code.packet(caught.round)
  start = @columns.size
  @columns.grow_by(packet.degree, 0)
  equation = draw_equation(proof_only(@code), packet, caught, u32(start), edit @columns[start..])
  proof meaning_is_stored(equation, @code, @columns, packet_rule(@code, caught))
  proof equations_stay(@code, old @columns, @columns, @steps, start)
  equation
}

// Whether the steps only use the payloads before this slot.
pub fn Sparse.stays_before(self, end: Size) -> Bool {
  claim if result {
    every rule in @order().rules { no_slot <= rule.slot < end }
  }

  @steps.all(step => step.slot < end)
}

// Forgets an equation, which has to be the one that was added last.
pub fn Sparse.remove(edit self, last: Equation, before: ProofOnly<Sparse>) {
  proved require @adds_to(before), last.start == before.columns.size

  claim never panics
  claim self == before

  @columns.truncate(last.start)
}

// Whether all that has changed is that there are more columns.
pub spec fn Sparse.adds_to(self, before: Sparse) -> Bool {
  before.columns.is_prefix_of(@columns)
    and @code == before.code
    and @steps == before.steps
    and @peeled == before.peeled
    and @inactive == before.inactive
}

// What the equations' sums should be, in one stripe: the bytes from `offset` on in each payload.
pub data Payloads { bytes: [u8], size: SymbolSize, offset: Size }

inline fn Payloads.start_of(self, equation: Equation) -> Int { equation.slot * @size + @offset }

// Byte `k` of that stripe in each payload.
pub spec fn payload_lane(payloads: Payloads?, k: Int) -> [u8] {
  opaque

  claim if payloads is none { result == [] }

  if payloads is some(stored) { lane_of(stored.bytes, stored.size, stored.offset + k) } else { [] }
}

// Whether a rule's payload is there, and can have a stripe of this width read from it.
pub spec fn can_read(payloads: Payloads?, slot: Int, width: Int) -> Bool {
  opaque

  claim if payloads is none or slot == no_slot { result }

  stored = payloads else return true
  slot == no_slot
    or slot * stored.size + max(stored.size, stored.offset + width) <= stored.bytes.size
}

// Whether a block has a symbol of this width for each column, with zeros for the dense ones unless
// `has_dense` says otherwise.
pub spec fn is_stripe(code: Code, block: Symbols, width: Int, has_dense: Bool) -> Bool {
  block.has_shape(code.column_count(), width)
    and (has_dense or every k in 0..width {
      every column in code.first_dense()..code.column_count() { block.lane(k)[column] == 0 }
    })
}

// Payloads are read in a random order, so each is fetched this many steps before it's needed.
const fetch_distance = 8

// Corrects each peeled symbol in turn, so that the equation which gives it holds. With no payloads,
// every sum is taken to be zero.
pub inline fn Sparse.substitute<width>(
  self,
  payloads: Payloads?,
  has_dense: Bool,
  edit block: Symbols,
) {
  spec order = @order()

  proved require is_stripe(@code, block, width, has_dense)
  proved require every rule in order.rules { can_read(payloads, rule.slot, width) }

  claim never panics
  claim is_stripe(@code, block, width, has_dense)
  claim every k in 0..width {
    order.holds(block.lane(k), payload_lane(payloads, k))
      and order.unknowns(block.lane(k)) == order.unknowns((old block).lane(k))
  } by {
    order.substitutes((old block).lane(k), payload_lane(payloads, k))
  }

  proof @steps_are_rules()
  for i, step in @steps {
    invariant is_stripe(@code, block, width, has_dense)
    invariant every k in 0..width {
      block.lane(k) == order.substituted((old block).lane(k), payload_lane(payloads, k), i)
    }

    if @steps.get(i + fetch_distance) is some(later) { @fetch<width>(later, payloads) }
    @correct<width>(step, @peeled[i], payloads, has_dense, edit block)
  }
}

inline fn Sparse.fetch<width>(self, equation: Equation, payloads: Payloads?) {
  proved require can_read(payloads, @rule(equation).slot, width)

  claim never panics

  @columns.prefetch(equation.start)
  if payloads is some(stored) and equation.has_payload() {
    symbols.prefetch<width>(stored.bytes, stored.start_of(equation))
  }
}

inline fn Sparse.correct<width>(
  self,
  equation: Equation,
  column: u32,
  payloads: Payloads?,
  has_dense: Bool,
  edit block: Symbols,
) {
  proved require is_stripe(@code, block, width, has_dense), column < @code.first_dense()
  proved require @has(equation), can_read(payloads, @rule(equation).slot, width)

  claim never panics
  claim is_stripe(@code, block, width, has_dense)
  claim every k in 0..width {
    block.lane(k)
      == algebra.corrected((old block).lane(k), @rule(equation), column, payload_lane(payloads, k))
  }

  error = @error<width>(equation, payloads, has_dense, block)
  block.store<width>(column, plus<width>(block.load<width>(column), error))
}

// Returns the difference between the two sides of an equation. If `has_dense` is false, the dense
// symbols are all zero, and needn't be read.
pub inline fn Sparse.error<width>(
  self,
  equation: Equation,
  payloads: Payloads?,
  has_dense: Bool,
  block: Symbols,
) -> [u8; width] {
  proved require is_stripe(@code, block, width, has_dense)
  proved require @has(equation), can_read(payloads, @rule(equation).slot, width)

  claim never panics
  claim every k in 0..width {
    result[k] == @rule(equation).error(block.lane(k), payload_lane(payloads, k))
  }

  var error = equation.payload<width>(payloads)
  if has_dense {
    error = plus<width>(error, block.load<width>(@code.first_dense() + equation.dense[0]))
    error = plus<width>(error, block.load<width>(@code.first_dense() + equation.dense[1]))
  }

  error = block.plus_each<width>(error, @columns[equation.start..equation.end()])
  prove every k in 0..width {
    error[k] == @rule(equation).error(block.lane(k), payload_lane(payloads, k))
  } by {
    error_splits(equation, @code, @columns, block.lane(k), payload_lane(payloads, k))
  }

  error
}

inline fn Equation.payload<width>(self, payloads: Payloads?) -> [u8; width] {
  proved require can_read(payloads, @rule_slot(), width)

  claim never panics
  claim every k in 0..width {
    result[k] == value_at(payload_lane(payloads, k), @rule_slot())
  }

  var stripe = [u8(0); width]
  if payloads is some(stored) and @has_payload() {
    proof stripe_is_read(stored, @slot, width)
    stripe = plus<width>(stripe, stripe_at<width>(stored.bytes, stored.start_of(self)))
  }

  stripe
}
