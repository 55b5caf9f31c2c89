// Why a system has the same solutions as the equations that it was given, and why it finds them.

part of system

spec fn Accepted.is_in(self, sparse: Sparse) -> Bool {
  if self is :sparse(equation) { sparse.has(equation) } else { true }
}

spec fn Accepted.rule(self, sparse: Sparse) -> Rule {
  match self {
    :sparse(equation) => sparse.rule(equation)
    :dense(parity) => dense_rule(sparse.code, parity)
  }
}

spec fn dense_rule(code: Code, parity: Int) -> Rule {
  require 0 <= parity < dense_count

  Rule { columns: dense_equation(code, parity), slot: no_slot }
}

spec fn Remainder.rules(self, sparse: Sparse) -> [Rule] {
  opaque

  claim result.size == @accepted.size
  claim every i in 0..result.size { result[i] == @accepted[i].rule(sparse) }

  @accepted.map(accepted => accepted.rule(sparse))
}

spec fn Remainder.is_of(self, sparse: Sparse) -> Bool {
  @elimination.unknowns == sparse.inactive.size
    and (every accepted in @accepted { accepted.is_in(sparse) })
    and mirrors(sparse.order(), @rules(sparse), @elimination)
}

proof fn Remainder.survives(self, before: Sparse, after: Sparse) {
  require @is_of(before), after.extends(before)

  claim @rules(after) == @rules(before) and @is_of(after)
}

// Whether the elimination says of the inactive columns just what these rules say of a whole lane.
spec fn mirrors(order: Order, rules: [Rule], elimination: Elimination) -> Bool {
  opaque

  every whole: Guess {
    if order.holds(whole.values, []) {
      elimination.allows(narrowed(order, whole)) == has_sums(rules, whole)
    }
  }
}

spec fn narrowed(order: Order, whole: Guess) -> Guess {
  Guess { values: order.unknowns(whole.values), sums: whole.sums }
}

spec fn has_sums(rules: [Rule], whole: Guess) -> Bool {
  every i, rule in rules { total(whole.values, rule.columns) == value_at(whole.sums, i) }
}

proof fn mirror_shows(order: Order, rules: [Rule], elimination: Elimination, whole: Guess) {
  require mirrors(order, rules, elimination), order.holds(whole.values, [])

  claim elimination.allows(narrowed(order, whole)) == has_sums(rules, whole)
}

// Whether a rule's columns add up to zero wherever those of the steps and these rules do.
spec fn implies(order: Order, rules: [Rule], rule: Rule) -> Bool {
  every trial: Trial {
    if trial.payloads == [] and order.holds(trial.lane, []) and trial.meets_all(rules) {
      trial.meets(rule)
    }
  }
}

proof fn refusal_is_implied(
  order: Order,
  rules: [Rule],
  elimination: Elimination,
  row: [u8],
  rule: Rule,
) {
  require order.is_valid(), mirrors(order, rules, elimination), rewrites(order, row, rule.columns)
  require every guess: Guess {
    if elimination.allows(guess) and is_zero(guess.sums) { dot(row, guess.values) == 0 }
  }

  claim implies(order, rules, rule)

  order.inactive_is_row()
  prove every trial: Trial {
    if trial.payloads == [] and order.holds(trial.lane, []) and trial.meets_all(rules) {
      trial.meets(rule)
    }
  } by {
    mirror_shows(order, rules, elimination, Guess { values: trial.lane, sums: [] })
    prove elimination.allows(Guess { values: order.unknowns(trial.lane), sums: [] })
    prove dot(row, order.unknowns(trial.lane)) == total(trial.lane, rule.columns)
  }
}

// The equations that a new remainder is offered.
spec fn first_offers(sparse: Sparse, spares: [Equation]) -> [Rule] {
  opaque

  claim result.size == spares.size + dense_count
  claim every i in 0..spares.size { result[i] == sparse.rule(spares[i]) }
  claim every i in spares.size..result.size {
    result[i] == dense_rule(sparse.code, i - spares.size)
  }

  spares.map(spare => sparse.rule(spare))
    + range_list(0, dense_count).map(parity => dense_rule(sparse.code, parity))
}

// Whether the kept rules are among those offered, and imply the ones before `end`.
spec fn stands_for(order: Order, kept: [Rule], offers: [Rule], end: Int) -> Bool {
  opaque

  require 0 <= end <= offers.size

  (every rule in kept { offers.has(rule) })
    and every i in 0..end { implies(order, kept, offers[i]) }
}

proof fn stands_for_more(order: Order, before: [Rule], after: [Rule], offers: [Rule], i: Int) {
  require 0 <= i < offers.size, stands_for(order, before, offers, i)
  require after == before + [offers[i]] or (after == before and implies(order, before, offers[i]))

  claim stands_for(order, after, offers, i + 1)
}

spec fn are_before(rules: [Rule], end: Int) -> Bool {
  every rule in rules { no_slot <= rule.slot < end }
}

proof fn solution_meets_offers(sparse: Sparse, caught: [Caught], spares: [Equation], trial: Trial) {
  spec offers = first_offers(sparse, spares)

  require sparse.shares_out(sparse_rules(sparse.code, caught), spares)

  claim is_solution(sparse.code, caught, trial)
    == (sparse.order().holds(trial.lane, trial.payloads) and trial.meets_all(offers))

  meets_spares = every spare in spares { trial.meets(sparse.rule(spare)) }
  prove trial.meets_all(sparse_rules(sparse.code, caught))
    == (trial.meets_all(sparse.order().rules) and meets_spares)
}

proof fn System.starts_right(self, caught: [Caught], spares: [Equation]) {
  spec offers = first_offers(@sparse, spares)

  require @sparse.shares_out(sparse_rules(@code(), caught), spares)
  require stands_for(@sparse.order(), @remainder.rules(@sparse), offers, offers.size)

  claim every end: Size {
    if every packet in caught { packet.slot < end } { @reads_before(end) }
  } by {
    prove are_before(offers, end)
  }

  claim every trial: Trial {
    if is_solution(@code(), caught, trial) { @allows(trial) }
  } by {
    solution_meets_offers(@sparse, caught, spares, trial)
  }

  claim every trial: Trial {
    if trial.payloads == [] and @allows(trial) { is_solution(@code(), caught, trial) }
  } by {
    solution_meets_offers(@sparse, caught, spares, trial)
  }
}

spec fn are_errors(rules: [Rule], errors: [u8], lane: [u8], payloads: [u8], end: Int) -> Bool {
  require end <= rules.size

  every i in 0..end { value_at(errors, i) == rules[i].error(lane, payloads) }
}

spec fn System.follows_recipes(self, unknowns: [u8], errors: [u8]) -> Bool {
  require @is_solvable()

  every i in 0..@sparse.inactive.size {
    value_at(unknowns, i) == dot(@remainder.elimination.recipe(i), errors)
  }
}

proof fn System.recipes_work(self, whole: Guess) {
  require @is_solvable(),
    @sparse.order().holds(whole.values, []),
    has_sums(@remainder.rules(@sparse), whole)

  claim @follows_recipes(@sparse.order().unknowns(whole.values), whole.sums)
}

// A solution differs from the rough lane by one whose sums are the errors, and whose inactive
// columns are the solution's own.
proof fn System.errors_solve(self, payloads: [u8], rough: [u8], errors: [u8], lane: [u8]) {
  spec order = @sparse.order()
  spec rules = @remainder.rules(@sparse)

  require @is_solvable(), order.holds(rough, payloads), is_zero(order.unknowns(rough))
  require are_errors(rules, errors, rough, payloads, rules.size)
  require order.holds(lane, payloads), @follows_recipes(order.unknowns(lane), errors)

  claim every trial: Trial {
    if trial.payloads == payloads and @allows(trial) { lane == trial.lane }
  } by {
    gap = difference(rough, trial.lane)
    order.solutions_differ(rough, trial.lane, payloads)
    prove every i, rule in rules { total(gap, rule.columns) == value_at(errors, i) } by {
      algebra.totals_add(gap, rough, trial.lane, rule.columns)
    }

    @recipes_work(Guess { values: gap, sums: errors })

    order.unknowns_decide(lane, trial.lane, payloads)
  }
}

// A solvable system has only one solution: with zero sums, that's all zeros.
pub proof fn System.has_one_solution(self, trial: Trial) {
  require @is_solvable(), trial.payloads == [], @allows(trial)

  claim is_zero(trial.lane)

  @recipes_work(Guess { values: trial.lane, sums: [] })
  prove every i in 0..@sparse.inactive.size { @sparse.order().unknowns(trial.lane)[i] == 0 } by {
    bits.dot_skips(
      @remainder.elimination.recipe(i),
      [],
      0,
      @remainder.elimination.recipe(i).size * 8,
    )
  }

  @sparse.order().zeros_spread(trial.lane)
}

// Any other system has a second one, so no method could solve it.
pub spec fn System.other_solution(self) -> Trial {
  opaque

  require not @is_solvable()
  claim result.payloads == [] and @allows(result) and not is_zero(result.lane)

  values = @remainder.elimination.other_solution()
  lane = @dependence.solution(@sparse.order(), values)
  prove @sparse.order().unknowns(lane) == values
  proof mirror_shows(@sparse.order(), @remainder.rules(@sparse), @remainder.elimination, Guess {
    values: lane,
    sums: [],
  })

  prove all_hold(@remainder.rules(@sparse), lane, [])
  Trial { lane, payloads: [] }
}

// Only the payloads that it reads matter.
pub proof fn System.ignores_later(self, end: Int, trial: Trial, payloads: [u8]) {
  require @reads_before(end), @allows(trial)
  require every slot in 0..end { value_at(payloads, slot) == value_at(trial.payloads, slot) }

  claim @allows(Trial { lane: trial.lane, payloads })
}

pub proof fn System.reads_safely(self, end: Int, payloads: Payloads, width: Size) {
  require @reads_before(end),
    payloads.offset <= payloads.size,
    end * payloads.size + width <= payloads.bytes.size

  claim @can_read(payloads, width)
}
