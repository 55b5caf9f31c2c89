// A block's equations, once they've been peeled.
//
// The equations that peeling didn't use are rewritten in terms of the inactive columns, and so is
// each later packet, as it comes. Each of those steps keeps the system's rank, so the block is
// solvable exactly when that small remainder is. Payloads aren't touched until then.

part proofs/system

import ./algebra { Order, Rule, Trial, all_hold, difference, no_slot }
import ./bits { dot }
import ./catches { Catches, Caught }
import ./dependence { Dependence, rewrites }
import ./elimination { Elimination, Guess }
import ./sparse {
  Equation, Payloads, Sparse, can_read, is_stripe, packet_rule, payload_lane, sparse_rules,
}
import ../code/equations { Code, dense_count }
import ../code/precode { Precode, dense_equation, is_codeword }
import ../code/sums { is_zero, total, value_at }
import ../code/symbols { Symbols }

// Whether a lane satisfies the equations of the precode and these packets.
pub spec fn is_solution(code: Code, caught: [Caught], trial: Trial) -> Bool {
  is_codeword(code, trial.lane)
    and every packet in caught { trial.meets(packet_rule(code, packet)) }
}

pub type System {
  sparse: Sparse,
  dependence: Dependence,  // dropped once the system is solvable
  remainder: Remainder,
}
  claim @remainder.is_of(@sparse)
  claim @remainder.elimination.is_complete() or @dependence.is_of(@sparse.order())
  claim @sparse.columns.size <= (1 << 30) + 32 * @remainder.accepted.size

// The equations that are left for elimination, apart from those that follow from the others.
type Remainder { elimination: Elimination, accepted: List<Accepted> = [] }
  claim @accepted.size == @elimination.rank()

type Accepted = sparse(Equation) | dense(parity: DenseParity)
type DenseParity = Int where 0 <= it < dense_count

pub spec fn System.code(self) -> Code { @sparse.code }

// Whether a lane satisfies the equations that the system has kept.
pub spec fn System.allows(self, trial: Trial) -> Bool {
  opaque

  @sparse.order().holds(trial.lane, trial.payloads) and trial.meets_all(@remainder.rules(@sparse))
}

// Whether those only use the payloads before this slot.
pub spec fn System.reads_before(self, end: Int) -> Bool {
  opaque

  are_before(@sparse.order().rules, end) and are_before(@remainder.rules(@sparse), end)
}

// How many more equations it has to keep.
pub spec fn System.shortfall(self) -> Int {
  claim result >= 0

  @remainder.elimination.unknowns - @remainder.elimination.rank()
}

pub fn System.new(precode: Precode, catches: Catches) -> System {
  spec code = precode.code

  require catches.count <= precode.code.source_count

  claim never panics
  claim result.code() == code and result.shortfall() >= code.source_count - catches.count
  claim every end: Size {
    if every packet in catches.pushed { packet.slot < end } { result.reads_before(end) }
  }

  // It makes up no equation, and only drops those that follow from the rest.
  claim every trial: Trial {
    if is_solution(code, catches.pushed, trial) { result.allows(trial) }
  }

  claim every trial: Trial {
    if trial.payloads == [] and result.allows(trial) { is_solution(code, catches.pushed, trial) }
  }

  (sparse, spares) = Sparse.new(precode, catches)
  dependence = Dependence.new(sparse)
  remainder = Remainder.new(precode, sparse, dependence, spares)
  system = System { sparse, dependence, remainder }
  proof system.starts_right(catches.pushed, spares)
  system
}

fn Remainder.new(
  precode: Precode,
  sparse: Sparse,
  dependence: Dependence,
  spares: [Equation],
) -> Remainder {
  spec offers = first_offers(sparse, spares)

  proved require sparse.code == precode.code, dependence.is_of(sparse.order())
  proved require every spare in spares { sparse.has(spare) }

  claim never panics
  claim result.is_of(sparse) and result.accepted.size <= offers.size
  claim stands_for(sparse.order(), result.rules(sparse), offers, offers.size)

  var remainder = Remainder { elimination: Elimination.new(sparse.inactive.size) }
  for i, equation in spares {
    invariant remainder.is_of(sparse) and remainder.accepted.size <= i

    spec before = remainder.rules(sparse)
    _ = remainder.offer(proof_only(sparse), :sparse(equation), dependence.row(sparse, equation))
    proof stands_for_more(sparse.order(), before, remainder.rules(sparse), offers, i)
  }

  dense = dependence.dense_rows(precode, proof_only(sparse.order()))
  for parity in 0..dense_count {
    invariant remainder.is_of(sparse) and remainder.accepted.size <= spares.size + parity

    spec before = remainder.rules(sparse)
    _ = remainder.offer(proof_only(sparse), :dense(parity), dense.at(parity))
    proof stands_for_more(
      sparse.order(),
      before,
      remainder.rules(sparse),
      offers,
      spares.size + parity,
    )
  }

  remainder
}

pub fn System.is_solvable(self) -> Bool {
  claim result == (@shortfall() == 0)

  @remainder.elimination.is_complete()
}

// Whether it can be solved with this code, from this many stored payloads.
pub fn System.is_ready(self, code: Code, stored_count: Size) -> Bool {
  claim never panics
  claim if result {
    @is_solvable() and @code() == code and @reads_before(stored_count)
  }

  @is_solvable()
    and @sparse.code == code
    and @sparse.stays_before(stored_count)
    and @remainder.accepted.all(it => if it is :sparse(equation) {
      equation.slot < stored_count
    } else {
      true
    })
}

// Returns whether the packet was kept. It's only dropped if it follows from those that were.
pub fn System.add(edit self, packet: Caught) -> Bool {
  spec rule = packet_rule((old self).code(), packet)

  require not @is_solvable()

  claim never panics
  claim @code() == (old self).code() and @shortfall() == (old self).shortfall() - Int(result)
  claim if not result { identical(self, old self) }
  claim every end: Size {
    if (old self).reads_before(end) and packet.slot < end { @reads_before(end) }
  }

  claim every trial: Trial {
    if result or trial.payloads == [] {
      @allows(trial) == ((old self).allows(trial) and trial.meets(rule))
    }
  }

  equation = @sparse.add(packet)
  proof @remainder.survives(old @sparse, @sparse)
  if not @remainder.offer(
    proof_only(@sparse),
    :sparse(equation),
    @dependence.row(@sparse, equation),
  ) {
    @sparse.remove(equation, proof_only(old @sparse))
    return false
  }

  if @remainder.elimination.is_complete() { @dependence = Dependence.empty() }
  true
}

fn Remainder.offer(edit self, sparse: ProofOnly<Sparse>, equation: Accepted, row: [u8]) -> Bool {
  spec rule = equation.rule(sparse)

  proved require @is_of(sparse), equation.is_in(sparse), rewrites(sparse.order(), row, rule.columns)

  claim never panics
  claim @is_of(sparse)
  claim if result { @rules(sparse) == (old self).rules(sparse) + [rule] }
  claim if not result {
    identical(self, old self) and implies(sparse.order(), @rules(sparse), rule)
  }

  // allow(slow-guard): it reads under 32 bytes, and accepting the equation reads far more.
  if not @elimination.accept(row) {
    proof refusal_is_implied(sparse.order(), @rules(sparse), @elimination, row, rule)
    return false
  }

  @accepted.push(equation)
  prove @rules(sparse) == (old self).rules(sparse) + [rule]
  true
}

pub spec fn is_width(width: Int) -> Bool { 32 <= width <= 256 and width % 32 == 0 }

// Returns the width of the stripes that symbols of this size are solved in. They're as few as they
// can be, with up to 256 bytes each, and then as narrow as they can be, in whole vectors.
pub fn stripe_width(symbol_size: Size) -> Size {
  require symbol_size > 0

  claim never panics
  claim is_width(result)

  symbol_size.ceil_div(symbol_size.ceil_div(256)).round_up(32)
}

// Whether a stripe has, in each lane, the only solution that the payloads allow.
pub spec fn System.is_solved_by(self, payloads: Payloads, stripe: Symbols) -> Bool {
  stripe.count == @code().column_count() and every k in 0..stripe.symbol_size {
    every trial: Trial {
      if trial.payloads == payload_lane(payloads, k) and @allows(trial) {
        stripe.lane(k) == trial.lane
      }
    }
  }
}

// Whether a stripe of this width can be read from each payload that the system uses.
pub spec fn System.can_read(self, payloads: Payloads, width: Int) -> Bool {
  (every rule in @sparse.order().rules { can_read(payloads, rule.slot, width) })
    and every rule in @remainder.rules(@sparse) { can_read(payloads, rule.slot, width) }
}

// Returns one stripe of all the block's symbols. Every payload has to have `width` bytes from the
// offset on. Those that are past its end can be anything, and only affect the same bytes here.
pub fn System.solve(self, precode: Precode, payloads: Payloads, width: Size) -> Symbols {
  require @is_solvable()
  proved require precode.code == @code(), is_width(width), @can_read(payloads, width)

  claim never panics
  claim result.symbol_size == width and @is_solved_by(payloads, result)

  match width {
    32 => @solve_stripe<32>(precode, payloads)
    64 => @solve_stripe<64>(precode, payloads)
    96 => @solve_stripe<96>(precode, payloads)
    128 => @solve_stripe<128>(precode, payloads)
    160 => @solve_stripe<160>(precode, payloads)
    192 => @solve_stripe<192>(precode, payloads)
    224 => @solve_stripe<224>(precode, payloads)
    256 => @solve_stripe<256>(precode, payloads)
    else => panic("stripe_width gives no other width")
  }
}

simd fn System.solve_stripe<width>(self, precode: Precode, payloads: Payloads) -> Symbols {
  proved require @is_solvable(), precode.code == @code(), @can_read(payloads, width)

  claim never panics
  claim result.symbol_size == width and @is_solved_by(payloads, result)

  // Take the inactive symbols to be zero. How far the remainder's equations then are from holding
  // depends only on what those symbols really are.
  var symbols = Symbols.zeros(precode.code.column_count(), width)
  @sparse.substitute<width>(payloads, false, edit symbols)
  spec rough = symbols

  // Substitution left the inactive symbols at zero.
  prove every k in 0..width { is_zero(@sparse.order().unknowns(rough.lane(k))) }
  errors = @errors<width>(precode, payloads, symbols)
  @set_inactive<width>(errors, edit symbols)

  // Going through the sparse rows again is far cheaper than adding in each column's dependence.
  @sparse.substitute<width>(payloads, true, edit symbols)
  prove every k in 0..width {
    every trial: Trial {
      if trial.payloads == payload_lane(payloads, k) and @allows(trial) {
        symbols.lane(k) == trial.lane
      }
    }
  } by {
    @errors_solve(payload_lane(payloads, k), rough.lane(k), errors.lane(k), symbols.lane(k))
  }

  symbols
}

// Returns how far each of the remainder's equations is from holding.
inline fn System.errors<width>(
  self,
  precode: Precode,
  payloads: Payloads,
  symbols: Symbols,
) -> Symbols {
  spec rules = @remainder.rules(@sparse)

  proved require precode.code == @code(),
    @can_read(payloads, width),
    is_stripe(@code(), symbols, width, false)

  claim never panics
  claim result.has_shape(rules.size, width)
  claim every k in 0..width {
    are_errors(rules, result.lane(k), symbols.lane(k), payload_lane(payloads, k), rules.size)
  }

  dense = precode.dense_errors<width>(symbols)
  var errors = Symbols.zeros(@remainder.accepted.size, width)
  for i, accepted in @remainder.accepted {
    invariant every k in 0..width {
      are_errors(rules, errors.lane(k), symbols.lane(k), payload_lane(payloads, k), i)
    }

    prove rules[i] == accepted.rule(@sparse) and accepted.is_in(@sparse)
    error = match accepted {
      :dense(parity) => dense[parity]
      :sparse(equation) => @sparse.error<width>(equation, payloads, false, symbols)
    }

    prove every k in 0..width {
      error[k] == rules[i].error(symbols.lane(k), payload_lane(payloads, k))
    }

    errors.store<width>(i, error)
  }

  errors
}

// Sets each inactive symbol to the sum of the errors that its recipe picks.
inline fn System.set_inactive<width>(self, errors: Symbols, edit symbols: Symbols) {
  proved require @is_solvable(), errors.has_shape(@sparse.inactive.size, width)
  proved require symbols.has_shape(@code().column_count(), width)

  claim never panics
  claim symbols.has_shape(@code().column_count(), width)
  claim every k in 0..width {
    @follows_recipes(@sparse.order().unknowns(symbols.lane(k)), errors.lane(k))
  }

  proof @sparse.order().inactive_is_row()
  for unknown, column in @sparse.inactive {
    invariant every k in 0..width {
      every done in 0..unknown {
        symbols.lane(k)[@sparse.inactive[done]]
          == dot(@remainder.elimination.recipe(done), errors.lane(k))
      }
    }

    symbols.store<width>(
      column,
      bits.sum_picked<width>(@remainder.elimination.recipe(unknown), errors),
    )
  }
}
