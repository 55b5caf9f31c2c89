// Measures how many spare packets a block needs, over many schools that each catch different ones.

import fountain { Decoder, Encoder, Options, SymbolCount }
import parallel
import random
import ./trial { CheckFailed }

fn spare_packets_needed(encoder: Encoder, school: Int) -> Int {
  var rng = random.stream(encoder.block_symbols(), school), decoder = Decoder.new()
  var number = rng.next() / 2, heard = 0
  while decoder.book() is none {
    number += u64(rng.between(1, 4))
    _ = decoder.receive(encoder.packet(number))
    heard += 1
  }

  heard - encoder.block_symbols()
}

// For comparison, a fully random code needs 1.6 spare packets on average.
fn measure(symbols: SymbolCount, schools: Size, mean_limit: F64, worst_limit: Int) {
  var rng = random.new(symbols)
  encoder = Encoder.new(rng.bytes(symbols), Options { symbol_size: 1, max_block_symbols: symbols })
  spares = parallel.filled_by(schools, school => spare_packets_needed(encoder, school))
  mean = F64(spares.sum()) / F64(schools)
  worst = spares.max() else panic("there's a school")
  summary = "{symbols} symbols, {schools} schools: mean {mean.to_fixed(2)}, worst {worst}"
  Console.print(summary)
  if mean > mean_limit or worst > worst_limit { fail CheckFailed { why: summary } }
}

fn main() {
  for symbols in 1..=64 { measure(SymbolCount(symbols), 200, 3.0, 30) }
  measure(1000, 2000, 2.0, 20)
  measure(4883, 1000, 2.0, 48)
  measure(8192, 500, 2.0, 81)
  measure(65_535, 8, 200.0, 655)
}
