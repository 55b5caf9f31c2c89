// Schools that save and pool at random, compared with plain elimination and with schools that never
// stop.

import fountain { Decoder, Encoder, Options, SymbolSize, packet_overhead }
import random
import ./helpers/books { ShortBook, Tiny, forged }
import ./helpers/model { Model }
import ./helpers/schools { needs, whole }

// Three schools listen and take each other's saves, and their own, until all have the book.
fn expect_exact_pooling(book: [u8], options: Options, seed: Int) {
  encoder = Encoder.new(book, options)
  symbols = encoder.block_count() * encoder.block_symbols()
  waiting = Decoder.for_label(encoder.label())
  var decoders = List.filled(3, waiting), models = List.filled(3, Model.new(encoder))
  var rng = random.new(seed)
  pooling_chance = min(0.3, F64(rng.between(1, 20)) / F64(symbols))
  while decoders.any(decoder => decoder.book() is none) {
    taker = rng.below(3)
    if rng.chance(pooling_chance) {
      giver = rng.below(3)
      saved = decoders[giver].save()
      expect saved.size <= models[giver].kept.size * (options.symbol_size + packet_overhead) + 1024
      given = copy models[giver]
      expect decoders[taker].receive_save(saved) == whole(models[taker].pool(given))
    } else {
      // Most numbers come from a small range, so that the schools' catches overlap.
      number = if rng.chance(0.8) { u64(rng.below(2 * symbols)) } else { rng.next() }
      expect decoders[taker].receive(encoder.packet(number)) == models[taker].receive(number)
    }

    expect decoders[taker].progress() == models[taker].progress()
    expect (needs(decoders[taker]) == 0) == (decoders[taker].book() is not none)
  }

  expect decoders.all(decoder => decoder.book() == book)
}

test "schools that pool decode each block when plain elimination on all their packets would" (
  book: ShortBook,
  symbol_size: Tiny,
  max_block_symbols: Tiny,
  seed: u32,
) {
  expect_exact_pooling(book, Options { symbol_size, max_block_symbols }, seed)
}

test "pooled blocks that are peeled early decode when plain elimination would, small or not" {
  set_time_limit(120s)
  symbol_size = SymbolSize(each(1, 511, 512))
  seed = each(0..6)
  var rng = random.new(seed)
  book = rng.bytes(3 * 128 * symbol_size - 1)
  expect_exact_pooling(book, Options { symbol_size, max_block_symbols: 128 }, seed)
}

// One school is replaced now and then by a new one that takes its save, and another never is. A few
// wrong packets come early on, so that saves are also made before and after a restart.
fn expect_free_stops(book: [u8], options: Options, stop_chance: F64, seed: Int) {
  encoder = Encoder.new(book, options)
  symbols = encoder.block_count() * encoder.block_symbols()
  var steady = Decoder.new(), relay = Decoder.new(), rng = random.new(seed), sent = 0
  while steady.book() is none {
    var bytes =
      encoder.packet(if rng.chance(0.8) { u64(rng.below(2 * symbols)) } else { rng.next() })
    if sent < 3 and rng.chance(0.3) { bytes = forged(bytes, rng.bytes(options.symbol_size)) }
    sent += 1
    expect relay.receive(bytes) == steady.receive(bytes)
    if rng.chance(stop_chance) {
      saved = relay.save()
      relay = Decoder.new()
      expect relay.receive_save(saved).is_whole and relay.save() == saved
    }

    expect relay.progress() == steady.progress() and relay.label() == steady.label()
  }

  expect relay.book() == book
}

test "a school that goes on from saves gives the same answers as one that never stops" (
  book: ShortBook,
  symbol_size: Tiny,
  max_block_symbols: Tiny,
  seed: u32,
) {
  expect_free_stops(book, Options { symbol_size, max_block_symbols }, 0.3, seed)
}

test "going on from saves changes no answer for blocks that are peeled early, small or not" {
  set_time_limit(120s)
  symbol_size = SymbolSize(each(1, 511, 512))
  seed = each(0..4)
  var rng = random.new(seed)
  book = rng.bytes(3 * 128 * symbol_size - 1)
  expect_free_stops(book, Options { symbol_size, max_block_symbols: 128 }, 0.2, seed)
}
