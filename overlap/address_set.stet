// A set of addresses, as a bitmap that only has the pages that are in use.

import ../formula/steps { is_on_step, next_step, steps_carry_on }

const page_words = 64
const page_size = page_words * 64

pub type AddressSet { pages: Map<Int, [u64; page_words]> }

pub spec fn AddressSet.has(self, address: Int) -> Bool {
  0 <= address <= 1 << 57
    and @pages.get(address / page_size) is some(words)
    and has_bit(words, address % page_size)
}

spec fn has_bit(words: [u64; page_words], bit: Int) -> Bool {
  0 <= bit < page_size and is_set(words[bit / 64], bit % 64)
}

spec fn is_set(word: u64, bit: Int) -> Bool { 0 <= bit < 64 and ((word >> bit) & 1) == 1 }

// Whether no address has been lost since the set was `before`.
pub spec fn AddressSet.grew_from(self, before: AddressSet) -> Bool {
  every address: Int {
    if before.has(address) { @has(address) }
  }
}

pub spec fn AddressSet.gained(self, address: Int, before: AddressSet) -> Bool {
  @has(address) and not before.has(address)
}

pub fn AddressSet.new() -> AddressSet { AddressSet { pages: Map() } }

// Adds every `step`th address from `low` up to and including `high`. Stops and returns false if one
// of them is there already.
pub fn AddressSet.add_new(edit self, low: Size, high: Size, step: Int) -> Bool {
  require step >= 1
  claim @grew_from(old self)
  claim every address in low..high + 1 {
    if result and is_on_step(address, low, step) { @gained(address, old self) }
  }

  var at: Int = low
  while at <= high {
    invariant at >= low and is_on_step(at, low, step) and @grew_from(old self)

    spec before = self
    start = at - at % page_size
    edit words = @pages.get_or_insert(at / page_size, [0; page_words])
    next =
      set_new_bits(edit words, at - start, min(high + 1 - start, page_size), step) else return false
    proof steps_carry_on(low, at, start, step)
    prove @grew_from(before)
    at = start + next
  }

  true
}

// Sets every `step`th bit in first..end, and returns where the next would be, or none if one of
// them is set already.
inline fn set_new_bits(edit words: [u64; page_words], first: Int, end: Int, step: Int) -> Int? {
  require 0 <= first < end <= page_size, step >= 1
  claim every bit in 0..page_size {
    if has_bit(old words, bit) { has_bit(words, bit) }
  }

  claim if result is some(next) {
    next >= end and is_on_step(next, first, step) and every bit in first..next {
      if is_on_step(bit, first, step) { has_bit(words, bit) and not has_bit(old words, bit) }
    }
  }

  var at = first
  while at < end {
    invariant every bit in 0..page_size {
      if has_bit(old words, bit) { has_bit(words, bit) }
    }

    invariant every bit in first..at {
      if is_on_step(bit, first, step) { has_bit(words, bit) and not has_bit(old words, bit) }
    }

    count = if step == 1 { min(end - at, 64 - at % 64) } else { 1 }
    if not set_new_in_word(edit words, at, count) { return none }
    proof next_step(at, first, step)
    at += count * step
  }

  at
}

inline fn set_new_in_word(edit words: [u64; page_words], at: Int, count: Int) -> Bool {
  require 0 <= at < page_size, 1 <= count <= 64 - at % 64
  claim every bit in 0..page_size {
    if has_bit(old words, bit) { has_bit(words, bit) }
  }

  claim every bit in at..at + count {
    if result { has_bit(words, bit) and not has_bit(old words, bit) }
  }

  words[at / 64] = with_new_bits(words[at / 64], at % 64, count) else return false
  true
}

inline fn with_new_bits(word: u64, first: Int, count: Int) -> u64? {
  require 0 <= first < 64, 1 <= count <= 64 - first
  claim every bit in 0..64 {
    if result is some(new) {
      if first <= bit < first + count {
        is_set(new, bit) and not is_set(word, bit)
      } else {
        is_set(new, bit) == is_set(word, bit)
      }
    }
  }

  bits = (u64.max_value() >> (64 - count)) << first
  if (word & bits) == 0 { word | bits } else { none }
}

type Address = Int where 0 <= it < 20_000
type Count = Int where 1 <= it <= 200
type Step = Int where 1 <= it <= 70

test "it agrees with a Set" (runs: List<(Address, Count, Step)>) {
  var addresses = AddressSet(), model = Set<Int>()
  for (low, count, step) in runs {
    run = List.filled_by(count, index => low + index * step)
    is_new = not run.any(address => model.has(address))
    expect addresses.add_new(low, run[count - 1], step) == is_new
    if not is_new { return }
    model.extend(run)
  }
}

test "a run can cross pages" {
  var addresses = AddressSet()
  expect addresses.add_new(4000, 9000, 1)
  probe = each(3999, 4000, 4095, 4096, 8192, 9000, 9001)
  expect addresses.add_new(probe, probe, 1) == (probe is 3999 | 9001)
}
