// A set of addresses, as a bitmap that only has the pages that are in use.

const page_words = 64
const page_size = page_words * 64

pub type AddressSet { pages: Map<Int, [u64; page_words]> }

pub fn AddressSet.new() -> AddressSet { AddressSet { pages: Map() } }

// Adds every `step`th address from `low` up to and including `high`. Stops and returns false if one
// of them is there already.
pub fn AddressSet.add_new(edit self, low: Size, high: Size, step: Int) -> Bool {
  require step >= 1

  var at: Int = low
  while at <= high {
    edit words = @pages.get_or_insert(at / page_size, [0; page_words])
    end = min(high + 1, (at / page_size + 1) * page_size)
    while at < end {
      count = if step == 1 { min(end - at, 64 - at % 64) } else { 1 }
      bits = (u64.max_value() >> (64 - count)) << (at % 64)
      edit word = words[at % page_size / 64]
      if (word & bits) != 0 { return false }
      word |= bits
      at += count * step
    }
  }

  true
}

type Address = Int where 0 <= it < 20_000
type Count = Int where 1 <= it <= 200
type Step = Int where 1 <= it <= 70

test "it agrees with a Set" (runs: List<(Address, Count, Step)>) {
  var addresses = AddressSet(), model = Set<Int>()
  for (low, count, step) in runs {
    run = List.filled_by(count, index => low + index * step)
    is_new = not run.any(address => model.has(address))
    expect addresses.add_new(low, run[count - 1], step) == is_new
    if not is_new { return }
    model.extend(run)
  }
}

test "a run can cross pages" {
  var addresses = AddressSet()
  expect addresses.add_new(4000, 9000, 1)
  probe = each(3999, 4000, 4095, 4096, 8192, 9000, 9001)
  expect addresses.add_new(probe, probe, 1) == (probe is 3999 | 9001)
}
