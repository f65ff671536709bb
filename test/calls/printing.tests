// Reads a printed formula back, and works it out as a person would.

import random
import rasterview { View }
import ./samples { any_small_raster, any_step }

type Reader { text: Str, x: Int, y: Int, at: Int = 0 }

fn Reader.skips(edit self, token: Str) -> Bool {
  is_next = @text[@at..].starts_with(token)
  if is_next { @at += token.size }
  is_next
}

fn Reader.operand(edit self) -> Int {
  if @skips("x") { return @x }
  if @skips("y") { return @y }
  if @skips("-") { return -@operand() }
  if @skips("(") {
    value = @sum()
    expect @skips(")")
    return value
  }

  start = @at
  while @at < @text.size and @text[@at].is_digit() { @at += 1 }
  @text[start..@at].to_int() else panic("the formula lacks an operand")
}

fn Reader.product(edit self) -> Int {
  var value = @operand()
  loop {
    if @skips("*") {
      value *= @operand()
    } else if @skips("/") {
      value /= @operand()
    } else if @skips("%") {
      value %= @operand()
    } else {
      return value
    }
  }
}

fn Reader.sum(edit self) -> Int {
  var value = @product()
  loop {
    sign = if @skips(" + ") { 1 } else if @skips(" - ") { -1 } else { return value }
    value += sign * @product()
  }
}

// Returns none unless the formula's conditions are met.
fn Reader.address(edit self) -> Int? {
  address = @sum()
  while @skips(" for ") or @skips(", ") {
    value = @sum()
    expect @skips(" in ")
    if value < @sum() { return none }
    expect @skips("..")
    if value >= @sum() { return none }
  }

  expect @at == @text.size
  address
}

test "just one of a view's formulas applies to each coordinate, and gives its cell" (seed: u64) {
  var rng = random.new(seed)
  raster = any_small_raster(edit rng)
  var sample = raster
  for _ in 0..12 {
    sample = any_step(edit rng, sample, raster)
    text = "{sample.view}"
    formulas = text.trim_prefix("{sample.grid.width} by {sample.grid.height}: ").split_text("; ")
    for at, address in sample.grid.addresses {
      found = formulas.filter_map(formula => {
        var reader = Reader { text: formula, x: at % sample.grid.width, y: at / sample.grid.width }
        reader.address()
      })

      expect found == [address]
    }
  }
}

test "scaling that changes nothing leaves the formula as it was" (seed: u64) {
  var rng = random.new(seed)
  raster = any_small_raster(edit rng)
  var sample = raster
  for _ in 0..30 {
    sample = any_step(edit rng, sample, raster)
    view = sample.view
    expect "{view.resize(view.width, view.height)}" == "{view}"
    expect "{view.thin(1, 1)}" == "{view}"
  }
}

test "a thinned strided raster prints as the strided raster with the same cells" {
  (across, down, x_stride, y_stride) = (each(1..7), each(1, 2, 4), each(-2, 0, 1), each(-9, 0, 5))
  thinned = View.strided(5, 4, x_stride, y_stride, start: 50).thin(across, down)
  same = View.strided(thinned.width, thinned.height, x_stride * across, y_stride * down, start: 50)
  expect "{thinned}" == "{same}"
}
