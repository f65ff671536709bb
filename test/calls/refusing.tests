import rasterview { Problem, View, copy_between, copy_within, each_run }

fn problem_of(call: fn() fails Problem) -> Problem? {
  call() catch problem { return problem }
  none
}

// The order in README.md. The source needs `from` cells and the target `to`, if they're short.
table first_problem(sizes_differ: Bool, from: Int?, to: Int?, is_shared: Bool) -> Problem? {
  true | _            | _            | _     => :mismatched_sizes
  _    | some(needed) | _            | _     => :buffer_too_small(needed)
  _    | _            | some(needed) | _     => :buffer_too_small(needed)
  _    | _            | _            | true  => :shared_cell
  _    | _            | _            | false => none
}

// A view of two rows that needs a buffer of `size` cells. The rows may be the same one.
fn ending_at(size: Int, width: Int, is_shared: Bool) -> View {
  y_stride = if is_shared { 0 } else { width }
  View.strided(width, 2, 1, y_stride, start: size - width - y_stride)
}

test "a copy reports the first of its problems, and writes nothing" {
  (sizes_differ, is_shared) = (each(false, true), each(false, true))
  (from_needs, to_needs) = (each(none, some(11), some(13)), each(none, some(12)))
  from = ending_at(from_needs else 10, if sizes_differ { 3 } else { 2 }, false)
  to = ending_at(to_needs else 9, 2, is_shared)
  expected = first_problem(sizes_differ, from_needs, to_needs, is_shared)

  before = List.filled_by(10, address => address)
  var between = copy before, within = copy before
  expect problem_of(() => copy_between(before, from, edit between, to)) == expected
  expect problem_of(() => copy_within(edit within, from, to)) == expected
  expect between == within and (within == before) == (expected is not none)
}

test "filling reports a short buffer before a shared cell" {
  var cells = List.filled(10, 0)
  expect ending_at(12, 2, true).fill(edit cells, 1) fails :buffer_too_small(12)
}

test "listing runs reports a difference in size before a shared cell" {
  expect each_run(View.plain(2, 3), ending_at(4, 2, true), _ => {}) fails :mismatched_sizes
}

fn words_for(problem: Problem) -> Text { "{problem}" }

test words_for {
  :negative_size        => "a size or a count is negative"
  :empty_tile           => "a tile needs a width and a height of at least 1"
  :too_large            => "a size, a stride or an address is beyond 2^56, the most that a buffer holds"
  :negative_address     => "the raster reaches before the start of its buffer"
  :outside_view         => "what was asked for reaches outside the view"
  :mismatched_sizes     => "the views' sizes don't match"
  :buffer_too_small(13) => "the view needs a buffer of at least 13 cells"
  :shared_cell          => "the view can't be written to, because two of its coordinates share a cell"
  :zero_step            => "thinning needs steps of at least 1"
}
