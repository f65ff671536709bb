// Tells whether a copy would be much quicker if its cells were set aside on the way. This affects
// only speed and memory.
//
// A direct copy is planned for each place where two pieces meet, and for each run there. If thin
// pieces cross, that can come to a nest for every cell. The unit of effort is the one nest between
// two pieces whose axes are even.

import ../formula/layout { Layout }
import ../formula/piece { Piece }
import ./grain { Grain }
import ./plan { Matches }
import ./runs { Axes, Walk }

// Planning one such nest takes about as long as copying this many cells twice.
const nest_cells = 256

// Or as long as listing this many of a scaled piece's columns or rows.
const nest_entries = 8

// Other pieces cost this much to begin on, and as much again for each nest.
const uneven = 3

// With no more pairs of pieces than this, there's too little to gain to be worth counting.
const few_pairs = 16

// A direct copy needs no memory, and these estimates are rough. So it may take this many times as
// much planning as going aside would. A higher margin trades time for memory.
const margin = 2

// Both views have this width and height, and `to` has no shared cell.
pub fn is_quicker_aside(
  from: [Piece],
  to: [Piece],
  width: Size,
  height: Size,
  grain: Grain,
) -> Bool {
  if i128(from.size) * to.size <= few_pairs { return false }
  if is_one_even_piece(from) or is_one_even_piece(to) { return false }
  if from.all(is_compact) and to.all(is_compact) { return false }

  copying = width * height / nest_cells
  var direct = Tally(from, to, grain)
  if direct.count_past(copying) <= copying { return false }

  // Compare it with reading the source to rows, and then writing those.
  rows = Piece.whole(Layout.strided(width, height, 1, width, 0) catch _ {
    panic("a writable view has more cells than its buffer")
  })

  limit = copying + margin * (effort_of(from, [rows], grain) + effort_of([rows], to, grain))
  direct.count_past(limit) > limit
}

fn is_even(piece: Piece) -> Bool { piece.x.form is :even and piece.y.form is :even }

// Such a view is already as simple as cells that are set aside.
fn is_one_even_piece(pieces: [Piece]) -> Bool { pieces is [only] and is_even(only) }

// Pieces that are roughly square, and have no gaps, can't cross many others. Counting a pair of
// mosaics takes time too, so it's skipped for sides of up to 4 to 1, where it would seldom pay.
fn is_compact(piece: Piece) -> Bool {
  (width, height) = (piece.x.end - piece.x.first, piece.y.end - piece.y.first)
  piece.x.stride != 0 and piece.y.stride != 0 and max(width, height) <= 4 * min(width, height)
}

fn effort_of(from: [Piece], to: [Piece], grain: Grain) -> Int {
  var tally = Tally(from, to, grain)
  tally.count_past(Int.max_value())
}

// The effort of a direct copy, as far as it's been counted.
type Tally { from: [Piece], to: [Piece], large_tile_side: Int, matches: Matches, effort: Int = 0 }

fn Tally.new(from: [Piece], to: [Piece], grain: Grain) -> Tally {
  Tally { from, to, large_tile_side: grain.large_tile_side, matches: Matches(from, to) }
}

// Counts on until it has passed the limit or has finished, and returns the count.
fn Tally.count_past(edit self, limit: Int) -> Int {
  while @effort <= limit and @matches.next() is some((source, target)) {
    @effort += effort_between(@from[source], @to[target], @large_tile_side)
  }

  @effort
}

fn effort_between(from: Piece, to: Piece, large_tile_side: Int) -> Int {
  if is_even(from) and is_even(to) { return 1 }

  (x, y) = (Axes { from: from.x, to: to.x }, Axes { from: from.y, to: to.y })
  if from.has_scale() or to.has_scale() {
    return uneven + (x.end() - x.first() + y.end() - y.first()) / nest_entries
  }

  // A plan looks for the runs across once for each run down, even if there are none.
  down = count_runs(y, large_tile_side)
  if down == 0 { uneven } else { uneven * (1 + down * max(count_runs(x, large_tile_side), 1)) }
}

fn count_runs(take axes: Axes, large_tile_side: Int) -> Int {
  var count = 0, walk = Walk(axes, large_tile_side)
  while walk.next() is not none { count += 1 }
  count
}
