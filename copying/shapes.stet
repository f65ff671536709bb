// Chooses how large to make the parts of a copy that keeps cells aside. This affects only speed and
// memory.
//
// Small parts keep few cells aside, but each part has its own crop of every piece that it crosses.
// If the pieces are thin, those crops can take far more memory and time than the cells do.

import ../formula/axis { Axis }
import ../formula/piece { Piece, any_has_scale }
import ./grain { Grain }
import ./move { Move, Shape }

// Every part might overlap every other, so a huge copy gets larger parts and not more of them.
const most_parts = 4096

// Between buffers, a part is only cut again if it has more than this many times `part_cells` cells.
// Cutting a smaller one would save too little memory to pay for cropping its pieces again.
const large_part = 8

// And it's cut into at most this many, since each of them crops all the pieces that run across it.
const most_slices = 4

// The shape that should take the least memory, or none if that's to keep the whole view aside.
pub fn shape_of_parts(move: Move, grain: Grain) -> Shape? {
  // Each row of parts looks at all of the pieces, which takes an eighth as long as cropping them.
  looking = (move.from.size + move.to.size) * grain.crop_cost / 8
  smallest = max(max(grain.part_cells, move.size() / most_parts), looking)

  var best: Shape? = none, least = Int(move.size())
  for doublings in reverse 0..u64(move.size() / smallest).bit_width() {
    shape = shape_within(smallest << doublings, move)
    crops = (count_crops(move.from, shape) + count_crops(move.to, shape)) * grain.crop_cost
    if crops > least { break }

    // A scroll that wraps keeps about the square root of its number of parts aside.
    aside = (shape.width * shape.height).isqrt() * move.size().isqrt()
    if crops + aside <= least { (best, least) = (shape, crops + aside) }
  }

  best
}

// Between two buffers, only one row of parts has its crops at a time. That leaves room to cut large
// parts again, which keeps fewer cells aside.
pub fn shape_between_buffers(move: Move, grain: Grain) -> Shape {
  shape = shape_of_parts(move, grain) else Shape { width: move.width, height: move.height }
  count = min((shape.width * shape.height).ceil_div(large_part * grain.part_cells), most_slices)
  Shape { ..shape, width: shape.width.ceil_div(count) }
}

// Strips of whole rows, or squares if the source runs the other way. A scaled copy gets squares
// too, since each part has to list its columns and rows.
fn shape_within(size: Size, move: Move) -> Shape {
  side = max(power_of_two_within(size.isqrt()), size / move.height)
  is_square = move.from[0].runs_down() or any_has_scale(move.from) or any_has_scale(move.to)
  width = min(move.width, if is_square { side } else { size })
  Shape { width, height: power_of_two_within(size / width) }
}

// Parts with such sides tend to line up with tiles.
fn power_of_two_within(limit: Size) -> Int {
  require limit >= 1

  1 << (u64(limit).bit_width() - 1)
}

fn count_crops(pieces: [Piece], shape: Shape) -> Int {
  pieces.sum(piece => bands_crossed(piece.x, shape.width) * bands_crossed(piece.y, shape.height))
}

// How many bands of `size` coordinates the axis has some of.
fn bands_crossed(axis: Axis, size: Size) -> Int {
  var count = 0, next = 0
  while axis.next_covered(next) is some(at) {
    count += 1
    next = at - at % size + size
  }

  count
}
