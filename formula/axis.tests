import random { Rng }
import ./bounds { bounds_of }
import ./reach { Reach }

// An axis, and the offset that it should have at each coordinate.
data Line { axis: Axis, offsets: List<Int?> }

fn Line.picking(self, axis: Axis?, size: Int, pick: fn(Int) -> Int) -> Line? {
  offsets = List.filled_by(size, at => @offsets[pick(at)])
  expect axis is not none or offsets.all(offset => offset is none)
  Line { axis: try axis, offsets }
}

fn Line.any_step(self, edit rng: Rng) -> Line? {
  size = @offsets.size
  match rng.below(if size < 40 { 6 } else { 4 }) {
    0 => @picking(@axis.mirrored(size), size, at => size - 1 - at)
    1 => {
      (low, high) = (rng.below(size) / 2, size - rng.below(size) / 2)
      @picking(@axis.cropped(low, high)?.shifted(-low), high - low, at => low + at)
    }
    2 => {
      new = 1 + rng.below(2 * size)
      resized = @axis.scaled(Scale.resizing(size, new), 0, new)
      @picking(resized, new, at => (2 * at + 1) * size / (2 * new))
    }
    3 => {
      rate = 1 + rng.below(4)
      new = size.ceil_div(rate)
      @picking(@axis.scaled(Scale { rate }, 0, new), new, at => at * rate)
    }
    4 => @picking(@axis.repeated(size, 3), 3 * size, at => at % size)
    else => {
      gap = List<Int?>.filled(rng.below(6), none)
      Line { axis: @axis.shifted(gap.size), offsets: gap + @offsets }
    }
  }
}

fn any_lines(seed: u64) -> List<Line> {
  var rng = random.new(seed)
  (size, tile) = (1 + rng.below(12), 1 + rng.below(5))
  offsets = List.filled_by(size, at => some(at / tile * 100 + at % tile))
  var lines: List<Line> = [Line { axis: Axis.tiled(size, tile, 1, 100), offsets }]
  for last in 0..12 { lines.push(lines[last].any_step(edit rng) else break) }
  lines
}

test "an axis keeps its offsets and its gaps through any steps" (seed: u64) {
  for Line { axis, offsets } in any_lines(seed) {
    for at, offset in offsets {
      expect axis.offset(at) == offset
      expect axis.next_covered(at)
        == offsets[at..].find_where(later => later is not none).map(skipped => at + skipped)

      first = offset else continue
      for later in at..axis.run_end(at) {
        expect offsets[later] == first + (later - at) * axis.step()
      }
    }
  }
}

test "an axis's bounds count only the offsets that it still has" (seed: u64) {
  for Line { axis, offsets } in any_lines(seed) {
    covered = offsets.filter_map(offset => offset)
    expect (bounds_of(axis)?.low, bounds_of(axis)?.high) == (covered.min(), covered.max())
  }
}

test "an axis with a scale repeats exactly when it has an offset twice" (seed: u64) {
  for Line { axis, offsets } in any_lines(seed).filter(line => line.axis.has_scale()) {
    covered = offsets.filter_map(offset => offset)
    expect Reach(axis).repeats == (Set.of(covered).size < covered.size)
  }
}
