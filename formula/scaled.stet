// Axes that are resized or thinned.

part of axis

// The axis's first coordinate is the scale's 0, and each has the offset of the inner coordinate
// that it picks. Two scales are never merged into one, since each has to round.
pub data Scaled { scale: Scale, inner: Axis }

// An axis whose coordinates in low..high pick this one's. Returns none if it's plain that they all
// miss it.
pub fn Axis.scaled(self, scale: Scale, low: Size, high: Size) -> Axis? {
  claim if result is some(kept) {
    every at: Int {
      kept.meaning(at) == if low <= at < high { @meaning(scale.meaning(at)) } else { none }
    }
  } else {
    every at in low..high { @meaning(scale.meaning(at)) is none }
  }

  claim if result is some(kept) { low <= kept.first < kept.end <= high }

  (first, end) = (max(low, scale.count_below(@first, high)), scale.count_below(@end, high))
  if first >= end { return none }

  start = scale.pick(first)
  inner = try @cropped(start, scale.pick(end - 1) + 1)
  inner.shifted(-start).picked_by(scale.starting_at(first), end - first).shifted(first)
}

// The result only keeps the scale if a simpler formula can't describe it.
fn Axis.picked_by(take self, scale: Scale, size: Size) -> Axis {
  proved require size > 0, scale.meaning(0) == 0, 0 <= @first < @end <= scale.meaning(size - 1) + 1
  claim 0 <= result.first < result.end <= size
  claim every at in 0..size { result.meaning(at) == (old self).meaning(scale.meaning(at)) }

  if scale.run_end(0, size) == size {
    if size == 1 or scale.step() == 1 { return self }
    if @form is :even and @first == 0 and @end > scale.pick(size - 1) {
      return Axis { ..self, end: size, stride: scale.step() * @stride }
    }
  }

  scaled = Frozen.of(Scaled { scale, inner: self })
  Axis { first: 0, end: size, base: 0, stride: 0, form: :scaled(scaled) }
}

pub spec fn Axis.is_scaled(self) -> Bool {
  if @form is :blocks(blocks) { blocks.inner.is_scaled() } else { @form is :scaled(_) }
}

pub fn Axis.has_scale(self) -> Bool {
  claim result == @is_scaled()

  match @form {
    :even => false
    :blocks(blocks) => blocks.inner.has_scale()
    :scaled(_) => true
  }
}

// The part of the raster's own axis that lies under any repeats and scales.
pub fn Axis.underlying(self) -> read Axis {
  claim result.stride != 0 or result.form is :even
  claim every offset: Int {
    if @has_offset(offset) { result.has_offset(offset) }
  }

  match @form {
    :blocks(blocks) if @stride == 0 => blocks.inner.underlying()
    :scaled(scaled) => scaled.inner.underlying()
    else => self
  }
}

spec fn Scaled.meaning(self, at: Int) -> Int? { @inner.meaning(@scale.meaning(at)) }

fn Scaled.backward_from(self, last: Size) -> Scaled {
  claim every at in 0..=last { result.meaning(at) == @meaning(last - at) }

  Scaled { scale: @scale.backward_from(last), inner: @inner.mirrored(@scale.pick(last) + 1) }
}

// These two are the axis's functions of the same names, for an axis with `size` coordinates.
fn Scaled.run_end(self, at: Size, size: Size) -> Size {
  require at < size
  claim if @meaning(at) is some(offset) {
    at < result <= size and every later in at..result {
      @meaning(later) == offset + (later - at) * (@scale.step() * @inner.run_stride())
    }
  }

  start = @scale.pick(at)
  inner_end = @inner.run_end(start)
  end = @scale.count_below(inner_end, @scale.run_end(at, size))
  proof run_within_run(self, at, end, inner_end, @scale.step(), @inner.run_stride())
  end
}

fn Scaled.next_seam(self, at: Size, size: Size) -> Size {
  require at < size
  claim at < result <= size and every later in at..result {
    every middle in at..later + 1 { go_one_way(@meaning(at), @meaning(middle), @meaning(later)) }
  }

  @scale.count_below(@inner.next_seam(@scale.pick(at), @scale.pick(size - 1) + 1), size)
}
