// Splits pixels of two to four interleaved cells into planes, and merges them back. With a fixed
// number of channels, the compiler turns these loops into shuffles.

import parallel
import ./nest { Loop, Nest }

const most_channels = 4

// A mosaic of channels has a nest for each one, and each would go through all of the pixels. This
// puts one nest in the place of those.
pub fn with_channels_joined(nests: [Nest]) -> List<Nest> {
  var joined = List<Nest>(), rest = nests
  while rest.first() is some(nest) {
    channels = max(nest.loops[0].from.abs(), nest.loops[0].to)
    if 2 <= channels <= min(most_channels, rest.size) and as_one(rest[..channels]) is some(all) {
      joined.push(all)
      rest = rest[channels..]
    } else {
      joined.push(nest)
      rest = rest[1..]
    }
  }

  joined
}

// One nest for several that differ only in where they start, by even steps.
fn as_one(nests: [Nest]) -> Nest? {
  [first, second, ..] = nests else return none
  step = Loop { count: nests.size, from: second.from - first.from, to: second.to - first.to }
  if first.loops[3].count > 1 { return none }
  for index, nest in nests {
    if nest != first.moved(index * step.from, index * step.to) { return none }
  }

  var all = first
  all.loops[3] = step
  all.ordered()
}

// Whether an ordered nest's run takes one channel from a row of pixels.
pub fn picks_a_channel(nest: Nest) -> Bool {
  nest.loops[0].to == 1 and 2 <= nest.loops[0].from <= most_channels
}

// Whether all that it does is take every channel in turn from one row of pixels.
pub fn splits_channels(nest: Nest) -> Bool {
  [run, planes, outer, _] = nest.loops
  picks_a_channel(nest) and planes.count == run.from and planes.from == 1 and outer.count == 1
}

// Whether its run makes a pixel from planes, and its second loop makes a row of them.
pub fn merges_channels(nest: Nest) -> Bool {
  [run, row, ..] = nest.loops
  run.to == 1 and 2 <= run.count <= most_channels and row.from == 1 and row.to == run.count
}

pub fn copy_picked<T: Plain>(source: [T], edit target: [T], nest: Nest) {
  run = nest.loops[0]
  nest.each_run((from, to) => pick(source[from..], run.from, edit target[to..][..run.count]))
}

// Runs on several cores, each of which fills `chunk` cells of every plane at a time. If each had a
// zone of the target, the pixels would be read once for each plane.
pub fn copy_split<T: Plain>(source: [T], edit target: [T], nest: Nest, chunk: Size) {
  require splits_channels(nest), chunk > 0

  [run, planes, ..] = nest.loops
  (channels, chunks) = (planes.count, run.count / chunk)
  pixels = source[nest.from..][..channels * run.count]

  // Any planes beyond the last are empty.
  edit all = target[nest.to..=nest.targets().high]
  all.edit_split(min(2 * planes.to, all.size), (edit front, edit back) => {
    front.edit_split(planes.to, (edit first, edit second) => {
      back.edit_split(min(planes.to, back.size), (edit third, edit fourth) => {
        parallel.each_index(chunks, index => {
          part = pixels.chunk(index, channels * chunk)
          pick(part, channels, edit first.chunk(index, chunk))
          pick(part[1..], channels, edit second.chunk(index, chunk))
          if channels >= 3 { pick(part[2..], channels, edit third.chunk(index, chunk)) }
          if channels >= 4 { pick(part[3..], channels, edit fourth.chunk(index, chunk)) }
        })
      })
    })
  })

  done = chunks * chunk
  if done == run.count { return }
  nest.each_run((from, to) => {
    pick(source[from + channels * done..], channels, edit target[to + done..to + run.count])
  })
}

fn pick<T: Plain>(pixels: [T], channels: Int, edit plane: [T]) {
  match channels {
    2 => pick_every<T, 2>(pixels, edit plane)
    3 => pick_every<T, 3>(pixels, edit plane)
    else => pick_every<T, 4>(pixels, edit plane)
  }
}

simd fn pick_every<T: Plain, channels>(pixels: [T], edit plane: [T]) {
  require channels * (plane.size - 1) < pixels.size

  for at in 0..plane.size { plane[at] = pixels[channels * at] }
}

pub fn copy_merged<T: Plain>(source: [T], edit target: [T], nest: Nest) {
  [run, row, ..] = nest.loops
  nest.each_sheet((from, to) => {
    edit pixels = target[to..][..run.count * row.count]
    match run.count {
      2 => merge<T, 2>(source, from, run.from, edit pixels)
      3 => merge<T, 3>(source, from, run.from, edit pixels)
      else => merge<T, 4>(source, from, run.from, edit pixels)
    }
  })
}

simd fn merge<T: Plain, channels>(source: [T], from: Int, stride: Int, edit pixels: [T]) {
  require 2 <= channels <= most_channels

  size = pixels.size / channels
  first = source[from..][..size]
  second = source[from + stride..][..size]
  third = if channels >= 3 { source[from + 2 * stride..][..size] } else { first }
  fourth = if channels >= 4 { source[from + 3 * stride..][..size] } else { first }
  for at in 0..size {
    pixels[channels * at] = first[at]
    pixels[channels * at + 1] = second[at]
    if channels >= 3 { pixels[channels * at + 2] = third[at] }
    if channels >= 4 { pixels[channels * at + 3] = fourth[at] }
  }
}
