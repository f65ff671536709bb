// Splits pixels of two to four interleaved cells into planes, and merges them back. With a fixed
// number of channels, the compiler turns these loops into shuffles.

part proofs/channels

import parallel
import ./effect { has_copied, is_at, is_same_outside }
import ./nest { Loop, Nest, Pair, all_go_forward, any_moves, by_passes }
import ./sheet { Sheet, cell_is_filled, cells_make_sheet, line_is_row, line_is_sheet }

const most_channels = 4

// A mosaic of channels has a nest for each one, and each would go through all of the pixels. This
// puts one nest in the place of those.
pub fn with_channels_joined(nests: [Nest]) -> List<Nest> {
  claim if all_go_forward(nests) { all_go_forward(result) }
  claim every pair: Pair { any_moves(result, pair) == any_moves(nests, pair) }

  var joined = List<Nest>(), rest = nests
  while rest.first() is some(nest) {
    // Joining nests keeps them going forward.
    invariant if all_go_forward(nests) { all_go_forward(joined) and all_go_forward(rest) }

    channels = max(nest.loops[0].from.abs(), nest.loops[0].to)
    if 2 <= channels <= min(most_channels, rest.size) and as_one(rest[..channels]) is some(all) {
      joined.push(all)
      rest = rest[channels..]
    } else {
      joined.push(nest)
      rest = rest[1..]
    }
  }

  joined
}

// One nest for several that differ only in where they start, by even steps.
fn as_one(nests: [Nest]) -> Nest? {
  claim if result is some(all) {
    all.goes_forward() and every pair: Pair { all.moves(pair) == any_moves(nests, pair) }
  }

  [first, second, ..] = nests else return none
  step = Loop { count: nests.size, from: second.from - first.from, to: second.to - first.to }
  if first.loops[3].count != 1 { return none }
  for index, nest in nests {
    if nest != first.moved(index * step.from, index * step.to) { return none }
  }

  var all = first
  all.loops[3] = step
  prove every pair: Pair { all.moves(pair) == any_moves(nests, pair) } by {
    nests_are_passes(all, nests, pair)
  }

  all.ordered()
}

// Whether an ordered nest's run takes one channel from a row of pixels.
pub fn picks_a_channel(nest: Nest) -> Bool {
  nest.loops[0].to == 1 and 2 <= nest.loops[0].from <= most_channels
}

// Whether all that it does is take every channel in turn from one row of pixels.
pub fn splits_channels(nest: Nest) -> Bool {
  [run, planes, ..] = nest.loops
  picks_a_channel(nest) and planes.count == run.from and planes.from == 1 and nest.is_one_sheet()
}

// Whether its run makes a pixel from planes, and its second loop makes a row of them.
pub fn merges_channels(nest: Nest) -> Bool {
  [run, row, ..] = nest.loops
  run.to == 1 and 2 <= run.count <= most_channels and row.from == 1 and row.to == run.count
}

pub inline fn copy_picked<T: Plain>(source: [T], edit target: [T], sheet: Sheet) {
  require sheet.run.to == 1, 2 <= sheet.run.from <= most_channels
  claim sheet.is_copied(source, old target, target)

  Sheet { run, rows, .. } = sheet
  for row in 0..rows.count {
    invariant sheet.is_copied_to(row, source, old target, target)

    spec before = target
    (from, to) = (sheet.from + row * rows.from, sheet.to + row * rows.to)
    pick(source[from..], run.from, edit target[to..][..run.count])
    proof line_is_row(sheet, row, source, before, target)
  }
}

// Runs on several cores, each of which fills `chunk` cells of every plane at a time. If each had a
// zone of the target, the pixels would be read once for each plane.
pub fn copy_split<T: Plain>(source: [T], edit target: [T], nest: Nest, chunk: Size) {
  require splits_channels(nest), chunk > 0
  claim has_copied(source, old target, target, pair => nest.moves(pair))

  sheet = Sheet.only(nest)
  Sheet { from, to, run, rows: planes } = sheet
  (channels, chunks) = (planes.count, run.count / chunk)
  pixels = source[from..][..channels * run.count]
  split_planes(pixels, channels, chunks, chunk, edit target[to..], planes.to)

  done = chunks * chunk
  proof planes_are_rows(sheet, done, source, old target, target)
  if done < run.count { pick_ends(source, edit target, sheet, done) }
  proof cells_make_sheet(sheet, source, old target, target)
}

// Copies the cells of each row from the column `first` on.
fn pick_ends<T: Plain>(source: [T], edit target: [T], sheet: Sheet, first: Size) {
  require sheet.run.to == 1, 2 <= sheet.run.from <= most_channels
  claim sheet.has_begun(source, old target, target, (x, _) => x >= first)

  Sheet { run, rows, .. } = sheet
  for row in 0..rows.count {
    (from, to) = (sheet.from + row * rows.from, sheet.to + row * rows.to)
    pick(source[from + first * run.from..], run.from, edit target[to + first..to + run.count])
    prove every at in to + first..to + run.count { sheet.has_filled(at, source, target) } by {
      cell_is_filled(sheet, at - to, row, source, target)
    }
  }
}

// Whether the first `count` cells of the plane have been set from this channel, and no others.
spec fn is_picked<T: Exact>(
  pixels: [T],
  channels: Int,
  channel: Int,
  count: Int,
  before: [T],
  after: [T],
) -> Bool {
  is_same_outside(before, after, 0, if channel < channels { count } else { 0 })
    and (channel >= channels
      or every at in 0..count { is_at(after[at], pixels, channels * at + channel) })
}

// The planes are `stride` apart.
fn split_planes<T: Plain>(
  pixels: [T],
  channels: Size,
  chunks: Size,
  chunk: Size,
  edit planes: [T],
  stride: Size,
) {
  require 2 <= channels <= most_channels
  claim are_split(pixels, channels, chunks * chunk, stride, old planes, planes)

  // Any planes beyond the last are left alone.
  planes.edit_split(min(2 * stride, planes.size), (edit front, edit back) => {
    front.edit_split(stride, (edit first, edit second) => {
      back.edit_split(min(stride, back.size), (edit third, edit fourth) => {
        split_chunks(
          pixels,
          channels,
          chunks,
          chunk,
          edit first,
          edit second,
          edit third,
          edit fourth,
        )
      })
    })
  })
}

inline fn split_chunks<T: Plain>(
  pixels: [T],
  channels: Size,
  chunks: Size,
  chunk: Size,
  edit first: [T],
  edit second: [T],
  edit third: [T],
  edit fourth: [T],
) {
  require 2 <= channels <= most_channels
  claim is_picked(pixels, channels, 0, chunks * chunk, old first, first)
  claim is_picked(pixels, channels, 1, chunks * chunk, old second, second)
  claim is_picked(pixels, channels, 2, chunks * chunk, old third, third)
  claim is_picked(pixels, channels, 3, chunks * chunk, old fourth, fourth)

  parallel.each_index(chunks, index => {
    part = pixels.chunk(index, channels * chunk)
    pick(part, channels, edit first.chunk(index, chunk))
    pick(part[1..], channels, edit second.chunk(index, chunk))
    if channels >= 3 { pick(part[2..], channels, edit third.chunk(index, chunk)) }
    if channels >= 4 { pick(part[3..], channels, edit fourth.chunk(index, chunk)) }
  })
}

fn pick<T: Plain>(pixels: [T], channels: Int, edit plane: [T]) {
  proved require 2 <= channels <= most_channels
  claim every at, cell in plane { is_at(cell, pixels, channels * at) }

  match channels {
    2 => pick_every<T, 2>(pixels, edit plane)
    3 => pick_every<T, 3>(pixels, edit plane)
    else => pick_every<T, 4>(pixels, edit plane)
  }
}

simd fn pick_every<T: Plain, channels>(pixels: [T], edit plane: [T]) {
  require channels * (plane.size - 1) < pixels.size
  claim every at, cell in plane { is_at(cell, pixels, channels * at) }

  for at in 0..plane.size { plane[at] = pixels[channels * at] }
}

pub inline fn copy_merged<T: Plain>(source: [T], edit target: [T], sheet: Sheet) {
  require sheet.run.to == 1, 2 <= sheet.run.count <= most_channels
  require sheet.rows.from == 1, sheet.rows.to == sheet.run.count
  claim sheet.is_copied(source, old target, target)

  Sheet { from, to, run, rows } = sheet
  edit pixels = target[to..][..run.count * rows.count]
  match run.count {
    2 => merge<T, 2>(source, from, run.from, edit pixels)
    3 => merge<T, 3>(source, from, run.from, edit pixels)
    else => merge<T, 4>(source, from, run.from, edit pixels)
  }

  proof line_is_sheet(sheet, source, old target, target)
}

simd fn merge<T: Plain, channels>(source: [T], from: Int, stride: Int, edit pixels: [T]) {
  require 2 <= channels <= most_channels
  claim every at in 0..pixels.size / channels * channels {
    is_at(pixels[at], source, from + at / channels + at % channels * stride)
  }

  size = pixels.size / channels
  first = source[from..][..size]
  second = source[from + stride..][..size]
  third = if channels >= 3 { source[from + 2 * stride..][..size] } else { first }
  fourth = if channels >= 4 { source[from + 3 * stride..][..size] } else { first }
  for at in 0..size {
    pixels[channels * at] = first[at]
    pixels[channels * at + 1] = second[at]
    if channels >= 3 { pixels[channels * at + 2] = third[at] }
    if channels >= 4 { pixels[channels * at + 3] = fourth[at] }
  }
}
