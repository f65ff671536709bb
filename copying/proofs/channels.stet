// Lemmas about channels.

part of channels

proof fn nests_are_passes(all: Nest, nests: [Nest], pair: Pair) {
  spec step = all.loops[3]

  require step.count == nests.size
  require every index, nest in nests {
    nest.from == all.from + index * step.from
      and nest.to == all.to + index * step.to
      and nest.loops[3].count == 1
      and every level in 0..3 { nest.loops[level] == all.loops[level] }
  }

  claim all.moves(pair) == any_moves(nests, pair)

  // Each nest is one pass of the outer loop.
  prove every index in 0..nests.size {
    nests[index].moves(pair) == all.moves_at(3, index, pair)
  } by {
    by_passes(nests[index], 3, pair)
    prove nests[index].moves_at(3, 0, pair) == all.moves_at(3, index, pair)
  }
}

// Whether the first `count` cells of each plane have been set from its channel, and no others.
spec fn are_split<T: Exact>(
  pixels: [T],
  channels: Int,
  count: Int,
  stride: Int,
  before: [T],
  after: [T],
) -> Bool {
  after.size == before.size
    and (every channel in 0..channels {
      every at in 0..count {
        0 <= channel * stride + at < after.size
          and is_at(after[channel * stride + at], pixels, channels * at + channel)
      }
    })
    and every at in 0..after.size {
      identical(after[at], before[at]) or 0 <= at - plane_of(at, channels, stride) * stride < count
    }
}

spec fn plane_of(at: Int, channels: Int, stride: Int) -> Int {
  if channels > 3 and at >= 3 * stride {
    3
  } else if channels > 2 and at >= 2 * stride {
    2
  } else {
    Int(at >= stride)
  }
}

proof fn planes_are_rows<T: Exact>(sheet: Sheet, count: Int, source: [T], before: [T], after: [T]) {
  spec channels = sheet.rows.count

  require sheet.run.from == channels,
    sheet.run.to == 1,
    sheet.rows.from == 1,
    2 <= channels <= most_channels
  require count <= sheet.run.count, 0 <= sheet.from <= source.size - channels * sheet.run.count
  require before.size == after.size, is_same_outside(before, after, sheet.to, after.size - sheet.to)
  require are_split(
    source[sheet.from..][..channels * sheet.run.count],
    channels,
    count,
    sheet.rows.to,
    before[sheet.to..],
    after[sheet.to..],
  )

  claim sheet.has_begun(source, before, after, (x, _) => x < count)

  prove every column: Size, row: Size {
    if column < count and row < channels { sheet.has_done(column, row, source, after) }
  } by {
    cell_is_filled(sheet, column, row, source, after)
  }

  prove every at in sheet.to..after.size {
    identical(after[at], before[at]) or sheet.has_filled(at, source, after)
  } by {
    row = plane_of(at - sheet.to, channels, sheet.rows.to)
    column = at - sheet.to - row * sheet.rows.to
    prove if 0 <= column < count { sheet.has_done(column, row, source, after) }
  }
}
