import random
import rasterview { Run, View, each_run }
import ./samples { any_pair }

fn runs(from: View, to: View) -> List<Run> {
  var all = List<Run>()
  each_run(from, to, run => all.push(run))
  all
}

fn lengths(from: View, to: View) -> List<Int> { runs(from, to).map(run => run.length) }

test "the runs pair up the cells of each coordinate once" (seed: u64) {
  var rng = random.new(seed)
  for _ in 0..20 {
    (from, to) = any_pair(edit rng)
    if to.grid.has_shared_cell() {
      expect runs(from.view, to.view) fails :shared_cell
      continue
    }

    pairs = runs(from.view, to.view).flat_map(run => {
      List.filled_by(run.length, i => (run.from + i * run.from_step, run.to + i * run.to_step))
    })

    expected =
      List.filled_by(from.grid.addresses.size, i => (from.grid.addresses[i], to.grid.addresses[i]))
    expect pairs.sorted() == expected.sorted()
  }
}

test "matching layouts are one run, however they're turned" {
  side = 1 << 28
  raster = each(View.plain(side, side), View.tiled(side, side, 256, 256))
  view = each(raster, raster.transpose(), raster.flip_x(), raster.flip_y().transpose())
  expect runs(view, view) == [Run { from: 0, to: 0, length: 1 << 56, from_step: 1, to_step: 1 }]
}

test "a half turn is one run, backward through the source" {
  view = View.plain(5, 4)
  expect runs(view, view.flip_x().flip_y())
    == [Run { from: 19, to: 0, length: 20, from_step: -1, to_step: 1 }]
}

test "a run has longer steps where the source or the target has gaps" {
  rows = View.plain(3, 2)
  expect runs(rows.transpose(), View.plain(2, 3)).sorted_by(run => run.to) == [
    Run { from: 0, to: 0, length: 2, from_step: 3, to_step: 1 },
    Run { from: 1, to: 2, length: 2, from_step: 3, to_step: 1 },
    Run { from: 2, to: 4, length: 2, from_step: 3, to_step: 1 },
  ]

  expect runs(rows, View.strided(3, 2, 3, 9, start: 1))
    == [Run { from: 0, to: 1, length: 6, from_step: 1, to_step: 3 }]
}

test "a crop has a run for each row, unless it takes whole rows" {
  view = View.plain(10, 10)
  expect lengths(view.crop(2, 2, 6, 3), View.plain(6, 3)) == [6, 6, 6]
  expect lengths(view.crop(0, 2, 10, 3), View.plain(10, 3)) == [30]
}

test "runs end only at the edges of tiles" {
  tiled = View.tiled(64, 64, 8, 8)
  expect lengths(tiled.crop(5, 0, 29, 1), View.plain(29, 1)) == [3, 8, 8, 8, 2]
  expect lengths(tiled.crop(8, 8, 24, 16), View.tiled(24, 16, 8, 8)) == [192, 192]
}

test "a tiled map that's recentered by whole tiles has two runs for each row of them" {
  world = View.tiled(96, 32, 16, 16)
  recentered = world.repeat(2, 1).crop(32, 0, 96, 32)
  expect lengths(recentered, world).sorted() == [512, 512, 1024, 1024]
}

// The stretches of 0..size between the seams of two views that are panned by these distances.
fn between_seams(size: Int, pan: Int, other_pan: Int) -> [(Int, Int); 3] {
  (first, second) = (size - max(pan, other_pan), size - min(pan, other_pan))
  [(0, first), (first, second - first), (second, size - second)]
}

test "views that wrap take no more runs than if they were cut at their seams" (seed: u64) {
  var rng = random.new(seed)
  for _ in 0..10 {
    (width, height, tile) = (8 + rng.below(40), 8 + rng.below(20), 2 + rng.below(3))
    world = View.tiled(width, height, tile, tile).repeat(2, 2)
    pans = List.filled_by(4, _ => rng.below(3) * if rng.below(4) == 0 { 1 } else { tile })
    from = world.crop(pans[0], pans[1], width, height)
    to = world.crop(pans[2], pans[3], width, height)

    var when_cut = 0
    for (left, across) in between_seams(width, pans[0], pans[2]) {
      for (top, down) in between_seams(height, pans[1], pans[3]) {
        when_cut += runs(from.crop(left, top, across, down), to.crop(left, top, across, down)).size
      }
    }

    expect runs(from, to).size <= when_cut
    expect runs(from.transpose().flip_y(), to.transpose().flip_y()).size <= when_cut
  }
}

test "periods with a huge common multiple are handled" {
  size = 1 << 40
  from = View.plain(size + 1, 1).repeat(2, 1).crop(0, 0, 2 * size, 1)
  expect lengths(from, View.tiled(2 * size, 1, size, 2)) == [size, 1, size - 1]
}

test "a scaled view's runs last while its picks are evenly spaced" {
  size = 1 << 56
  expect lengths(View.plain(size, 1).resize(size - 1, 1), View.plain(size - 1, 1))
    == [size / 2 - 1, size / 2]
  expect lengths(View.tiled(24, 1, 8, 2).thin(3, 1), View.plain(8, 1)) == [3, 3, 2]
  expect runs(View.plain(2, 1).resize(6, 1), View.plain(6, 1)) == [
    Run { from: 0, to: 0, length: 3, from_step: 0, to_step: 1 },
    Run { from: 1, to: 3, length: 3, from_step: 0, to_step: 1 },
  ]
}

data Stop {}

test "a failure stops the runs" {
  expect each_run(View.plain(2, 3), View.plain(2, 3), _ => fail Stop {}) fails Stop {}
  expect runs(View.plain(2, 3), View.plain(3, 2)) fails :mismatched_sizes
}

data FailedCall { number: Int }

test "a failure partway is passed on, and no later run is visited" {
  (from, to) = (View.plain(10, 10).crop(2, 2, 6, 3), View.plain(6, 3))
  expect runs(from, to).size == 3

  var calls = 0
  expect each_run(from, to, _ => {
    calls += 1
    if calls == 2 { fail FailedCall { number: calls } }
  }) fails FailedCall { number: 2 }

  expect calls == 2
}

test "an empty copy has no runs, but its sizes still have to match" {
  expect runs(View.plain(0, 2), View.plain(0, 2)).is_empty()
  expect runs(View.plain(0, 2), View.plain(0, 3)) fails :mismatched_sizes
}
