import rasterview { View }

test "many steps leave one formula" {
  view = View.plain(100, 50).crop(10, 5, 30, 20).flip_x().transpose().crop(1, 2, 3, 4)
  expect "{view}" == "3 by 4: 637 + x*100 - y"
}

test "a crop can begin in the middle of a tile" {
  expect "{View.tiled(64, 64, 8, 8).crop(11, 0, 20, 8)}"
    == "20 by 8: 64 + (x + 3)/8*64 + (x + 3)%8 + y*8"
}

test "tiles that make no difference are dropped" {
  expect "{View.tiled(64, 64, 8, 8).crop(9, 9, 4, 4)}" == "4 by 4: 585 + x + y*8"
  expect "{View.tiled(8, 64, 8, 4)}" == "8 by 64: 0 + x + y*8"
}

test "steps that undo each other leave no trace" {
  view = View.tiled(64, 64, 8, 8).crop(3, 5, 40, 30)
  expect "{view.flip_x().transpose().flip_y().transpose()}" == "{view}"
  expect "{view.repeat(3, 3).crop(40, 60, 40, 30)}" == "{view}"
}

test "repeats of repeats are merged" {
  expect "{View.plain(4, 1).repeat(2, 3).repeat(5, 2)}" == "40 by 6: 0 + x%4"
}

test "a repeated mosaic has a formula for each part, and not for each copy" {
  view = View.side_by_side([View.plain(2, 1), View.plain(3, 1, start: 50)]).repeat(1000, 1)
  expect "{view}"
    == "5000 by 1: 0 + x%5 for x in 0..4997, x%5 in 0..2; "
      + "50 + (x%5 - 2) for x in 2..5000, x%5 in 2..5"
}

test "a raster that's cut up and put back together is one formula again" {
  view = each(View.plain(20, 20), View.tiled(20, 20, 4, 4).flip_x())
  cut = each(0..=20)
  (left, right) = (view.crop(0, 0, cut, 20), view.crop(cut, 0, 20 - cut, 20))
  (upper, lower) = (view.crop(0, 0, 20, cut), view.crop(0, cut, 20, 20 - cut))
  expect "{View.side_by_side([left, right])}" == "{view}"
  expect "{View.stacked([upper, lower])}" == "{view}"
}

test "panning around the world doesn't make the formula grow" {
  world = View.side_by_side([View.tiled(20, 4, 4, 4), View.plain(16, 4, start: 100)])
  var view = world
  for _ in 0..36 {
    view = view.repeat(2, 1).crop(7, 0, 36, 4)
    expect "{view}".size < 300
  }

  expect "{view}" == "{world}"
}

test "panning a repeated mosaic doesn't make the formula grow" {
  motif = View.plain(5, 4)
  frieze = View.side_by_side([motif, motif.flip_x()]).repeat(8, 1)
  var view = frieze
  for _ in 0..80 { view = view.repeat(2, 1).crop(7, 0, 80, 4) }
  expect "{view}" == "{frieze}"
}

test "a scale is only in the formula if strides can't describe it" {
  expect "{View.plain(5, 4).resize(7, 8)}" == "7 by 8: 0 + (x*5 + 2)/7 + y/2*5"
  expect "{View.plain(9, 1).resize(3, 8)}" == "3 by 8: 1 + x*3"
  expect "{View.plain(5, 1).resize(7, 1).crop(2, 0, 3, 1)}" == "3 by 1: 1 + x"
  expect "{View.tiled(16, 1, 4, 2).thin(3, 1)}" == "6 by 1: 0 + x*3/4*8 + x*3%4"
}

expect "{View.plain(0, 3)}" == "0 by 3: no cells"
