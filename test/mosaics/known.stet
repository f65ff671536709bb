// Copies that a desk has made, with the memory that each may take.

import rasterview { View }
import ./trial { Trial }

const width = 21_600
const height = 10_800

pub fn known_trial(name: Str) -> Trial? {
  (plain, tiled) = (View.plain(width, height), View.tiled(width, height, 256, 256))
  match name {
    "large-stagger" => stagger(View.tiled(2 * width, 2 * height, 256, 256), 1000)
    "tiled-stagger" => stagger(tiled, 300)
    "plain-stagger" => stagger(plain, 300)
    "from-strips" => from_thin_strips(tiled)
    "to-strips" => Trial { ..from_thin_strips(tiled), from: tiled, to: reversed_strips(tiled, 2) }
    "wide-strips" => small(reversed_strips(tiled, 240), tiled)
    "staggered-rows" => {
      turned = stagger(tiled.transpose(), 32)
      small(turned.from.transpose(), turned.to.transpose())
    }
    "columns-to-rows" => half_turn(plain)
    "wrapped-columns-to-rows" => between_wraps(plain)
    "columns-to-bands" =>
      small(reversed_strips(tiled, 1), reversed_strips(tiled.transpose(), 1080).transpose())
    "motif" => from_motif(tiled)
    else => none
  }
}

fn small(take from: View, take to: View) -> Trial {
  Trial { from, to, most_megabytes: 31, is_timed: false }
}

fn at(raster: View, x: Int, y: Int) -> Int {
  raster.address(x, y) else panic("the cell is outside the raster")
}

// Moves the odd columns up by a cell.
fn stagger(raster: View, most_megabytes: Int) -> Trial {
  last = raster.height - 1
  Trial {
    from: View.side_by_side(List.filled_by(raster.width, x => raster.crop(x, x % 2, 1, last))),
    to: raster.crop(0, 0, raster.width, last),
    most_megabytes,
    moves: [
      (at(raster, 301, 256), at(raster, 301, 255)),
      (at(raster, 300, 256), at(raster, 300, 256)),
      (at(raster, 301, last), at(raster, 301, last)),
    ],
  }
}

fn reversed_strips(raster: View, columns: Int) -> View {
  View.side_by_side(List.filled_by(raster.width / columns, index => {
    raster.crop(raster.width - (index + 1) * columns, 0, columns, raster.height)
  }))
}

fn from_thin_strips(world: View) -> Trial {
  moves = [0, 1].map(x => (at(world, 21_598 + x, 0), at(world, x, 0)))
  Trial { from: reversed_strips(world, 2), to: world, most_megabytes: 300, moves }
}

fn half_turn(world: View) -> Trial {
  Trial {
    from: reversed_strips(world, 1),
    to: reversed_strips(world.transpose(), 1).transpose(),
    most_megabytes: 300,
    moves: [
      (at(world, 21_599, 10_799), at(world, 0, 0)),
      (at(world, 3, 5), at(world, 21_596, 10_794)),
    ],
  }
}

// Column x begins at row x.
fn wrapped_columns(raster: View) -> View {
  twice = raster.repeat(1, 2)
  View.side_by_side(
    List.filled_by(raster.width, x => twice.crop(x, x % raster.height, 1, raster.height))
  )
}

fn between_wraps(world: View) -> Trial {
  Trial {
    from: wrapped_columns(world),
    to: wrapped_columns(world.transpose()).transpose(),
    most_megabytes: 300,
    moves: [(at(world, 3, 5), at(world, 5, 2)), (at(world, 21_599, 0), at(world, 0, 1))],
  }
}

fn from_motif(world: View) -> Trial {
  motif = View.stacked(List.filled_by(10, j => {
    View.side_by_side(List.filled_by(10, i => world.crop(3 * i, 3 * j, 2, 2)))
  }))

  Trial {
    from: motif.repeat(1080, 540),
    to: reversed_strips(world, 2),
    most_megabytes: 300,
    moves: [(at(world, 27, 0), at(world, 0, 0)), (at(world, 1, 28), at(world, 21_599, 10_799))],
  }
}
