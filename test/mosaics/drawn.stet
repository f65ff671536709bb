// Draws copies between mosaics of thin parts.

import random { Rng }
import rasterview { View }
import ./trial { Trial }

type Mosaic { view: View, parts: Int }

// With one mosaic, the other view is a whole raster.
pub type Kind = one_mosaic | two_mosaics

// However thin the parts, a copy may take about its view's cells, and a little for each part.
pub fn drawn_trial(kind: Kind, seed: u64) -> Trial {
  var rng = random.new(seed)
  width = 2000 + rng.below(16_000)
  height = 60_000_000 / width
  strips = any_strips(edit rng, width, height)
  (from, to) = match kind {
    :one_mosaic => {
      raster = Mosaic { view: any_raster(edit rng, width, height), parts: 1 }
      if rng.below(2) == 0 { (raster, strips) } else { (strips, raster) }
    }
    :two_mosaics if rng.below(3) == 0 => (any_wallpaper(edit rng, width, height), strips)
    :two_mosaics => (any_strips(edit rng, width, height), strips)
  }

  most_bytes = width * height / 10 * 11 + (from.parts + to.parts) * 1500
  Trial { from: from.view, to: to.view, most_megabytes: most_bytes / 1_000_000 }
}

fn any_raster(edit rng: Rng, width: Int, height: Int) -> View {
  raster = match rng.below(6) {
    0 | 1 => View.plain(width, height)
    2 | 3 => View.tiled(width, height, 256, 256)
    4 => View.tiled(width, height, 16 + rng.below(500), 16 + rng.below(500))
    else => View.plain(height, width).transpose()
  }

  if rng.below(3) == 0 { raster.flip_y() } else { raster }
}

fn any_strips(edit rng: Rng, width: Int, height: Int) -> Mosaic {
  raster = any_raster(edit rng, width, height)
  if rng.below(3) > 0 { return any_columns(edit rng, raster) }

  turned = any_columns(edit rng, raster.transpose())
  Mosaic { ..turned, view: turned.view.transpose() }
}

// The raster's strips in another order. Each may also be wrapped by a distance of its own.
fn any_columns(edit rng: Rng, raster: View) -> Mosaic {
  thickness = 1 + rng.below(1 << rng.below(7))
  (twice, farthest) = (raster.repeat(1, 2), [1, 2, raster.height][rng.below(3)])
  var strips = List<View>()
  for left in 0..raster.width by thickness {
    columns = min(thickness, raster.width - left)
    strips.push(twice.crop(left, rng.below(farthest), columns, raster.height))
  }

  if rng.below(2) == 0 { strips.reverse() } else { rng.shuffle(edit strips) }
  Mosaic { view: View.side_by_side(strips), parts: strips.size }
}

// A motif of up to 16 by 16 small parts, repeated.
fn any_wallpaper(edit rng: Rng, width: Int, height: Int) -> Mosaic {
  raster = any_raster(edit rng, width, height)
  (across, down, side) = (1 + rng.below(16), 1 + rng.below(16), 1 + rng.below(4))
  motif = View.stacked(List.filled_by(down, _ => {
    View.side_by_side(List.filled_by(across, _ => {
      raster.crop(rng.below(width - side), rng.below(height - side), side, side)
    }))
  }))

  Mosaic { view: motif.repeat(width, height).crop(0, 0, width, height), parts: across * down }
}
