// Draws copies between mosaics of thin parts.

import random { Rng }
import rasterview { View }
import ./trial { Trial }

type Mosaic { view: View, parts: Int }

// However thin the parts, a copy may take about its view's cells, and a little for each part.
pub fn drawn_trial(seed: u64) -> Trial {
  var rng = random.new(seed)
  width = 2000 + rng.below(16_000)
  height = 60_000_000 / width
  var from = any_strips(edit rng, width, height)
  var to = Mosaic { view: any_raster(edit rng, width, height), parts: 1 }
  if rng.below(2) == 0 { swap(edit from, edit to) }

  most_bytes = width * height / 10 * 11 + (from.parts + to.parts) * 1500
  Trial { from: from.view, to: to.view, most_megabytes: most_bytes / 1_000_000 }
}

fn any_raster(edit rng: Rng, width: Int, height: Int) -> View {
  raster = match rng.below(6) {
    0 | 1 => View.plain(width, height)
    2 | 3 => View.tiled(width, height, 256, 256)
    4 => View.tiled(width, height, 16 + rng.below(500), 16 + rng.below(500))
    else => View.plain(height, width).transpose()
  }

  if rng.below(3) == 0 { raster.flip_y() } else { raster }
}

fn any_strips(edit rng: Rng, width: Int, height: Int) -> Mosaic {
  raster = any_raster(edit rng, width, height)
  if rng.below(3) > 0 { return any_columns(edit rng, raster) }

  turned = any_columns(edit rng, raster.transpose())
  Mosaic { ..turned, view: turned.view.transpose() }
}

// The raster's strips in another order. Each may also be wrapped by a distance of its own.
fn any_columns(edit rng: Rng, raster: View) -> Mosaic {
  thickness = 1 + rng.below(1 << rng.below(7))
  (twice, farthest) = (raster.repeat(1, 2), [1, 2, raster.height][rng.below(3)])
  var strips = List<View>()
  for left in 0..raster.width by thickness {
    columns = min(thickness, raster.width - left)
    strips.push(twice.crop(left, rng.below(farthest), columns, raster.height))
  }

  if rng.below(2) == 0 { strips.reverse() } else { rng.shuffle(edit strips) }
  Mosaic { view: View.side_by_side(strips), parts: strips.size }
}
