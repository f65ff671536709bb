// Finds which of many views may have cells in common, without visiting those cells.

import ../formula/layout { Layout }
import ../formula/piece { Piece, addresses_of }
import ../formula/span { Span }
import ./areas { Area, Sweep }

// A stretch of the buffer that holds some cells of the view with the index `owner`.
type Footprint { owner: Int, addresses: Span, place: Place? }

// A rectangle of a raster whose axes are independent. It's known if it holds all of those cells.
type Place { layout: Layout, area: Area }

// Calls `visit` at least once with the indexes of each of our views and each of theirs that have a
// cell in common. It may also do so for two that are just interleaved.
pub fn each_overlap(ours: [[Piece]], theirs: [[Piece]], visit: fn(Int, Int)) {
  (these, those) = (footprints_of(ours), footprints_of(theirs))
  var sweep = Sweep(these.map(extent_of), those.map(extent_of))
  while sweep.next() is some((this, that)) {
    if not are_apart(these[this].place, those[that].place) {
      visit(these[this].owner, those[that].owner)
    }
  }
}

// A view's footprints never meet each other, so even a mosaic has few pairs to compare.
fn footprints_of(views: [[Piece]]) -> List<Footprint> {
  var all = List<Footprint>()
  for owner, pieces in views {
    each_piece = pieces.map(piece => Footprint {
      owner,
      addresses: addresses_of([piece]),
      place: place_of(piece),
    })

    for next in each_piece.sorted_by(footprint => footprint.addresses.low) {
      if edit all.last() is some(last)
          and last.owner == owner
          and last.addresses.meets(next.addresses) {
        last.addresses = Span.around([last.addresses, next.addresses])
        last.place = place_around(last.place, next.place)
      } else {
        all.push(next)
      }
    }
  }

  all
}

// Its addresses, as an area that's one cell high.
fn extent_of(footprint: Footprint) -> Area {
  Area { x: footprint.addresses, y: Span.between(0, 0) }
}

fn place_of(piece: Piece) -> Place? {
  if not piece.layout.has_independent_axes() { return none }

  (columns, rows) = piece.columns_and_rows()
  Place { layout: piece.layout, area: Area { x: columns.bounds(), y: rows.bounds() } }
}

fn place_around(one: Place?, other: Place?) -> Place? {
  (this, that) = (try one, try other)
  if this.layout != that.layout { return none }

  x = Span.around([this.area.x, that.area.x])
  y = Span.around([this.area.y, that.area.y])
  Place { ..this, area: Area { x, y } }
}

fn are_apart(one: Place?, other: Place?) -> Bool {
  one is some(this)
    and other is some(that)
    and this.layout == that.layout
    and not this.area.meets(that.area)
}
