// Finds which of many views may have cells in common, without visiting those cells.

part proofs/footprints

import ../formula/bounds { bounds_of }
import ../formula/layout { Layout }
import ../formula/piece { Piece, has_cell }
import ../formula/span { Span }
import ./areas { Area, Sweep }

// A stretch of the buffer that holds some cells of the view with the index `owner`.
type Footprint { owner: Int, addresses: Span, place: Place? }

// A rectangle of a raster whose axes are independent. It's known if it holds all of those cells.
type Place { layout: Layout, area: Area }

pub spec fn overlap(one: [Piece], other: [Piece]) -> Bool {
  any cell: Int { has_cell(one, cell) and has_cell(other, cell) }
}

// For each source, lists the targets that have a cell in common with it, apart from the one with
// the same index. It may also list one that's just interleaved with it, or list one twice.
// Returns none if the lists would have more than `limit` entries in all.
pub fn overwriters_of(sources: [[Piece]], targets: [[Piece]], limit: Int) -> List<List<Int>>? {
  claim if result is some(lists) {
    lists.size == sources.size and every reader, source in sources {
      every writer, target in targets {
        if reader != writer and overlap(source, target) { lists[reader].has(writer) }
      }
    }
  }

  (these, those) = (footprints_of(sources), footprints_of(targets))
  var overwriters = List.filled(sources.size, List<Int>()), entries = 0
  var sweep = Sweep(these.map(addresses_as_area), those.map(addresses_as_area))
  while sweep.next() is some((this, that)) {
    invariant every one, source in these {
      every other, target in those {
        if source.owner != target.owner and source.meets(target) {
          sweep.owes(one, other)
            or (overwriters.get(source.owner) is some(listed) and listed.has(target.owner))
        }
      }
    }

    (reader, writer) = (these[this].owner, those[that].owner)
    if reader != writer and not are_separate(these[this].place, those[that].place) {
      if entries >= limit { return none }
      overwriters[reader].push(writer)
      entries += 1
    }
  }

  overwriters
}

// A view's footprints never meet each other, so even a mosaic has few pairs to compare.
fn footprints_of(views: [[Piece]]) -> List<Footprint> {
  claim every owner, pieces in views {
    every cell: Int {
      if has_cell(pieces, cell) { is_held(cell, owner, result) }
    }
  }

  var all = List<Footprint>()
  for owner, pieces in views {
    each_piece = pieces.filter_map(piece => Footprint.of(piece, owner))

    add_merged(edit all, each_piece.sorted_by(footprint => footprint.addresses.low))
  }

  all
}

fn Footprint.of(piece: Piece, owner: Int) -> Footprint? {
  claim if result is some(footprint) { footprint.owner == owner }
  claim every x: Int, y: Int, cell: Int {
    if piece.shows(x, y, cell) { result is some(footprint) and footprint.holds(cell) }
  }

  Footprint { owner, addresses: try piece.addresses(), place: place_of(piece) }
}

fn add_merged(edit all: List<Footprint>, footprints: [Footprint]) {
  claim holds_both(all, old all, footprints)

  for next in footprints {
    if edit all.last() is some(last)
        and last.owner == next.owner
        and last.addresses.meets(next.addresses) {
      last.absorb(next)
    } else {
      all.push(next)
    }
  }
}

fn Footprint.absorb(edit self, other: Footprint) {
  claim @owner == old @owner
  claim every cell: Int {
    if (old self).holds(cell) or other.holds(cell) { @holds(cell) }
  }

  @addresses = Span.around([@addresses, other.addresses])
  @place = place_around(@place, other.place)
}

// The area is one cell high.
fn addresses_as_area(footprint: Footprint) -> Area {
  Area { x: footprint.addresses, y: Span.between(0, 0) }
}

fn place_of(piece: Piece) -> Place? {
  claim every x: Int, y: Int, cell: Int {
    if result is some(place) and piece.shows(x, y, cell) {
      place.holds_at(cell, piece.column_at(x, y), piece.row_at(x, y))
    }
  }

  if not piece.layout.has_independent_axes() { return none }

  (x, y) = (try bounds_of(piece.x), try bounds_of(piece.y))
  area = if piece.is_transposed { Area { x: y, y: x } } else { Area { x, y } }
  Place { layout: piece.layout, area }
}

fn place_around(one: Place?, other: Place?) -> Place? {
  claim every cell: Int {
    if may_hold(one, cell) or may_hold(other, cell) { may_hold(result, cell) }
  }

  (this, that) = (try one, try other)
  if this.layout != that.layout { return none }

  x = Span.around([this.area.x, that.area.x])
  y = Span.around([this.area.y, that.area.y])
  Place { ..this, area: Area { x, y } }
}

fn are_separate(one: Place?, other: Place?) -> Bool {
  claim every cell: Int {
    if may_hold(one, cell) and may_hold(other, cell) { not result }
  }

  one is some(this)
    and other is some(that)
    and this.layout == that.layout
    and not this.area.meets(that.area)
}
