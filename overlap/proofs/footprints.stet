// What a footprint means.

part of footprints

spec fn Place.holds_at(self, cell: Int, column: Int, row: Int) -> Bool {
  @layout.is_untangled()
    and @layout.has_column(column)
    and @layout.has_row(row)
    and cell == @layout.start + column + row
    and @area.has(column, row)
}

spec fn may_hold(place: Place?, cell: Int) -> Bool {
  known = place else return true
  any column: Int, row: Int { known.holds_at(cell, column, row) }
}

spec fn Footprint.holds(self, cell: Int) -> Bool { @addresses.has(cell) and may_hold(@place, cell) }

spec fn Footprint.meets(self, other: Footprint) -> Bool {
  any cell: Int { @holds(cell) and other.holds(cell) }
}

spec fn is_held(cell: Int, owner: Int, footprints: [Footprint]) -> Bool {
  any footprint in footprints { footprint.owner == owner and footprint.holds(cell) }
}

spec fn holds_both(all: [Footprint], these: [Footprint], those: [Footprint]) -> Bool {
  every cell: Int, owner: Int {
    if is_held(cell, owner, these) or is_held(cell, owner, those) { is_held(cell, owner, all) }
  }
}
