// Times a graphics desk's work with a tiled world map, as an ordinary caller would write it.
//
// The times go to standard error. Standard output gets a checksum of a few cells from each copy, or
// of all of them with --every-cell, so that two builds can be compared. Each map is read into a new
// list, or with --reuse, copied to one page that's kept for them all.

import random { Rng }
import rasterview { View, copy_between, copy_within }
import ../test/helpers/cells { noise, three_bytes }
import ../test/helpers/timing { time_of }

const width = 21_600
const height = 10_800

type Desk { rng: Rng, checks_every_cell: Bool, reuses_pages: Bool, checksum: u64 = 0 }

fn timed<E>(name: Str, work: fn() fails E) fails E {
  time = time_of(work)
  Log.line("{time.ms()} ms: {name}")
}

fn Desk.inspect<T: Plain>(edit self, cells: [T], number: fn(T) -> u32) {
  step = if @checks_every_cell { 1 } else { cells.size / 3 + 1 }
  for at in 0..cells.size by step {
    @checksum = (@checksum.rotate_left(5) ^ number(cells[at])) *% 0x100_0000_01b3
  }
}

fn Desk.anywhere(edit self, world: View, across: Int, down: Int) -> View {
  left = @rng.below(width - across + 1)
  world.crop(left, @rng.below(height - down + 1), across, down)
}

// Maps are upright, wrapped across the date line, mirrored and given a quarter turn, in rotation.
fn Desk.compose(edit self, world: View, index: Int, across: Int, down: Int) -> View {
  match index % 4 {
    0 => @anywhere(world, across, down)
    1 => {
      left = width - 1 - @rng.below(across - 1)
      world.repeat(2, 1).crop(left, @rng.below(height - down + 1), across, down)
    }
    2 => @anywhere(world, across, down).flip_x()
    else => @anywhere(world, down, across).transpose().flip_x()
  }
}

fn Desk.contact_sheet(edit self, world: View) -> View {
  View.stacked(List.filled_by(32, _ => {
    View.side_by_side(List.filled_by(32, index => @compose(world, index, 300, 200)))
  }))
}

fn Desk.copy_out<T: Plain>(
  edit self,
  cells: [T],
  map: View,
  edit page: List<T>,
  number: fn(T) -> u32,
) {
  if not @reuses_pages { return @inspect(map.read(cells), number) }

  size = map.width * map.height
  page.grow_to(size, cells[0])
  copy_between(cells, map, edit page, View.plain(map.width, map.height))
  @inspect(page[..size], number)
}

fn Desk.cut_maps<T: Plain>(edit self, cells: [T], world: View, number: fn(T) -> u32) {
  var page = List<T>()
  jobs = [("maps", 400, 2400, 1600), ("insets", 20_000, 300, 200), ("swatches", 400_000, 24, 24)]
  for (name, count, across, down) in jobs {
    timed(name, () => {
      for index in 0..count {
        @copy_out(cells, @compose(world, index, across, down), edit page, number)
      }
    })
  }

  timed("contact sheets", () => {
    for _ in 0..10 { @copy_out(cells, @contact_sheet(world), edit page, number) }
  })
}

fn Desk.copy_world<T: Plain>(edit self, cells: [T], world: View, blank: T, number: fn(T) -> u32) {
  copies = [
    ("to rows", world, View.plain(width, height)),
    ("to tiles of 512", world, View.tiled(width, height, 512, 512)),
    ("to tiles of 16", world, View.tiled(width, height, 16, 16)),
    ("to turned rows", world.transpose().flip_x(), View.plain(height, width)),
  ]

  var target = List.filled(copies.map(((_, _, to)) => to.buffer_size()).max() else 0, blank)
  for (name, from, to) in copies {
    timed(name, () => copy_between(cells, from, edit target, to))
    @inspect(target, number)
  }
}

fn Desk.move_world<T: Plain>(edit self, edit cells: [T], world: View, number: fn(T) -> u32) {
  moves = [
    ("recenter in place", world.repeat(2, 1).crop(9000, 0, width, height), world),
    ("flip in place", world.flip_y(), world),
    ("half turn in place", world.flip_x().flip_y(), world),
    ("untile in place", world, View.plain(width, height)),
  ]

  for (name, from, to) in moves {
    timed(name, () => copy_within(edit cells, from, to))
    @inspect(cells, number)
  }
}

fn Desk.work_on_world<T: Plain>(edit self, cell: fn(u32) -> T, number: fn(T) -> u32) {
  world = View.tiled(width, height, 256, 256)
  var cells = List.filled_by(world.buffer_size(), at => cell(noise(at)))
  @cut_maps(cells, world, number)
  @copy_world(cells, world, cell(0), number)
  @move_world(edit cells, world, number)
}

fn Desk.make_plates(edit self) {
  (across, down) = (7200, 10_800)
  inks = View.stacked(List.filled_by(4, ink => View.strided(across, down, 4, 4 * across, ink)))
  rows = View.plain(across, 4 * down)
  var page = List.filled_by(inks.buffer_size(), at => u8.wrap(noise(at)))
  var plates = List.filled(page.size, u8(0))
  timed("split inks", () => copy_between(page, inks, edit plates, rows))
  @inspect(plates, ink => u32(ink))

  if @checks_every_cell { page.fill(0) }
  timed("merge inks", () => copy_between(plates, rows, edit page, inks))
  @inspect(page, ink => u32(ink))
}

fn Desk.round<T: Plain>(edit self, title: Str, cell: fn(u32) -> T, number: fn(T) -> u32) {
  timed("the round of {title}, with making its rasters", () => {
    @work_on_world(cell, number)
    @make_plates()
  })

  Console.print("{title}: {@checksum}")
}

fn main() {
  checks_every_cell = Env.args().any(arg => arg == "--every-cell")
  reuses_pages = Env.args().any(arg => arg == "--reuse")
  var desk = Desk { rng: random.new(1), checks_every_cell, reuses_pages }
  desk.round("1 byte", n => u8.wrap(n), cell => u32(cell))
  desk.round("2 bytes", n => u16.wrap(n), cell => u32(cell))
  desk.round(
    "3 bytes",
    three_bytes,
    cell => u32(cell[0]) | (u32(cell[1]) << 8) | (u32(cell[2]) << 16),
  )
  desk.round("4 bytes", n => n, cell => cell)
}
