// A slow and obvious version of a view: a table of every cell's address. It's written from SPEC.md
// and the tickets, and its methods call nothing of the package's.

import rasterview { View }

pub data Grid { width: Int, height: Int, addresses: List<Int> }

pub fn Grid.new(width: Int, height: Int, address: fn(Int, Int) -> Int) -> Grid {
  var addresses = List<Int>()
  for y in 0..height {
    for x in 0..width { addresses.push(address(x, y)) }
  }

  Grid { width, height, addresses }
}

// Numbers the cells in the order that they're stored, with no formula.
pub fn Grid.tiled(width: Int, height: Int, tile_width: Int, tile_height: Int, start: Int) -> Grid {
  require tile_width > 0, tile_height > 0

  var grid = Grid(width, height, (_, _) => -1), next = start
  for top in 0..height by tile_height {
    for left in 0..width by tile_width {
      for y in top..top + tile_height {
        for x in left..left + tile_width {
          if x < width and y < height { grid.addresses[y * width + x] = next }
          next += 1
        }
      }
    }
  }

  grid
}

pub fn Grid.at(self, x: Int, y: Int) -> Int { @addresses[y * @width + x] }

pub fn Grid.crop(self, left: Int, top: Int, width: Int, height: Int) -> Grid {
  Grid(width, height, (x, y) => @at(left + x, top + y))
}

pub fn Grid.flip_x(self) -> Grid { Grid(@width, @height, (x, y) => @at(@width - 1 - x, y)) }
pub fn Grid.flip_y(self) -> Grid { Grid(@width, @height, (x, y) => @at(x, @height - 1 - y)) }
pub fn Grid.transpose(self) -> Grid { Grid(@height, @width, (x, y) => @at(y, x)) }

pub fn Grid.repeat(self, across: Int, down: Int) -> Grid {
  Grid(@width * across, @height * down, (x, y) => @at(x % @width, y % @height))
}

pub fn Grid.resize(self, width: Int, height: Int) -> Grid {
  Grid(width, height, (x, y) => {
    @at((2 * x + 1) * @width / (2 * width), (2 * y + 1) * @height / (2 * height))
  })
}

pub fn Grid.thin(self, across: Int, down: Int) -> Grid {
  Grid(@width.ceil_div(across), @height.ceil_div(down), (x, y) => @at(x * across, y * down))
}

pub fn Grid.beside(self, right: Grid) -> Grid {
  Grid(@width + right.width, @height, (x, y) => {
    if x < @width { @at(x, y) } else { right.at(x - @width, y) }
  })
}

pub fn Grid.above(self, lower: Grid) -> Grid {
  Grid { width: @width, height: @height + lower.height, addresses: @addresses + lower.addresses }
}

pub fn Grid.has_shared_cell(self) -> Bool { Set.of(@addresses).size < @addresses.size }
pub fn Grid.buffer_size(self) -> Int { (@addresses.max() else -1) + 1 }

pub fn Grid.read(self, cells: [Int]) -> List<Int> { @addresses.map(address => cells[address]) }

// The buffer after `pixels` have been written through the grid.
pub fn Grid.written(self, cells: [Int], pixels: [Int]) -> List<Int> {
  var after = copy cells
  for index, address in @addresses { after[address] = pixels[index] }
  after
}

// The buffer after a keyline has been drawn on the grid.
pub fn Grid.with_keyline(self, cells: [Int], thickness: Int, value: Int) -> List<Int> {
  var after = copy cells
  for y in 0..@height {
    for x in 0..@width {
      if x < thickness or y < thickness or x >= @width - thickness or y >= @height - thickness {
        after[@at(x, y)] = value
      }
    }
  }

  after
}

// What a real view says, in a form that can be compared with the model.
pub fn grid_of(view: View) -> Grid {
  Grid(view.width, view.height, (x, y) => view.address(x, y) else panic("the view has a hole"))
}
