// Compares the calls that read and write cells with a copy that goes a cell at a time.

import rasterview { View, copy_between, copy_within }
import ./cells { noise }

// Names a call that gave a wrong cell, if any did. `cell` makes a cell from a random number.
pub fn wrong_call<T: Plain + Equal>(from: View, to: View, cell: fn(u32) -> T) -> Text? {
  source = List.filled_by(max(from.buffer_size(), to.buffer_size()), at => cell(noise(at)))
  pixels = addresses_of(from).map(address => source[address])
  if from.read(source) != pixels { return "read" }

  targets = addresses_of(to)
  var expected = copy source, between = copy source, within = copy source
  for index, address in targets { expected[address] = pixels[index] }
  copy_between(source, from, edit between, to)
  if between != expected { return "copy_between" }
  copy_within(edit within, from, to)
  if within != expected { return "copy_within" }

  for address in targets { expected[address] = cell(7) }
  to.fill(edit between, cell(7))
  if between != expected { "fill" } else { none }
}

// `address` is proved, and shares no code with the copies' plans or kernels.
fn addresses_of(view: View) -> List<Int> {
  List.filled_by(view.width * view.height, at => {
    view.address(at % view.width, at / view.width) else panic("the view has a hole")
  })
}
