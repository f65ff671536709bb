// Measures one copy between mosaics of thin parts, and fails if it costs too much. Pass `within` or
// `between`, and then the name of a copy in known.stet.

import ./known { known_trial }
import ./trial { Place }

data BadArguments {}

fn main() {
  [place, name] = Env.args().map(arg => arg.utf8_lossy()) else fail BadArguments {}
  Console.print("{name}, {place}:")
  trial = known_trial(name) else fail BadArguments {}
  trial.run(Place.from_name(place) else fail BadArguments {})
}
