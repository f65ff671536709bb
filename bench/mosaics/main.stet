// Measures one copy between mosaics of thin parts, and fails if it costs too much. Pass `within` or
// `between`, and then the name of a copy in known.stet, or a seed to draw one from.

import ./drawn { drawn_trial }
import ./known { known_trial }
import ./trial { Place }

data BadArguments {}

fn main() {
  [place, name] = Env.args().map(arg => arg.utf8_lossy()) else fail BadArguments {}
  Console.print("{name}, {place}:")
  trial = known_trial(name) else drawn_trial(name.to_u64() else fail BadArguments {})
  trial.run(Place.from_name(place) else fail BadArguments {})
}
