// Measures one copy between mosaics of thin parts, and fails if it costs too much. Pass `within` or
// `between`, and then the name of a copy in known.stet, or a kind in drawn.stet and a seed. Or pass
// just `judging`, to measure the check for shared cells.

import ./drawn { Kind, drawn_trial }
import ./judging { judge_huge_views }
import ./known { known_trial }
import ./trial { Place, Trial }

data BadArguments {}

fn trial_for(words: [Text]) -> Trial? {
  match words {
    [name] => known_trial(name)
    [kind, seed] => drawn_trial(try Kind.from_name(kind), try seed.to_u64())
    else => none
  }
}

fn main() {
  words = Env.args().map(arg => arg.utf8_lossy())
  Console.print("{words.join(" ")}:")
  if words is ["judging"] { return judge_huge_views() }

  place = Place.from_name(words.first() else "") else fail BadArguments {}
  trial = trial_for(words[1..]) else fail BadArguments {}
  trial.run(place)
}
