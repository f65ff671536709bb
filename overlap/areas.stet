// Finds which of many rectangles meet, without comparing every pair.

import ../formula/span { Span }

pub data Area { x: Span, y: Span }

pub fn Area.meets(self, other: Area) -> Bool { @x.meets(other.x) and @y.meets(other.y) }

// Whether any two of the areas meet.
pub fn any_meeting(areas: [Area]) -> Bool {
  any_meeting_between(areas, areas, (one, other) => one != other)
}

// For each of our areas that meets one of theirs, calls `matches` with the two indexes, until it
// returns true.
pub fn any_meeting_between<E>(
  ours: [Area],
  theirs: [Area],
  matches: fn(Int, Int) -> Bool fails E,
) -> Bool fails E {
  all = ours + theirs
  (across, down) = (all.map(area => area.x), all.map(area => area.y))
  spans = if crowding(across) < crowding(down) { across } else { down }
  (our_spans, their_spans) = (spans[..ours.size], spans[ours.size..])

  // If two spans meet, one of them begins inside the other. The first search takes the ties.
  any_beginning_in(our_spans, their_spans, (our, their) => {
    ours[our].meets(theirs[their]) and matches(our, their)
  })
    or any_beginning_in(
      their_spans.map(span => Span { ..span, low: span.low + 1 }),
      our_spans,
      (their, our) => { ours[our].meets(theirs[their]) and matches(our, their) },
    )
}

// Tries `matches` on each span, with each of the others that begins inside it.
fn any_beginning_in<E>(spans: [Span], others: [Span], matches: fn(Int, Int) -> Bool fails E) -> Bool
    fails E {
  order = others.sorted_indexes((a, b) => a.low < b.low)
  for index, span in spans {
    for other in order[order.partition_point(at => others[at].low < span.low)..] {
      if others[other].low > span.high { break }
      if matches(index, other) { return true }
    }
  }

  false
}

// How many of the spans cover an average point. A sweep is quickest where that's few.
fn crowding(spans: [Span]) -> F64 {
  if spans.is_empty() { return 0.0 }
  spans.sum(span => F64(span.size())) / F64(Span.around(spans).size())
}

type Small = Int where 0 <= it < 8

test "every pair that meets is found once" (corners: List<(Small, Small, Small, Small)>) {
  areas =
    corners.map(((x0, x1, y0, y1)) => { Area { x: Span.between(x0, x1), y: Span.between(y0, y1) } })

  (ours, theirs) = (areas[..areas.size / 2], areas[areas.size / 2..])
  var found = List<(Int, Int)>(), expected = List<(Int, Int)>()
  _ = any_meeting_between(ours, theirs, (our, their) => {
    found.push((our, their))
    false
  })

  for our, area in ours {
    for their, other in theirs {
      if area.meets(other) { expected.push((our, their)) }
    }
  }

  expect found.sorted() == expected
}
