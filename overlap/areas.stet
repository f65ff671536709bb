// Finds which of many rectangles meet, without comparing every pair.

import ../formula/span { Span }

pub data Area { x: Span, y: Span }

fn Area.meets(self, other: Area) -> Bool { @x.meets(other.x) and @y.meets(other.y) }

// Calls `matches` with the indexes of each two areas that meet, the lower index first, until it
// returns true.
pub fn any_meeting(areas: [Area], matches: fn(Int, Int) -> Bool) -> Bool {
  (across, down) = (areas.map(area => area.x), areas.map(area => area.y))
  spans = if crowding(across) < crowding(down) { across } else { down }
  order = spans.sorted_indexes((a, b) => a.low < b.low)
  for rank, one in order {
    for other in order[rank + 1..] {
      if spans[other].low > spans[one].high { break }
      if areas[one].meets(areas[other]) and matches(min(one, other), max(one, other)) {
        return true
      }
    }
  }

  false
}

// How many of the spans cover an average point. A sweep is quickest where that's few.
fn crowding(spans: [Span]) -> F64 {
  if spans.is_empty() { return 0.0 }
  spans.sum(span => F64(span.size())) / F64(Span.around(spans).size())
}

type Small = Int where 0 <= it < 8

test "every pair that meets is found once" (corners: List<(Small, Small, Small, Small)>) {
  areas =
    corners.map(((x0, x1, y0, y1)) => Area { x: Span.between(x0, x1), y: Span.between(y0, y1) })
  var found = List<(Int, Int)>(), expected = List<(Int, Int)>()
  _ = any_meeting(areas, (one, other) => {
    found.push((one, other))
    false
  })

  for one, area in areas {
    for other in one + 1..areas.size {
      if area.meets(areas[other]) { expected.push((one, other)) }
    }
  }

  expect found.sorted() == expected
}
