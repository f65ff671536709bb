// Finds which of many rectangles meet, without comparing every pair.

import ../formula/span { Span }

pub data Area { x: Span, y: Span }

pub spec fn Area.has(self, x: Int, y: Int) -> Bool { @x.has(x) and @y.has(y) }

pub fn Area.meets(self, other: Area) -> Bool { @x.meets(other.x) and @y.meets(other.y) }

// Whether any two of the areas meet.
pub fn any_meeting(areas: [Area]) -> Bool {
  claim result == any one in 0..areas.size {
    any other in 0..areas.size { one != other and areas[one].meets(areas[other]) }
  }

  var sweep = Sweep(areas, areas)
  while sweep.next() is some((one, other)) {
    invariant every our in 0..areas.size {
      every their in 0..areas.size {
        if our != their and areas[our].meets(areas[their]) { sweep.owes(our, their) }
      }
    }

    if one != other { return true }
  }

  false
}

// Gives the two indexes for each of our areas that meets one of theirs.
//
// If two spans meet, one of them begins inside the other. So there's a step for each area, which
// finds those on the other side that begin inside it. Our steps come first, and take the ties.
pub type Sweep {
  pub readonly ours: List<Area>,
  pub readonly theirs: List<Area>,
  is_across: Bool,
  our_order: List<Int>,
  their_order: List<Int>,
  step: Size = 0,
  found: List<(Int, Int)> = [],
}
  claim is_order_of(@our_order, @ours, @is_across)
  claim is_order_of(@their_order, @theirs, @is_across)
  claim every (our, their) in @found { @is_pair(our, their) }

pub spec fn Sweep.is_pair(self, our: Int, their: Int) -> Bool {
  0 <= our < @ours.size and 0 <= their < @theirs.size and @ours[our].meets(@theirs[their])
}

// Whether this pair is still to come.
pub spec fn Sweep.owes(self, our: Int, their: Int) -> Bool {
  if not @is_pair(our, their) { return false }

  is_ours = @ours[our].span(@is_across).low <= @theirs[their].span(@is_across).low
  @found.has((our, their)) or @step <= if is_ours { our } else { @ours.size + their }
}

spec fn is_order_of(order: [Int], areas: [Area], is_across: Bool) -> Bool {
  opaque
  (every at in order { 0 <= at < areas.size })
    and (every at in 0..areas.size { order.has(at) })
    and every later in 0..order.size {
      every at in 0..later {
        areas[order[at]].span(is_across).low <= areas[order[later]].span(is_across).low
      }
    }
}

pub fn Sweep.new(take ours: List<Area>, take theirs: List<Area>) -> Sweep {
  claim result.ours == ours and result.theirs == theirs
  claim every our: Int, their: Int { result.owes(our, their) == result.is_pair(our, their) }

  is_across = is_sparser_across(ours + theirs)
  (our_order, their_order) = (order_of(ours, is_across), order_of(theirs, is_across))
  Sweep { ours, theirs, is_across, our_order, their_order }
}

pub fn Sweep.next(edit self) -> (Int, Int)? {
  claim @ours == old @ours and @theirs == old @theirs
  claim if result is some((our, their)) { @is_pair(our, their) }
  claim every our: Int, their: Int {
    (old self).owes(our, their)
      == (result is some(pair) and (pair == (our, their) or @owes(our, their)))
  }

  while @found.is_empty() and @step < @ours.size + @theirs.size {
    invariant every our: Int, their: Int { @owes(our, their) == (old self).owes(our, their) }

    @take_step()
  }

  @found.pop()
}

fn Sweep.take_step(edit self) {
  require @found.is_empty()
  claim @ours == old @ours and @theirs == old @theirs
  claim every our: Int, their: Int { @owes(our, their) == (old self).owes(our, their) }

  if @step < @ours.size {
    our = Int(@step)
    @found =
      beginning_in(@ours[our], 0, @theirs, @their_order, @is_across).map(their => (our, their))
  } else {
    their = @step - @ours.size
    @found = beginning_in(@theirs[their], 1, @ours, @our_order, @is_across).map(our => (our, their))
  }

  @step += 1
}

// The others that meet the area, and begin at least `inset` into it. The latest comes first.
fn beginning_in(
  area: Area,
  inset: Int,
  others: [Area],
  order: [Int],
  is_across: Bool,
) -> List<Int> {
  proved require is_order_of(order, others, is_across)
  claim every at in result {
    0 <= at < others.size
      and area.meets(others[at])
      and others[at].span(is_across).low >= area.span(is_across).low + inset
  }

  claim every at, other in others {
    if area.meets(other) and other.span(is_across).low >= area.span(is_across).low + inset {
      result.has(at)
    }
  }

  (low, high) = (area.span(is_across).low + inset, area.span(is_across).high)
  start = order.partition_point(at => others[at].span(is_across).low < low)
  end = order.partition_point(at => others[at].span(is_across).low <= high)

  var found = List<Int>()
  for place in reverse start..end {
    if area.meets(others[order[place]]) { found.push(order[place]) }
  }

  found
}

fn order_of(areas: [Area], is_across: Bool) -> List<Int> {
  claim is_order_of(result, areas, is_across)

  areas.sorted_indexes((a, b) => a.span(is_across).low < b.span(is_across).low)
}

fn Area.span(self, is_across: Bool) -> Span {
  if is_across { @x } else { @y }
}

fn is_sparser_across(areas: [Area]) -> Bool {
  crowding(areas.map(area => area.x)) < crowding(areas.map(area => area.y))
}

// How many of the spans cover an average point. A sweep is quickest where that's few.
fn crowding(spans: [Span]) -> F64 {
  if spans.is_empty() { return 0.0 }
  spans.sum(span => F64(span.size())) / F64(Span.around(spans).size())
}

type Small = Int where 0 <= it < 8

test "every pair that meets is found once" (corners: List<(Small, Small, Small, Small)>) {
  areas =
    corners.map(((x0, x1, y0, y1)) => { Area { x: Span.between(x0, x1), y: Span.between(y0, y1) } })

  (ours, theirs) = (areas[..areas.size / 2], areas[areas.size / 2..])
  var found = List<(Int, Int)>(), expected = List<(Int, Int)>()
  var sweep = Sweep(ours, theirs)
  while sweep.next() is some(pair) { found.push(pair) }

  for our, area in ours {
    for their, other in theirs {
      if area.meets(other) { expected.push((our, their)) }
    }
  }

  expect found.sorted() == expected
}
