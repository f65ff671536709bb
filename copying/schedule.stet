// Orders the parts of a copy in one buffer, so that none overwrites a source that hasn't been read.

// Each part is either copied in one step, or saved in one and restored to its target in another.
pub type Step = direct(Int) | save(Int) | restore(Int)

// `overwriters` lists, for each part, the other parts whose targets may overlap its source.
pub fn safe_order(overwriters: [List<Int>]) -> List<Step> {
  count = overwriters.size
  var waiting = List.filled(count, 0), ready = List<Int>()
  for others in overwriters {
    for other in others { waiting[other] += 1 }
  }

  for part in reverse 0..count {
    if waiting[part] == 0 { ready.push(part) }
  }

  var steps = List<Step>(), is_read = List.filled(count, false), first_unread = 0
  loop {
    while first_unread < count and is_read[first_unread] { first_unread += 1 }
    next = ready.pop()
    part = next else first_unread
    if part == count { return steps }

    if is_read[part] {
      steps.push(:restore(part))
      continue
    }

    // A part is only saved when none is ready, because those that are left wait in a cycle.
    steps.push(if next is none { :save(part) } else { :direct(part) })
    is_read[part] = true
    for other in overwriters[part] {
      waiting[other] -= 1
      if waiting[other] == 0 { ready.push(other) }
    }
  }
}

test "a scroll saves nothing, and a flip saves one part at a time" {
  expect safe_order([[], [0], [1]]) == [:direct(2), :direct(1), :direct(0)]
  expect safe_order([[3], [2], [1], [0]])
    == [:save(0), :direct(3), :restore(0), :save(1), :direct(2), :restore(1)]
}
