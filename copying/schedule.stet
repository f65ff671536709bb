// Orders the parts of a copy in one buffer, so that none overwrites a source that hasn't been read.

part proofs/schedule

// Each part is either copied in one step, or saved in one and restored to its target in another.
pub type Step = direct(Int) | save(Int) | restore(Int)

pub spec type Stage = unread | saved | written

pub spec fn Step.part(self) -> Int {
  match self {
    :direct(part) | :save(part) | :restore(part) => part
  }
}

// How far these steps take a part.
pub spec fn stage_of(part: Int, steps: [Step]) -> Stage {
  last = steps.last() else return :unread
  if last.part() != part { return stage_of(part, steps[..steps.size - 1]) }
  if last is :save(_) { :saved } else { :written }
}

// A part is read once and then written once, and only after all that it may overwrite has been
// read.
pub spec fn may_follow(step: Step, steps: [Step], overwriters: [List<Int>]) -> Bool {
  part = step.part()
  0 <= part < overwriters.size
    and (if step is :restore(_) {
      stage_of(part, steps) is :saved
    } else {
      stage_of(part, steps) is :unread
    })
    and every reader, others in overwriters {
      if step is not :save(_) and others.has(part) { stage_of(reader, steps) is not :unread }
    }
}

pub spec fn is_safe(steps: [Step], overwriters: [List<Int>]) -> Bool {
  every at, step in steps { may_follow(step, steps[..at], overwriters) }
}

// `overwriters` lists, for each part, the other parts whose targets may overlap its source.
pub fn safe_order(overwriters: [List<Int>]) -> List<Step> {
  claim is_safe(result, overwriters)
  claim every part in 0..overwriters.size { stage_of(part, result) is :written }

  count = overwriters.size
  var is_read = List.filled(count, false)
  var waiting = waiting_at_first(overwriters), ready = ready_at_first(waiting)
  var steps = List<Step>(), aside = List<Int>()

  loop {
    // The steps so far are safe, and a part is ready just when it's unwritten and waits for none.
    invariant is_safe(steps, overwriters)
    invariant every part in 0..count { is_read[part] == (stage_of(part, steps) is not :unread) }
    invariant every part in 0..count { waiting[part] == waits(part, overwriters, is_read) }
    invariant every part in 0..count {
      if stage_of(part, steps) is :written { waiting[part] == 0 }
    }

    invariant every part: Int {
      ready.count_of(part)
        == Int(0 <= part < count and waiting[part] == 0 and stage_of(part, steps) is not :written)
    }

    next = ready.pop()
    part = next else part_to_save(overwriters, is_read, waiting, aside) else return steps

    if is_read[part] {
      proof one_more_step(steps, :restore(part), overwriters)
      steps.push(:restore(part))
      aside.retain(other => other != part)
      continue
    }

    // A part is only saved when none is ready, because those that are left wait in a cycle.
    step: Step = if next is none { :save(part) } else { :direct(part) }
    proof one_more_step(steps, step, overwriters)
    steps.push(step)
    if next is none { aside.push(part) }
    spec was_read = is_read
    is_read[part] = true
    prove every other in 0..count {
      waits(other, overwriters, is_read) == waiting[other] - overwriters[part].count_of(other)
    } by {
      one_more_is_read(other, overwriters, was_read, is_read, part)
    }

    release(overwriters[part], edit waiting, edit ready)
  }
}

// An unread part, if any is left. To keep few aside, it's one that holds up whichever of those is
// closest to being restored.
fn part_to_save(overwriters: [List<Int>], is_read: [Bool], waiting: [Int], aside: [Int]) -> Int? {
  claim if result is some(part) {
    0 <= part < is_read.size and not is_read[part]
  } else {
    every was_read in is_read { was_read }
  }

  if aside.min_by(part => waiting[part]) is some(closest) {
    for reader, was_read in is_read {
      if not was_read and overwriters[reader].has(closest) { return reader }
    }
  }

  is_read.find(false)
}

// How many times each part is listed as an overwriter.
fn waiting_at_first(overwriters: [List<Int>]) -> List<Int> {
  claim result.size == overwriters.size
  claim every part, times in result { times == overwriters.sum(others => others.count_of(part)) }

  var waiting = List.filled(overwriters.size, 0)
  for reader, others in overwriters {
    invariant every part, times in waiting {
      times == overwriters[..reader].sum(earlier => earlier.count_of(part))
    }

    spec before = waiting
    for done, other in others {
      invariant every part, times in waiting {
        times == before[part] + others[..done].count_of(part)
      }

      waiting[other] += 1
    }
  }

  waiting
}

// The first part comes last, so that it's popped first.
fn ready_at_first(waiting: [Int]) -> List<Int> {
  claim every part: Int {
    result.count_of(part) == Int(0 <= part < waiting.size and waiting[part] == 0)
  }

  var ready = List<Int>()
  for part in reverse 0..waiting.size {
    invariant every later: Int {
      ready.count_of(later) == Int(part <= later < waiting.size and waiting[later] == 0)
    }

    if waiting[part] == 0 { ready.push(part) }
  }

  ready
}

// Each of the parts now waits for one source fewer.
fn release(parts: [Int], edit waiting: [Int], edit ready: List<Int>) {
  claim has_released(parts, old waiting, waiting, old ready, ready)

  for part in parts {
    waiting[part] -= 1
    if waiting[part] == 0 { ready.push(part) }
  }
}

test "a scroll saves nothing, and a flip saves one part at a time" {
  expect safe_order([[], [0], [1]]) == [:direct(2), :direct(1), :direct(0)]
  expect safe_order([[3], [2], [1], [0]])
    == [:save(0), :direct(3), :restore(0), :save(1), :direct(2), :restore(1)]
}
