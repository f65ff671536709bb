// The terms and lemmas behind the order of the parts.

part of schedule

// How many times the part is listed as an overwriter of one that hasn't been read.
spec fn waits(part: Int, overwriters: [List<Int>], is_read: [Bool]) -> Int {
  require overwriters.size <= is_read.size
  claim result >= 0
  claim (result == 0)
    == every reader, others in overwriters { is_read[reader] or not others.has(part) }

  others = overwriters.last() else return 0
  last = overwriters.size - 1
  waits(part, overwriters[..last], is_read) + if is_read[last] { 0 } else { others.count_of(part) }
}

proof fn one_more_is_read(
  part: Int,
  overwriters: [List<Int>],
  was_read: [Bool],
  is_read: [Bool],
  reader: Int,
) {
  require 0 <= reader < was_read.size, overwriters.size <= was_read.size
  require not was_read[reader], is_read == was_read.with_item_at(reader, true)
  claim waits(part, overwriters, was_read) - waits(part, overwriters, is_read)
    == if reader < overwriters.size { overwriters[reader].count_of(part) } else { 0 }

  if overwriters.size > 0 {
    one_more_is_read(part, overwriters[..overwriters.size - 1], was_read, is_read, reader)
  }
}

proof fn one_more_step(steps: [Step], step: Step, overwriters: [List<Int>]) {
  require is_safe(steps, overwriters), may_follow(step, steps, overwriters)
  claim is_safe(steps + [step], overwriters)
  claim every part: Int {
    part == step.part() or stage_of(part, steps + [step]) == stage_of(part, steps)
  }
}

spec fn has_released(
  parts: [Int],
  waited: [Int],
  waiting: [Int],
  was_ready: [Int],
  ready: [Int],
) -> Bool {
  waiting.size == waited.size
    and (every part, times in waiting { times == waited[part] - parts.count_of(part) })
    and every part: Int {
      ready.count_of(part)
        == was_ready.count_of(part)
          + Int(0 <= part < waiting.size and waiting[part] <= 0 < waited[part])
    }
}
