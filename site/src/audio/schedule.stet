// When each step's sound begins. Times are counted in samples, on the sound card's clock.

// `end` is the sample just after all that has been queued.
pub type Schedule { pub readonly end: Int }

pub fn Schedule.new() -> Schedule { Schedule { end: 0 } }

// Makes room for a step that's `length` samples long, and returns the sample that it begins on.
pub fn Schedule.book(edit self, length: Size, now: Size, head_start: Size) -> Int {
  claim @end == result + length

  // A step never overlaps the last one, and is never due in the past.
  claim result >= old @end and result >= now

  // While the last one is still sounding there's no gap. Otherwise it waits just the head start.
  claim result == (if now < old @end { old @end } else { now + head_start })

  start = if @end > now { @end } else { now + head_start }
  @end = start + length
  start
}

test "steps follow on with no gap, until one comes too late" {
  var schedule = Schedule()
  expect schedule.book(100, 0, 10) == 10
  expect schedule.book(200, 109, 10) == 110
  expect schedule.book(100, 310, 10) == 320
  expect schedule.book(100, 310, 10) == 420
}
