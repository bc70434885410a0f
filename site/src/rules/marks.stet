// Questions about a yes or a no for each minute of a looping day: when it's yes, and how long
// someone could have to wait for that.
import ./clock { Length, Minute, Span, day_length, previous, until }

pub type Marks = List<Bool> where it.size == day_length

pub fn mark(is_marked: pure fn(Minute) -> Bool) -> Marks {
  claim every minute: Minute { result[minute] == is_marked(minute) }

  List.filled_by(day_length, minute => is_marked(minute))
}

// Whether the first mark that's `wanted`, from `now` on, comes after exactly this wait.
pub spec fn is_next(marks: Marks, wanted: Bool, now: Minute, wait: Int) -> Bool {
  (wait == day_length or marks[(now + wait).floor_mod(day_length)] == wanted)
    and every sooner: Minute {
      if until(now, sooner) < wait { marks[sooner] != wanted }
    }
}

// For each minute, how long it is until the next one whose mark is `wanted`. That's 0 for such a
// minute itself, and a whole day if there's none.
pub fn minutes_until(marks: Marks, wanted: Bool) -> List<Int> {
  claim result.size == day_length
  claim every now: Minute { 0 <= result[now] <= day_length }
  claim every now: Minute { is_next(marks, wanted, now, result[now]) }

  var waits = List.filled(day_length, day_length)

  // Late in the evening, the next one is the first of tomorrow.
  var next: Minute = marks.find(wanted) else return waits
  for now in reverse 0..day_length {
    invariant is_next(marks, wanted, clock.wrap(now), until(clock.wrap(now), next))
    invariant every done: Minute {
      if done >= now { is_next(marks, wanted, done, waits[done]) }
    }

    if marks[now] == wanted { next = now }
    waits[now] = until(now, next)
  }

  waits
}

// No minute is in two of the spans, and they're in order of their starts.
pub spec fn are_apart(spans: [Span]) -> Bool {
  every later in 0..spans.size {
    every earlier in 0..later {
      spans[earlier].start < spans[later].start and not spans[earlier].overlaps(spans[later])
    }
  }
}

// The unbroken stretches of marked minutes, in order of their starts. One that crosses midnight is
// a single stretch.
pub fn stretches(marks: Marks) -> List<Span> {
  claim every span in result {
    every minute: Minute {
      if span.has(minute) { marks[minute] }
    }
  }

  claim every minute: Minute {
    if marks[minute] { result.any(span => span.has(minute)) }
  }

  claim every span in result {
    span.length == day_length or (not marks[previous(span.start)] and not marks[span.end()])
  }

  claim are_apart(result)

  gap: Minute = marks.find(false) else return [clock.whole_day]
  lasts = minutes_until(marks, false)
  var found = List<Span>()
  for start in 0..day_length {
    invariant every earlier in 0..start {
      if marks[earlier] and not marks[previous(earlier)] {
        found.any(span => span.start == earlier and span.length == lasts[earlier])
      }
    }

    if marks[start] and not marks[previous(start)] {
      found.push(Span { start, length: lasts[start] })
    }
  }

  prove every minute: Minute {
    if marks[minute] { found.any(span => span.has(minute)) }
  } by {
    if marks[minute] { stretch_has_a_start(marks, minute, gap) }
  }

  found
}

// Going back from a marked minute toward an unmarked one leads to the start of its stretch.
proof fn stretch_has_a_start(marks: Marks, minute: Minute, gap: Minute) {
  require marks[minute] and not marks[gap]
  claim any start: Minute {
    not marks[previous(start)] and every between: Minute {
      if until(start, between) <= until(start, minute) { marks[between] }
    }
  }

  decreases until(gap, minute)

  if marks[previous(minute)] { stretch_has_a_start(marks, previous(minute), gap) }
}

// The minutes at which something of this length could start, and be marked from start to end.
pub fn starts(marks: Marks, length: Length) -> Marks {
  claim every start: Minute {
    result[start] == every minute: Minute {
      if until(start, minute) < length { marks[minute] }
    }
  }

  lasts = minutes_until(marks, false)
  mark(start => lasts[start] >= length)
}

// Someone who comes at `from` waits this many minutes.
pub data Wait { from: Minute, minutes: Int }

// The longest wait for a marked minute, or none if no minute is marked.
pub fn longest_wait(marks: Marks) -> Wait? {
  claim (result is none) == not marks.has(true)

  // Someone really does wait that long, and nobody waits longer.
  claim if result is some(wait) {
    0 <= wait.minutes < day_length and is_next(marks, true, wait.from, wait.minutes)
  }

  claim if result is some(wait) {
    every now: Minute {
      any later: Minute { marks[later] and until(now, later) <= wait.minutes }
    }
  }

  if not marks.has(true) { return none }
  waits = minutes_until(marks, true)
  var worst: Minute = 0
  for now in 0..day_length {
    if waits[now] > waits[worst] { worst = now }
  }

  Wait { from: worst, minutes: waits[worst] }
}
