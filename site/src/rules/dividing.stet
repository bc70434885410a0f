// Cutting a looping day into spans.
import ./clock { Minute, Span, day_length }

// Cuts the day wherever something changes, and so not at midnight unless it changes then.
pub fn divide(changes_at: pure fn(Minute) -> Bool) -> List<Span> {
  claim every minute: Minute { result.any(span => span.has(minute)) }
  claim every span in result {
    every minute: Minute {
      if span.has(minute) and changes_at(minute) { minute == span.start }
    }
  }

  claim every span in result {
    if any minute: Minute { changes_at(minute) } {
      changes_at(span.start) and changes_at(span.end())
    }
  }

  claim result.all_distinct(span => span.start)

  var cuts = List<Minute>()
  for now in 0..day_length {
    invariant every cut in cuts { cut < now and changes_at(cut) }
    invariant every earlier in 0..now {
      if changes_at(earlier) { cuts.has(earlier) }
    }

    if changes_at(now) { cuts.push(now) }
  }

  if cuts.is_empty() { return [clock.whole_day] }
  spans_between(cuts)
}

// The last span runs round to the first cut.
fn spans_between(cuts: [Minute]) -> List<Span> {
  proved require not cuts.is_empty() and every i in 0..cuts.size {
    every j in 0..i { cuts[j] < cuts[i] }
  }

  claim every minute: Minute { result.any(span => span.has(minute)) }
  claim every span in result {
    cuts.has(span.start) and cuts.has(span.end()) and every cut in cuts {
      if span.has(cut) { cut == span.start }
    }
  }

  claim result.all_distinct(span => span.start)

  var spans = List<Span>()
  for i in 1..cuts.size {
    invariant spans.size == i - 1 and every j, span in spans {
      span.start == cuts[j] and span.length == cuts[j + 1] - cuts[j]
    }

    spans.push(Span.between(cuts[i - 1], cuts[i]))
  }

  spans.push(Span.between(cuts[cuts.size - 1], cuts[0]))
  spans
}
