// The blocks that someone never gets to.
part of day

// The span is the whole of one activity at one place, and they're on the road for all of it.
pub spec fn Day.misses(self, span: Span) -> Bool {
  stop = @stops[span.start]
  stop.activity is not none
    and @stops[previous(span.start)] != stop
    and @stops[span.end()] != stop
    and every minute: Minute {
      if span.has(minute) { @stops[minute] == stop and @is_walking(minute) }
    }
}

// The activities that they never get to, because they're still on the road in the last minute.
pub fn Day.missed(self) -> List<Span> {
  claim every span: Span { result.has(span) == @misses(span) }
  claim result.all_distinct(span => span.start)
  claim every span in result {
    every minute: Minute {
      if span.has(minute) { not @is_away(minute) }
    }
  }

  spans = dividing.divide(now => @stops[now] != @stops[previous(now)])
  prove every span in spans {
    @misses(span) == (@stops[span.start].activity is not none and @is_walking(previous(span.end())))
  } by {
    stays_put(self, span, previous(span.end()))
  }

  prove every span: Span {
    if @misses(span) { spans.has(span) }
  }

  spans.filter(
    span => @stops[span.start].activity is not none and @is_walking(previous(span.end()))
  )
}

// If their stop doesn't change within a span, no other walk begins, so once they arrive they stay.
proof fn stays_put(day: Day, span: Span, minute: Minute) {
  require span.has(minute) and every now: Minute {
    if span.has(now) and now != span.start { day.stops[now] == day.stops[previous(now)] }
  }

  claim every earlier: Minute {
    if until(span.start, earlier) <= until(span.start, minute) {
      day.stops[earlier] == day.stops[span.start]
        and if day.is_walking(minute) { day.is_walking(earlier) }
    }
  }

  decreases until(span.start, minute)

  if minute != span.start { stays_put(day, span, previous(minute)) }
}
