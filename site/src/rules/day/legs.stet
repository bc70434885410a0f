// A day divided into legs, for the timeline to draw.
part of day

// A stretch of doing one thing in one place, of being away, or of walking if it has no stop.
pub data Leg { span: Span, stop: Stop? }

// The whole day, in order of when each leg starts.
pub fn Day.legs(self) -> List<Leg> {
  claim every minute: Minute { result.any(leg => leg.span.has(minute)) }
  claim every leg in result {
    every minute: Minute {
      if leg.span.has(minute) { leg.stop == @presence(minute) }
    }
  }

  spans = dividing.divide(now => @presence(now) != @presence(previous(now)))
  prove every span in spans {
    every minute: Minute {
      if span.has(minute) { @presence(minute) == @presence(span.start) }
    }
  } by {
    stays_present(self, span, minute)
  }

  spans.map(span => Leg { span, stop: @presence(span.start) })
}

// If their presence doesn't change within a span, it's the same throughout.
proof fn stays_present(day: Day, span: Span, minute: Minute) {
  require span.has(minute) and every now: Minute {
    if span.has(now) and now != span.start { day.presence(now) == day.presence(previous(now)) }
  }

  claim day.presence(minute) == day.presence(span.start)
  decreases until(span.start, minute)

  if minute != span.start { stays_present(day, span, previous(minute)) }
}
