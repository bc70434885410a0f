// When a shop is really staffed, beside the hours on its sign.
import ./clock { Minute, Span, day_length }
import ./day { Day }
import ./marks { Marks }
import ./parts { Id }
import ./plan { Stop }

// The gaps are the times when the shop should be open, and nobody's working there.
pub data Staffing { staffed: List<Span>, gaps: List<Span> }

spec fn has_worker(shop: Id, days: [Day], minute: Minute) -> Bool {
  any day in days {
    day.presence(minute) == Stop { place: shop, activity: :work }
  }
}

pub fn staffing_of(shop: Id, hours: Span, days: [Day]) -> Staffing {
  claim every minute: Minute {
    result.staffed.any(span => span.has(minute)) == has_worker(shop, days, minute)
  }

  claim every minute: Minute {
    result.gaps.any(span => span.has(minute))
      == (hours.has(minute) and not has_worker(shop, days, minute))
  }

  // Nobody staffs a shop while they're away.
  claim every minute: Minute {
    if result.staffed.any(span => span.has(minute)) {
      days.any(day => not day.is_away(minute) and day.is_at(shop, minute))
    }
  }

  // No minute is listed twice, so none counts twice toward the time that it's unstaffed.
  claim marks.are_apart(result.staffed) and marks.are_apart(result.gaps)

  staffed = staffed_minutes(shop, days)
  Staffing {
    staffed: marks.stretches(staffed),
    gaps: marks.stretches(marks.mark(minute => hours.has(minute) and not staffed[minute])),
  }
}

fn staffed_minutes(shop: Id, days: [Day]) -> Marks {
  claim every minute: Minute { result[minute] == has_worker(shop, days, minute) }

  var staffed = List.filled(day_length, false)
  for day in days {
    for now, stop in day.stops {
      if stop.place == shop and stop.activity is some(:work) and not day.is_walking(now) {
        staffed[now] = true
      }
    }
  }

  staffed
}

pub fn Staffing.unstaffed_minutes(self) -> Int { @gaps.sum(gap => gap.length) }
