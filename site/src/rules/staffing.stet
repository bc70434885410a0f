// When a shop is really staffed, beside the hours on its sign.
import ./clock { Minute, Span }
import ./day { Day }
import ./marks
import ./parts { Id }
import ./plan { Stop }

// The gaps are the times when the shop should be open, and nobody's working there.
pub data Staffing { staffed: List<Span>, gaps: List<Span> }

spec fn has_worker(shop: Id, days: [Day], minute: Minute) -> Bool {
  any day in days {
    day.presence(minute) == Stop { place: shop, activity: :work }
  }
}

pub fn staffing_of(shop: Id, hours: Span, days: [Day]) -> Staffing {
  claim every minute: Minute {
    result.staffed.any(span => span.has(minute)) == has_worker(shop, days, minute)
  }

  claim every minute: Minute {
    result.gaps.any(span => span.has(minute))
      == (hours.has(minute) and not has_worker(shop, days, minute))
  }

  staffed = marks.mark(minute => is_staffed(shop, days, minute))
  Staffing {
    staffed: marks.stretches(staffed),
    gaps: marks.stretches(marks.mark(minute => hours.has(minute) and not staffed[minute])),
  }
}

pub fn is_staffed(shop: Id, days: [Day], minute: Minute) -> Bool {
  claim result == has_worker(shop, days, minute)

  days.any(day => day.is_at(shop, minute) and day.stops[minute].activity is some(:work))
}

pub fn Staffing.unstaffed_minutes(self) -> Int { @gaps.sum(gap => gap.length) }
