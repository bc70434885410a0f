// How the page puts things into words.
import ../rules/day { Day, Leg }
import ../rules/clock
import ../rules/parts { Id }
import ../rules/town { Town }

pub fn place_name(town: Town, id: Id) -> Text { town.place(id)?.name else "" }

pub fn person_name(town: Town, id: Id) -> Text { town.person(id)?.name else "" }

pub fn initial(name: Str) -> Text {
  for letter in name.chars { return "{letter}" }
  ""
}

pub fn leg(town: Town, day: Day, leg: Leg) -> Text {
  doing = match leg.stop {
    some(stop) => "{stop.activity?.label else "Free time"} at {place_name(town, stop.place)}"
    none => "Walk to {place_name(town, day.stops[clock.previous(leg.span.end())].place)}"
  }

  "{doing}, {leg.span.text()}"
}
