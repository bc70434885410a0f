// Where things are drawn on the map at one minute.
import ../rules/clock { Minute, day_length }
import ../rules/day { Day }
import ../rules/parts { Id, Person, Point }
import ../rules/town { Town }

const elbow_room = 14.0
const widest_crowd = 70.0

pub type Pose = awake | asleep | walking

pub data Figure { person: Person, x: F64, y: F64, pose: Pose, doing: Text }

pub fn figures(town: Town, days: [Day], minute: Minute) -> List<Figure> {
  days.filter_map(day => if day.is_walking(minute) {
    walker(town, day, minute)
  } else {
    stander(town, days, day, minute)
  })
}

fn walker(town: Town, day: Day, minute: Minute) -> Figure? {
  walk = try day.progress(minute)
  (from, to) = (try town.place(walk.from), try town.place(walk.to))

  // They're drawn as of the middle of the minute, so never quite at either end.
  part = (F64(walk.done) + 0.5) / F64(walk.length)
  Figure {
    person: try town.person(day.person),
    x: F64(from.at.x) + F64(to.at.x - from.at.x) * part,
    y: F64(from.at.y) + F64(to.at.y - from.at.y) * part,
    pose: :walking,
    doing: "walking from {from.name} to {to.name}",
  }
}

// Those who share a place stand in a row in front of it.
fn stander(town: Town, days: [Day], day: Day, minute: Minute) -> Figure? {
  stop = try day.presence(minute)
  place = try town.place(try stop.place)
  crowd =
    days.filter_map(other => if other.is_at(place.id, minute) { some(other.person) } else { none })
  offset = F64(try crowd.find(day.person)) - F64(crowd.size - 1) / 2.0
  is_asleep = stop.activity is some(:sleep)
  Figure {
    person: try town.person(day.person),
    x: F64(place.at.x) + offset * min(elbow_room, widest_crowd / F64(crowd.size)),
    y: F64(place.at.y),
    pose: if is_asleep { :asleep } else { :awake },
    doing: if is_asleep { "asleep at {place.name}" } else { "at {place.name}" },
  }
}

pub data Road { from: Point, to: Point }

// There's a road wherever someone is seen to walk on this day.
pub fn roads(town: Town, days: [Day]) -> List<Road> {
  var pairs = List<(Id, Id)>()
  for day in days {
    for minute in 0..day_length {
      if day.walks[minute] == 0 or day.hides_walk(minute) { continue }
      (from, to) = day.ends_of_walk(minute)
      pair = (min(from, to), max(from, to))
      if not pairs.has(pair) { pairs.push(pair) }
    }
  }

  pairs.filter_map(((from, to)) => Road {
    from: try town.place(from)?.at,
    to: try town.place(to)?.at,
  })
}

// This is 0 from 07:30 to 18:30, and rises to 1 over the two and a half hours on either side.
pub fn darkness(minute: Minute) -> F64 {
  (F64((minute - 13 * 60).abs() - 330) / 150.0).clamp(0.0, 1.0)
}
