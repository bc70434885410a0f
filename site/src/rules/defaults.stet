// What a new part is like, until its designer changes it.
import ./clock { Minute, Span }
import ./marks
import ./parts {
  Activity, Block, Condition, Id, Lane, Person, Place, Point, Quest, map_height, map_width,
}
import ./town { Town }

pub const opening_hours = Span.between(9 * 60, 17 * 60)

const midday = Span { start: 12 * 60, length: 2 * 60 }

// Some wandering at midday, outdoors if possible. It's none in a town that has no places.
pub fn block(town: Town, lane: Lane) -> Block? {
  place = try block_place(town)
  Block { lane, span: midday, activity: :wander, place }
}

fn block_place(town: Town) -> Id? {
  (town.places.first_where(it => it.kind == :outdoors) else try town.places.first()).id
}

// A block loses its place when it becomes Away, and gets a new block's when it stops being so. A
// town with no places has none to give, and refuses the block that comes of that.
pub fn with_activity(town: Town, was: Block, activity: Activity) -> Block {
  if activity == :away { return Block { ..was, activity, place: none } }
  Block {
    ..was,
    activity,
    place: if was.activity == :away { block_place(town) } else { was.place },
  }
}

// Free time for a new block, at midday if possible. It's none in a full lane.
pub fn room_in(town: Town, lane: Lane) -> Span? {
  claim (result is none) == every minute: Minute {
    any other in town.blocks { other.lane == lane and other.span.has(minute) }
  }

  // Nobody chose these times, so no block may lose any of its own to them.
  claim every other in town.blocks {
    if other.lane == lane and result is some(room) { not other.span.overlaps(room) }
  }

  blocks = town.blocks.filter(other => other.lane == lane)
  if not blocks.any(other => other.span.overlaps(midday)) { return midday }
  free = marks.stretches(marks.mark(minute => not blocks.any(other => other.span.has(minute))))
  widest = try free.max_by(span => span.length)
  prove widest.has(widest.start)
  Span { ..widest, length: min(widest.length, midday.length) }
}

// Steps of 137 degrees keep each color well away from those just before it.
pub fn person(town: Town) -> Person {
  id = town.new_id()
  Person {
    id,
    name: unused("Newcomer", town.people.map(it => it.name)),
    hue: (id.floor_mod(360) * 137) % 360,
  }
}

// A night's sleep, at a home if there is one.
pub fn night(town: Town, sleeper: Id) -> Block? {
  home = town.places.first_where(it => it.kind == :home) else try town.places.first()
  Block {
    lane: Lane { person: sleeper },
    span: Span.between(22 * 60, 7 * 60),
    activity: :sleep,
    place: home.id,
  }
}

pub fn quest(town: Town) -> Quest {
  Quest {
    id: town.new_id(),
    name: unused("New quest", town.quests.map(it => it.name)),
    cast: [],
    minutes: 15,
  }
}

pub fn condition(town: Town) -> Condition {
  Condition {
    id: town.new_id(),
    name: unused("New event", town.conditions.map(it => it.name)),
    kind: :story,
  }
}

pub fn place(town: Town) -> Place {
  name = unused("New place", town.places.map(it => it.name))
  Place { id: town.new_id(), name, kind: :home, at: clearing(town) }
}

pub fn shop(town: Town) -> Place {
  name = unused("New shop", town.places.map(it => it.name))
  Place { ..place(town), name, kind: :store, hours: opening_hours }
}

// The spot that's farthest from its nearest neighbor.
fn clearing(town: Town) -> Point {
  var best = Point { x: map_width / 2, y: map_height / 2 }
  for x in 40..=map_width - 40 by 20 {
    for y in 50..=map_height - 30 by 20 {
      spot = Point { x, y }
      if room_at(town, spot) > room_at(town, best) { best = spot }
    }
  }

  best
}

fn room_at(town: Town, spot: Point) -> Int {
  town.places.map(it => (it.at.x - spot.x).pow(2) + (it.at.y - spot.y).pow(2)).min() else 0
}

fn unused(name: Str, taken: [Text]) -> Text {
  var candidate: Text = name, number = 1
  while taken.has(candidate) {
    number += 1
    candidate = "{name} {number}"
  }

  candidate
}
