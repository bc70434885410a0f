// What a new part is like, until its designer changes it.
import ./clock { Span }
import ./marks
import ./parts { Block, Id, Lane, Person, Quest }
import ./town { Town }

const midday = Span { start: 12 * 60, length: 2 * 60 }

// Some wandering, outdoors and in free time if possible. It's none in a town that has no places.
pub fn block(town: Town, lane: Lane) -> Block? {
  place = town.places.first_where(it => it.kind == :outdoors) else try town.places.first()
  Block { lane, span: room_among(town.blocks_in(lane)), activity: :wander, place: place.id }
}

fn room_among(blocks: [Block]) -> Span {
  if not blocks.any(other => other.span.overlaps(midday)) { return midday }
  free = marks.stretches(marks.mark(minute => not blocks.any(other => other.span.has(minute))))
  widest = free.max_by(span => span.length) else return midday
  Span { ..widest, length: min(widest.length, midday.length) }
}

// Steps of 137 degrees keep each color well away from those just before it.
pub fn person(town: Town) -> Person {
  id = town.new_id()
  Person {
    id,
    name: unused("Newcomer", town.people.map(it => it.name)),
    hue: (id.floor_mod(360) * 137) % 360,
  }
}

// A night's sleep, at a home if there is one.
pub fn night(town: Town, sleeper: Id) -> Block? {
  home = town.places.first_where(it => it.kind == :home) else try town.places.first()
  Block {
    lane: Lane { person: sleeper },
    span: Span.between(22 * 60, 7 * 60),
    activity: :sleep,
    place: home.id,
  }
}

pub fn quest(town: Town) -> Quest {
  Quest {
    id: town.new_id(),
    name: unused("New quest", town.quests.map(it => it.name)),
    cast: [],
    minutes: 15,
  }
}

fn unused(name: Str, taken: [Text]) -> Text {
  var candidate: Text = name, number = 1
  while taken.has(candidate) {
    number += 1
    candidate = "{name} {number}"
  }

  candidate
}
