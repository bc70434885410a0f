// Random towns for tests. Their places are anywhere on the map, and their blocks start at any
// minute, though often near midnight or near the edge of another block.
import random { Rng }
import ./clock { Length, Span, wrap }
import ./parts {
  Activity, Alertness, Block, Bond, Condition, Id, Lane, Person, Place, Point, Quest, Rule,
}
import ./town { Crossing, Town }

// What a designer drew. The strokes are in the order that they were laid down, and may overlap.
pub data Sketch {
  crossing: Crossing,
  places: List<Place>,
  people: List<Id>,
  conditions: List<Id>,
  strokes: List<Block>,
  quests: List<Quest>,
  rules: List<Rule> = [],
}

pub fn sketch(seed: Int) -> Sketch {
  var rng = random.new(seed)
  places = List.filled_by(2 + rng.below(3), index => place(edit rng, 1 + index))
  people = some_of(edit rng, [11, 12, 13, 14], 2)
  conditions = some_of(edit rng, [21, 22, 23], 0)

  var strokes = List<Block>(), edges: List<Int> = [0]
  for _ in 0..rng.below(20) {
    span = Span.between(edge(edit rng, edges), edge(edit rng, edges))
    edges.extend([span.start, span.end()])
    condition = if rng.chance(0.4) { rng.choice(conditions) } else { none }
    strokes.push(Block {
      lane: Lane { person: one_of(edit rng, people), condition },
      span,
      activity: one_of(edit rng, [Activity.sleep, :work, :wander]),
      place: one_of(edit rng, places).id,
    })
  }

  quests = List.filled_by(3, index => quest(edit rng, 33 - index, people, places))
  longest = one_of(edit rng, [30, 120, 600])
  Sketch { crossing: 1 + rng.below(longest), places, people, conditions, strokes, quests }
}

// The same town as `sketch` gives for this seed, with some settings.
pub fn sketch_with_settings(seed: Int) -> Sketch {
  var rng = random.new(~seed), drawn = sketch(seed)
  for _ in 0..rng.below(5) {
    [condition, other, ..] = some_of(edit rng, drawn.conditions, 0) else continue
    rule = Rule { condition, bond: one_of(edit rng, Bond.all), other }
    if not drawn.rules.any(earlier => rule.repeats(earlier)) { drawn.rules.push(rule) }
  }

  for edit quest in drawn.quests {
    if rng.chance(0.7) {
      quest.wait_limit = one_of(edit rng, [0, rng.below(1440), 1439])
    }

    for id in drawn.conditions {
      if rng.chance(0.2) {
        quest.needs.push(id)
      } else if rng.chance(0.2) {
        quest.rules_out.push(id)
      }
    }
  }

  for edit shop in drawn.places {
    for id in drawn.conditions {
      if shop.hours is not none and rng.chance(0.3) { shop.closed_in.push(id) }
    }
  }

  drawn
}

// A town with settings, and some of its blocks made Away. Its walks are often as slow as they can
// be, so that they run into those blocks.
pub fn sketch_with_time_away(seed: Int) -> Sketch {
  var rng = random.new(seed ^ 1), drawn = sketch_with_settings(seed)
  if rng.chance(0.3) { drawn.crossing = 600 }
  share = one_of(edit rng, [0.1, 0.3])
  for edit stroke in drawn.strokes {
    if rng.chance(share) { stroke = Block { ..stroke, activity: :away, place: none } }
  }

  drawn
}

pub fn Sketch.town(self) -> Town {
  var built = Town("Sketch")
  built.set_crossing(@crossing)
  for id in @people { built.put_person(Person { id, name: "Person {id}", hue: 0 }) }
  for id in @conditions {
    built.put_condition(Condition { id, name: "Event {id}", kind: :story })
  }

  for added in @places { built.put_place(added) }
  for stroke in @strokes { built.paint(stroke) }
  for added in @quests { built.put_quest(added) }
  for rule in @rules { built.add_rule(rule) }
  built
}

fn one_of<T: Copy>(edit rng: Rng, choices: [T]) -> T { choices[rng.below(choices.size)] }

// They come in any order, so that nothing can go by the order of their ids.
fn some_of(edit rng: Rng, ids: [Id], fewest: Int) -> List<Id> {
  count = fewest + rng.below(ids.size - fewest + 1)
  rng.sample(ids, count)
}

fn edge(edit rng: Rng, others: [Int]) -> clock.Minute {
  if rng.chance(0.6) { return rng.below(1440) }
  wrap(one_of(edit rng, others) + one_of(edit rng, [-9, -1, 0, 0, 1, 9]))
}

fn place(edit rng: Rng, id: Id) -> Place {
  at = Point { x: rng.below(401), y: rng.below(281) }
  hours = Span.between(edge(edit rng, [0]), edge(edit rng, [0]))
  Place {
    id,
    name: "Place {id}",
    kind: :home,
    at,
    hours: if rng.chance(0.5) { hours } else { none },
  }
}

fn quest(edit rng: Rng, id: Id, people: [Id], places: [Place]) -> Quest {
  size = min(one_of(edit rng, [0, 1, 1, 1, 2, 2, 2, 2, 3]), people.size)
  longest = one_of(edit rng, [2, 60, 300, 1440])
  Quest {
    id,
    name: "Quest {id}",
    cast: rng.sample(people, size),
    minutes: 1 + rng.below(longest),
    is_alone: rng.chance(0.5),
    place: if rng.chance(0.3) { one_of(edit rng, places).id } else { none },
    alertness: one_of(edit rng, Alertness.all),
  }
}
