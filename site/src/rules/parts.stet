// The things that a town is made of.
import json { Json }
import ./clock { Length, Minute, Span }

pub type Id = Int

pub const map_width = 400
pub const map_height = 280

pub data Point is Json { x: Int where 0 <= it <= map_width, y: Int where 0 <= it <= map_height }

pub table PlaceKind | label: Str {
  home              | "Home"
  store             | "Store"
  workshop          | "Workshop"
  tavern            | "Tavern"
  temple            | "Temple"
  tower             | "Tower"
  outdoors          | "Outdoors"
  waterside         | "Waterside"
}

// A place that has opening hours is a shop, and is closed all day when any of `closed_in` holds.
pub data Place is Json {
  key id: Id,
  name: Text,
  kind: PlaceKind,
  at: Point,
  hours: Span? = none,
  closed_in: List<Id> = [],
}

// Nothing shows the order of the conditions that close a shop, so places are compared in this form.
pub fn Place.with_conditions_sorted(self) -> Place {
  claim result == Place { ..self, closed_in: result.closed_in }
  claim is_permutation(result.closed_in, @closed_in)

  Place { ..self, closed_in: @closed_in.sorted() }
}

pub type Hue = Int where 0 <= it < 360

pub data Person is Json { key id: Id, name: Text, hue: Hue }

pub table ConditionKind | label: Str {
  weather               | "Weather"
  story                 | "Story event"
}

// Something that holds for the whole day or not at all, such as rain.
pub data Condition is Json { key id: Id, name: Text, kind: ConditionKind }

pub table Bond | label: Str {
  never_with   | "never with"
  only_with    | "only with"
}

// Says which days can happen, as in "Snow never with Rain".
pub data Rule is Json { condition: Id, bond: Bond, other: Id }

pub fn Rule.names(self, id: Id) -> Bool { @condition == id or @other == id }

// "Never with" works both ways, so it's the same rule when it's turned round.
pub fn Rule.repeats(self, earlier: Rule) -> Bool {
  self == earlier
    or (@bond == :never_with
      and earlier == Rule { condition: @other, bond: @bond, other: @condition })
}

pub table Activity | label: Str {
  sleep            | "Sleep"
  work             | "Work"
  wander           | "Wander"
  away             | "Away"
}

// One of a person's day strips. That's their override for a condition, or else their usual day.
pub data Lane is Json { person: Id, condition: Id? = none }

// In a town, an Away block has no place, and every other block has one.
pub data Block is Json { lane: Lane, span: Span, activity: Activity, place: Id? = none }

pub table Alertness | label: Str {
  awake             | "Awake"
  asleep            | "Asleep"
  either            | "Awake or asleep"
}

// A quest's encounter needs all of its cast in one place for `minutes` without a break. If it's
// `alone`, nobody else may be there, and if it has no `place`, anywhere will do. It's on offer when
// all the conditions that it `needs` hold, and none that it `rules_out`.
pub data Quest is Json {
  key id: Id,
  name: Text,
  cast: List<Id>,
  minutes: Length,
  is_alone: Bool = false,
  place: Id? = none,
  alertness: Alertness = :awake,
  needs: List<Id> = [],
  rules_out: List<Id> = [],
  // The longest wait that's acceptable, in minutes.
  wait_limit: Minute? = none,
}

// Nothing shows the order of the conditions in a quest's offer, so quests are compared in this
// form.
pub fn Quest.with_conditions_sorted(self) -> Quest {
  claim result == Quest { ..self, needs: result.needs, rules_out: result.rules_out }
  claim is_permutation(result.needs, @needs) and is_permutation(result.rules_out, @rules_out)

  Quest { ..self, needs: @needs.sorted(), rules_out: @rules_out.sorted() }
}

// What a quest asks of a condition.
pub table Stance | label: Str {
  neither        | "Neither"
  needed         | "Needed"
  ruled_out      | "Ruled out"
}

pub fn Quest.stance_on(self, condition: Id) -> Stance {
  if @needs.has(condition) { return :needed }
  if @rules_out.has(condition) { :ruled_out } else { :neither }
}

pub fn Quest.with_stance(self, condition: Id, stance: Stance) -> Quest {
  claim result == Quest { ..self, needs: result.needs, rules_out: result.rules_out }
  claim every id: Id {
    result.needs.has(id) == if id == condition { stance == :needed } else { @needs.has(id) }
  }

  claim every id: Id {
    result.rules_out.has(id)
      == if id == condition { stance == :ruled_out } else { @rules_out.has(id) }
  }

  var needs = @needs.filter(id => id != condition)
  var rules_out = @rules_out.filter(id => id != condition)
  if stance == :needed { needs.push(condition) }
  if stance == :ruled_out { rules_out.push(condition) }
  Quest { ..self, needs, rules_out }
}
