// The rules are compared with a slow model, which acts out several days a minute at a time and
// never does any arithmetic that wraps.
import ./fixtures { ann, bakery, block, bob, cat, cottage, fair, hamlet_with, inn, rain }
import ./parts { Activity, Alertness, Block, Lane, Quest }
import ./plan { Stop }

test "an encounter that only two conditions together rule out is reported with both" {
  var town = hamlet_with([
    block(ann, "0-0", :work, inn),
    block(bob, "0-0", :work, inn),
    block(ann, "0-12", :sleep, cottage, when: rain),
    block(bob, "12-0", :work, bakery, when: fair),
  ])
  town.put_quest(Quest { id: 20, name: "Chat", cast: [ann, bob], minutes: 10 })
  forecasts = survey(town)
  expect forecasts.map(found => found.holding) == [[], [rain], [fair], [rain, fair]]
  expect dead_ends(forecasts, 0) == [[rain, fair]]
}

type Choice = Int where 0 <= it < 3
type Slot = Int where 0 <= it < 72

data Stroke {
  person: Choice,
  lane: Choice,
  from: Slot,
  to: Slot,
  activity: Activity,
  place: Choice,
}

data Wish { is_pair: Bool, is_alone: Bool, place: Choice?, alertness: Alertness, length: Slot }

const people: List<Id> = [ann, bob, cat]
const places: List<Id> = [cottage, bakery, inn]
const lanes: List<Id?> = [none, rain, fair]

fn Stroke.block(self) -> Block {
  Block {
    lane: Lane { person: people[@person], condition: lanes[@lane] },
    span: clock.Span.between(@from * 20, @to * 20),
    activity: @activity,
    place: places[@place],
  }
}

fn painted_day(strokes: [Block], person: Id, holding: Combination) -> List<Stop?> {
  var stops = List<Stop?>.filled(1440, none)
  for condition in lanes {
    if condition is some(id) and not holding.has(id) { continue }
    for stroke in strokes {
      if stroke.lane != (Lane { person, condition }) { continue }
      for step in 0..stroke.span.length {
        stops[(stroke.span.start + step) % 1440] = Stop {
          place: stroke.place,
          activity: stroke.activity,
        }
      }
    }
  }

  stops
}

// Where someone is on the third and fourth days, by when their routine has settled.
fn act_out(painted: [Stop?], slowness: Int) -> List<Stop?> {
  var goals = List.filled_by(5 * 1440, minute => painted[minute % 1440])
  for minute in reverse 0..goals.size - 1 {
    if goals[minute] is none and goals[minute + 1] is some(next) {
      goals[minute] = Stop { place: next.place, activity: none }
    }
  }

  milestones = [0, 0, 10, 30]
  var seen = List<Stop?>(), heading = goals[0]?.place else cottage, arrival = 0
  for minute in 0..4 * 1440 {
    if goals[minute] is some(goal) and goal.place != heading {
      arrival =
        max(arrival, minute) + (milestones[goal.place] - milestones[heading]).abs() * slowness
      heading = goal.place
    }

    if minute >= 2 * 1440 {
      seen.push(if minute < arrival { none } else { goals[minute] })
    }
  }

  seen
}

fn is_met(quest: Quest, seen: [List<Stop?>], minute: Int) -> Bool {
  place = seen[0][minute]?.place else return false
  for index, person in people {
    is_here = seen[index][minute]?.place == place
    is_asleep = seen[index][minute] == Stop { place, activity: :sleep }
    if quest.cast.has(person) {
      if not is_here or quest.alertness == if is_asleep { :awake } else { :asleep } { return false }
    } else if is_here and quest.is_alone {
      return false
    }
  }

  (quest.place else place) == place
}

fn slow_longest_wait(quest: Quest, seen: [List<Stop?>]) -> Int? {
  met = List.filled_by(2 * 1440, minute => is_met(quest, seen, minute))
  can_start = List.filled_by(1440, start => not met[start..start + quest.minutes].has(false))
  two_days = can_start + can_start
  var longest = 0
  for now in 0..1440 { longest = max(longest, try two_days[now..].find(true)) }
  longest
}

test "the rules agree with acting the days out" (
  strokes: List<Stroke>,
  wish: Wish,
  pace: Choice,
  chosen: (Bool, Bool),
) {
  set_time_limit(120s)
  slowness = [1, 3, 15][pace]
  blocks = strokes.map(stroke => stroke.block())
  var town = hamlet_with(blocks)
  town.set_crossing(40 * slowness)
  quest = Quest {
    id: 20,
    name: "Chat",
    cast: if wish.is_pair { [ann, bob] } else { [ann] },
    minutes: wish.length + 1,
    is_alone: wish.is_alone,
    place: wish.place.map(index => places[index]),
    alertness: wish.alertness,
  }

  town.put_quest(quest)

  holding = [rain, fair].filter(id => if id == rain { chosen.0 } else { chosen.1 })
  seen = people.map(person => act_out(painted_day(blocks, person, holding), slowness))
  days = day.days_of(town, holding)
  for lived in days {
    expect List.filled_by(1440, minute => lived.presence(minute))
      == seen[lived.person - ann][..1440]
  }

  wait: Int? = match forecast(town, holding, days).outcomes[0] {
    :possible(_, longest) => longest.minutes
    :impossible(_) => none
  }

  expect wait == slow_longest_wait(quest, seen)
}
