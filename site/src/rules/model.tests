// A slow model of README.md's rules, which acts out several days a minute at a time. It borrows the
// rules' types but none of their functions, so that a slip in one can't be in both.
import ./clock { Span }
import ./day { Leg, Progress }
import ./encounter { Obstacle, Outcome }
import ./findings { Flaw }
import ./intent { Contradiction, Excuse }
import ./marks { Wait }
import ./parts { Id, Lane, Quest }
import ./plan { Combination, Stop }
import ./sketches { Sketch }
import ./staffing { Staffing }
import ./survey { Forecast, Miss, Shop }

// One person's day. The lists have an item for each minute.
pub data Diary { person: Id, painted: List<Stop?>, seen: List<Stop?>, road: List<Progress?> }

pub fn combinations(sketch: Sketch) -> List<Combination> {
  List.filled_by(1 << sketch.conditions.size, bits => {
    var holding = List<Id>()
    for index, id in sketch.conditions {
      if ((bits >> index) & 1) == 1 { holding.push(id) }
    }

    holding
  })
}

pub fn diaries(sketch: Sketch, holding: Combination) -> List<Diary> {
  sketch.people.filter_map(person => act_out(sketch, person, painted_day(sketch, person, holding)))
}

fn painted_day(sketch: Sketch, person: Id, holding: Combination) -> List<Stop?> {
  var lanes: List<Lane> = [Lane { person }]
  for id in sketch.conditions {
    if holding.has(id) { lanes.push(Lane { person, condition: id }) }
  }

  var stops = List<Stop?>.filled(1440, none)
  for lane in lanes {
    for stroke in sketch.strokes.filter(it => it.lane == lane) {
      stop = Stop { place: stroke.place, activity: stroke.activity }
      for step in 0..stroke.span.length { stops[(stroke.span.start + step) % 1440] = stop }
    }
  }

  stops
}

fn walk_length(sketch: Sketch, from: Id, to: Id) -> Int {
  ends = sketch.places.filter(place => place.id == from or place.id == to).map(place => place.at)
  distance = F64((ends[0].x - ends[1].x).pow(2) + (ends[0].y - ends[1].y).pow(2)).sqrt()
  max(1, (distance * F64(sketch.crossing) / 400.0).round().to_int() else panic("too far"))
}

const away = Stop { place: none, activity: :away }

// Gives their third day, by when their routine has settled. It's none if they're out of town.
fn act_out(sketch: Sketch, person: Id, painted: List<Stop?>) -> Diary? {
  var goals = painted + painted + painted + painted
  for minute in reverse 0..goals.size - 1 {
    if goals[minute] is none and goals[minute + 1] is some(next) {
      goals[minute] = if next == away { away } else { Stop { place: next.place, activity: none } }
    }
  }

  var diary = Diary { person, painted, seen: [], road: [] }
  places = goals.map(goal => goal?.place)
  var heading = try places.filter_map(place => place).first(), walks = List<Progress>()
  for minute in 0..3 * 1440 {
    goal = try goals[minute]

    // As they go away, they set off for wherever they'll be next.
    var ahead = minute
    if goal == away and minute > 0 and goals[minute - 1] != away {
      while places[ahead] is none { ahead += 1 }
    }

    if places[ahead] is some(to) and to != heading {
      walks.push(Progress { from: heading, to, done: 0, length: walk_length(sketch, heading, to) })
      heading = to
    }

    if minute >= 2 * 1440 {
      diary.seen.push(if walks.is_empty() or goal == away { goal } else { none })
      diary.road.push(if goal == away { none } else { walks.first() })
    }

    if not walks.is_empty() { walks[0].done += 1 }
    walks.retain(walk => walk.done < walk.length)
  }

  diary
}

// The unbroken runs of one value that begin on the middle one of three days.
fn runs<T: Equal + Copy>(values: List<T>) -> List<Span> {
  if values.all(value => value == values[0]) { return [Span { start: 0, length: 1440 }] }
  three_days = values + values + values
  var found = List<Span>()
  for start in 1440..2 * 1440 {
    if three_days[start] == three_days[start - 1] { continue }
    var length = 1
    while three_days[start + length] == three_days[start] { length += 1 }
    found.push(Span { start: start - 1440, length })
  }

  found
}

fn times_when(holds: fn(Int) -> Bool) -> List<Span> {
  values = List.filled_by(1440, minute => holds(minute))
  runs(values).filter(run => values[run.start])
}

pub fn Diary.legs(self) -> List<Leg> {
  runs(@seen).map(span => Leg { span, stop: @seen[span.start] })
}

fn Diary.misses(self) -> List<Miss> {
  two_days = @seen + @seen
  runs(@painted)
    .filter(run => @painted[run.start] is not none and @painted[run.start] != away)
    .filter(run => two_days[run.start..run.start + run.length].all(stop => stop is none))
    .map(span => Miss { person: @person, span })
}

fn is_met(quest: Quest, everyone: [Diary], minute: Int) -> Bool {
  lead = everyone.first_where(diary => diary.person == quest.cast[0]) else return false
  place = lead.seen[minute]?.place else return false
  for diary in everyone {
    is_here = diary.seen[minute]?.place == place
    is_asleep = diary.seen[minute] == Stop { place, activity: :sleep }
    if quest.cast.has(diary.person) {
      if not is_here or quest.alertness == if is_asleep { :awake } else { :asleep } { return false }
    } else if is_here and quest.is_alone {
      return false
    }
  }

  (quest.place else place) == place
}

fn meetings(quest: Quest, everyone: [Diary]) -> List<Span> {
  times_when(minute => is_met(quest, everyone, minute))
}

fn absence(quest: Quest, everyone: [Diary]) -> Obstacle? {
  if quest.cast.is_empty() { return :no_cast }
  :out_of_town(try quest.cast.first_where(id => everyone.all(diary => diary.person != id)))
}

// Whether the encounter can start, for each minute.
pub fn chances(quest: Quest, everyone: [Diary]) -> List<Bool> {
  if absence(quest, everyone) is not none { return List.filled(1440, false) }
  met = List.filled_by(1440, minute => is_met(quest, everyone, minute))
  two_days = met + met
  List.filled_by(1440, start => not two_days[start..start + quest.minutes].has(false))
}

fn outcome(quest: Quest, everyone: [Diary]) -> Outcome {
  if absence(quest, everyone) is some(obstacle) { return :impossible(obstacle) }
  in_company = Quest { ..quest, is_alone: false }
  if meetings(Quest { ..in_company, alertness: :either }, everyone).is_empty() {
    return :impossible(:never_meet)
  }

  if meetings(in_company, everyone).is_empty() { return :impossible(:wrong_alertness) }
  met = meetings(quest, everyone)
  longest = met.map(span => span.length).max() else return :impossible(:never_alone)
  if longest < quest.minutes { return :impossible(:too_short(longest)) }

  today = chances(quest, everyone)
  two_days = today + today
  var worst = Wait { from: 0, minutes: 0 }
  for from in 0..1440 {
    minutes = two_days[from..].find(true) else panic("a player waits for ever")
    if minutes > worst.minutes { worst = Wait { from, minutes } }
  }

  :possible(met.filter(span => span.length >= quest.minutes), worst)
}

fn staffing(shop: Id, hours: Span, everyone: [Diary]) -> Staffing {
  at_work = Stop { place: shop, activity: :work }
  is_staffed = List.filled_by(1440, minute => everyone.any(diary => diary.seen[minute] == at_work))
  var is_open = List.filled(1440, false)
  for step in 0..hours.length { is_open[(hours.start + step) % 1440] = true }
  Staffing {
    staffed: times_when(minute => is_staffed[minute]),
    gaps: times_when(minute => is_open[minute] and not is_staffed[minute]),
  }
}

pub fn forecast(sketch: Sketch, holding: Combination) -> Forecast {
  everyone = diaries(sketch, holding)
  Forecast {
    holding,
    outcomes: sketch.quests.map(quest => outcome(quest, everyone)),
    shops: sketch.places.filter_map(place => Shop {
      place: place.id,
      staffing: staffing(place.id, try place.hours, everyone),
    }),
    misses: everyone.flat_map(diary => diary.misses()),
  }
}

pub fn flaws(sketch: Sketch, forecasts: [Forecast]) -> Map<Flaw, List<Combination>> {
  var listed = Map<Flaw, List<Combination>>()
  for found in forecasts {
    var flaws = found.misses.map(miss => Flaw.missed(miss.person, miss.span))
    for index, quest in sketch.quests {
      if found.outcomes[index] is :impossible(why) { flaws.push(:impossible(quest.id, why)) }
      if found.outcomes[index] is :possible(_, wait) and quest.wait_limit is some(limit) {
        if limit + 1 <= wait.minutes { flaws.push(:long_wait(quest.id, limit)) }
      }
    }

    for shop in found.shops {
      if shop.staffing.gaps.size > 0 { flaws.push(:unstaffed(shop.place, shop.staffing.gaps)) }
    }

    for flaw in flaws { listed.get_or_insert(flaw, []).push(found.holding) }
  }

  listed
}

// Strikes out the days that each rule forbids.
pub fn possible_days(sketch: Sketch) -> List<Combination> {
  var days = combinations(sketch)
  for rule in sketch.rules {
    days.retain(holding => match (rule.bond, holding.has(rule.condition), holding.has(rule.other)) {
      (:never_with, true, true) | (:only_with, true, false) => false
      else => true
    })
  }

  days
}

pub fn is_offered(quest: Quest, holding: Combination) -> Bool {
  holding.count(id => quest.needs.has(id)) == quest.needs.size
    and holding.count(id => quest.rules_out.has(id)) == 0
}

pub fn excuse(sketch: Sketch, flaw: Flaw, holding: Combination) -> Excuse? {
  if not possible_days(sketch).has(holding) { return :cannot_happen }
  for quest in sketch.quests {
    if flaw is :impossible(id, _) | :long_wait(id, _)
        and id == quest.id
        and not is_offered(quest, holding) {
      return :not_on_offer
    }
  }

  for shop in sketch.places {
    closings = holding.count(id => shop.closed_in.has(id))
    if flaw is :unstaffed(id, _) and id == shop.id and closings > 0 { return :closed }
  }

  none
}

pub fn contradictions(sketch: Sketch) -> List<Contradiction> {
  var unseen = sketch.conditions, unoffered = sketch.quests
  for holding in possible_days(sketch) {
    unseen.retain(id => not holding.has(id))
    unoffered.retain(quest => not is_offered(quest, holding))
  }

  unseen.map(id => Contradiction.never_holds(id))
    + unoffered.map(quest => Contradiction.never_offered(quest.id))
}
