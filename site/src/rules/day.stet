// A person's day as it really goes, which is their plan with the walks put in.
import ./clock { Minute, Span, day_length, previous, until }
import ./dividing
import ./marks
import ./parts { Block, Id }
import ./plan { Combination, Plan, Stop }
import ./town { Town }
import ./walking { Backlog, Walks, never_arrives }

part day/legs, day/missed, day/following, day/promises

type Goals = List<Id> where it.size == day_length

// Each list has an item for every minute, and is worked out from the one above it.
pub type Day {
  pub readonly person: Id,
  // What their blocks ask of them, as if walks took no time. A stop has no place while they're
  // away.
  pub readonly stops: Plan,
  // The place that they're at or making for. That's the stop's, or while they're away the one that
  // they'll come back to, since time away only hides a walk.
  pub readonly goals: Goals,
  // A walk falls due wherever the goal changes.
  pub readonly walks: Walks,
  // They're between places for as long as any walking is left to do.
  pub readonly backlog: Backlog,
}
  claim are_goals_of(@goals, @stops)
  // Every change of place has its walk, and that takes its full time.
  claim every now: Minute { (@walks[now] > 0) == (@goals[now] != @goals[previous(now)]) }
  claim every start: Minute {
    every now: Minute {
      if until(start, now) < @walks[start] { @backlog[now] > 0 }
    }
  }
  // Nobody is between places for any longer than that, if they arrive at all.
  claim if not never_arrives(@walks) { @backlog.count(left => left > 0) == @walks.sum() }
  // A walk begins when it's due, or as soon as the one before it is over.
  claim if never_arrives(@walks) {
    @backlog.all(left => left > 0)
  } else {
    every now: Minute {
      @backlog[now] == max(@backlog[previous(now)] - 1, 0) + @walks[now]
    }
  }

spec fn are_goals_of(goals: Goals, stops: Plan) -> Bool {
  every now: Minute {
    goals[now] == (stops[now].place else goals[(now + 1) % day_length])
  }
}

// Whether that's how long it takes to get from one of the town's places to another.
spec fn is_walk(town: Town, from: Id, to: Id, minutes: Int) -> Bool {
  if from == to { return minutes == 0 }
  any start in town.places {
    any end in town.places {
      start.id == from and end.id == to and walking.takes(start.at, end.at, town.crossing, minutes)
    }
  }
}

// The day follows its person's blocks under these conditions, and its walks follow the map.
pub spec fn is_lived_in(day: Day, town: Town, holding: Combination) -> Bool {
  plan.is_in_town(town.blocks, day.person, holding)
    and plan.is_plan_of(day.stops, town.blocks, day.person, holding)
    and every now: Minute {
      is_walk(town, day.goals[previous(now)], day.goals[now], day.walks[now])
    }
}

// The days of everyone who's in town.
pub fn days_of(town: Town, holding: Combination) -> List<Day> {
  claim every person: Id {
    result.any(day => day.person == person) == plan.is_in_town(town.blocks, person, holding)
  }

  claim every day in result { is_lived_in(day, town, holding) }

  // Nobody has two days, and so nobody is in two places at once.
  claim result.all_distinct(day => day.person)

  var days = List<Day>()
  for index, person in town.people {
    invariant every earlier in town.people[..index] {
      if plan.is_in_town(town.blocks, earlier.id, holding) {
        days.any(day => day.person == earlier.id)
      }
    }

    invariant every day in days {
      town.people[..index].any(earlier => earlier.id == day.person)
    }

    if day_of(town, person.id, holding) is some(day) { days.push(day) }
  }

  days
}

// It's none for someone who's out of town.
pub fn day_of(town: Town, person: Id, holding: Combination) -> Day? {
  claim (result is not none) == plan.is_in_town(town.blocks, person, holding)
  claim if result is some(day) { day.person == person and is_lived_in(day, town, holding) }

  stops = try plan.plan_for(town.blocks, person, holding)
  goals = goals_of(stops)
  prove every now: Minute { town.place(goals[now]) is not none }
  walks: Walks =
    List.filled_by(day_length, now => walk_between(town, goals[previous(now)], goals[now]))
  Day { person, stops, goals, backlog: walking.backlog(walks), walks }
}

fn goals_of(stops: Plan) -> Goals {
  claim are_goals_of(result, stops)
  claim every now: Minute {
    any then: Minute { stops[then].place == result[now] }
  }

  // Late in the evening, their next place is the first of tomorrow.
  first_back = stops.find_where(stop => stop.place is not none) else panic("they're out of town")
  first = stops[first_back].place else panic("they aren't back")
  var goals = List.filled(day_length, first), next = first
  for now in reverse 0..day_length {
    invariant next == goals[now % day_length] and goals[0] == first
    invariant if now <= first_back { next == first }
    invariant every done: Minute {
      if done >= now {
        goals[done] == (stops[done].place else goals[(done + 1) % day_length])
      }
    }

    next = stops[now].place else next
    goals[now] = next
  }

  goals
}

pub fn walk_between(town: Town, from: Id, to: Id) -> walking.WalkLength {
  claim (result == 0) == (from == to)
  claim is_walk(town, from, to, result)

  if from == to { return 0 }
  start = town.place(from)?.at else panic("a walk starts nowhere")
  end = town.place(to)?.at else panic("a walk ends nowhere")
  walking.minutes_between(start, end, town.crossing)
}

pub fn Day.is_away(self, minute: Minute) -> Bool {
  claim result == (@stops[minute].place is none)

  @stops[minute].place is none
}

// Whether they're on the road, which they never are while they're away.
pub fn Day.is_walking(self, minute: Minute) -> Bool {
  claim result == (@backlog[minute] > 0 and not @is_away(minute))

  // Calling `is_away` here makes an edit to a large town some 5% slower.
  @backlog[minute] > 0 and @stops[minute].place is not none
}

pub fn Day.minutes_on_the_road(self) -> Int { marks.mark(now => @is_walking(now)).count(it => it) }

// Where they are and what they're doing. Someone who's walking is at neither end.
pub fn Day.presence(self, minute: Minute) -> Stop? {
  claim result == if @is_walking(minute) { none } else { some(@stops[minute]) }

  if @is_walking(minute) { return none }
  @stops[minute]
}

pub fn Day.is_at(self, place: Id, minute: Minute) -> Bool {
  claim result == (@presence(minute)?.place == place)

  // This order is for speed. Checking a town asks this of everyone at every minute, and most of
  // them are somewhere else.
  @stops[minute].place == place and not @is_walking(minute)
}
