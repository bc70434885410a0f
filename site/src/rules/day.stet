// A person's day as it really goes, which is their plan with the walks put in.
import ./clock { Minute, Span, day_length, previous, until }
import ./dividing { divide }
import ./marks
import ./parts { Block, Id }
import ./plan { Combination, Plan, Stop }
import ./town { Town }
import ./walking { Backlog, Walks, never_arrives }

type Goals = List<Id> where it.size == day_length

spec fn are_goals_of(goals: Goals, stops: Plan) -> Bool {
  every now: Minute {
    goals[now] == (stops[now].place else goals[(now + 1) % day_length])
  }
}

// Each list has an item for every minute, and is worked out from the one above it.
pub type Day {
  pub readonly person: Id,
  // What their blocks ask of them, as if walks took no time. A stop has no place while they're
  // away.
  pub readonly stops: Plan,
  // The place that they're at or making for. That's the stop's, or while they're away the one that
  // they'll come back to, since time away only hides a walk.
  pub readonly goals: Goals,
  // A walk falls due wherever the goal changes.
  pub readonly walks: Walks,
  // They're between places for as long as any walking is left to do.
  pub readonly backlog: Backlog,
}
  claim are_goals_of(@goals, @stops)
  // Every change of place has its walk, and that takes its full time.
  claim every now: Minute { (@walks[now] > 0) == (@goals[now] != @goals[previous(now)]) }
  claim every start: Minute {
    every now: Minute {
      if until(start, now) < @walks[start] { @backlog[now] > 0 }
    }
  }
  // Nobody is between places for any longer than that, if they arrive at all.
  claim if not never_arrives(@walks) { @backlog.count(left => left > 0) == @walks.sum() }
  // A walk begins when it's due, or as soon as the one before it is over.
  claim if never_arrives(@walks) {
    @backlog.all(left => left > 0)
  } else {
    every now: Minute {
      @backlog[now] == max(@backlog[previous(now)] - 1, 0) + @walks[now]
    }
  }

// Whether that's how long it takes to get from one of the town's places to another.
spec fn is_walk(town: Town, from: Id, to: Id, minutes: Int) -> Bool {
  if from == to { return minutes == 0 }
  any start in town.places {
    any end in town.places {
      start.id == from and end.id == to and walking.takes(start.at, end.at, town.crossing, minutes)
    }
  }
}

// The day follows its person's blocks under these conditions, and its walks follow the map.
pub spec fn is_lived_in(day: Day, town: Town, holding: Combination) -> Bool {
  plan.is_in_town(town.blocks, day.person, holding)
    and plan.is_plan_of(day.stops, town.blocks, day.person, holding)
    and every now: Minute {
      is_walk(town, day.goals[previous(now)], day.goals[now], day.walks[now])
    }
}

// It's none for someone who's out of town.
pub fn day_of(town: Town, person: Id, holding: Combination) -> Day? {
  claim (result is not none) == plan.is_in_town(town.blocks, person, holding)
  claim if result is some(day) { day.person == person and is_lived_in(day, town, holding) }

  stops = try plan.plan_for(town.blocks, person, holding)
  goals = goals_of(stops)
  prove every now: Minute { town.place(goals[now]) is not none }
  walks: Walks =
    List.filled_by(day_length, now => walk_between(town, goals[previous(now)], goals[now]))
  Day { person, stops, goals, backlog: walking.backlog(walks), walks }
}

fn goals_of(stops: Plan) -> Goals {
  claim are_goals_of(result, stops)
  claim every now: Minute {
    any then: Minute { stops[then].place == result[now] }
  }

  // Late in the evening, their next place is the first of tomorrow.
  first_back = stops.find_where(stop => stop.place is not none) else panic("they're out of town")
  first = stops[first_back].place else panic("they aren't back")
  var goals = List.filled(day_length, first), next = first
  for now in reverse 0..day_length {
    invariant next == goals[now % day_length] and goals[0] == first
    invariant if now <= first_back { next == first }
    invariant every done: Minute {
      if done >= now {
        goals[done] == (stops[done].place else goals[(done + 1) % day_length])
      }
    }

    next = stops[now].place else next
    goals[now] = next
  }

  goals
}

// The days of everyone who's in town.
pub fn days_of(town: Town, holding: Combination) -> List<Day> {
  claim every person: Id {
    result.any(day => day.person == person) == plan.is_in_town(town.blocks, person, holding)
  }

  claim every day in result { is_lived_in(day, town, holding) }

  // Nobody has two days, and so nobody is in two places at once.
  claim result.all_distinct(day => day.person)

  var days = List<Day>()
  for index, person in town.people {
    invariant every earlier in town.people[..index] {
      if plan.is_in_town(town.blocks, earlier.id, holding) {
        days.any(day => day.person == earlier.id)
      }
    }

    invariant every day in days {
      town.people[..index].any(earlier => earlier.id == day.person)
    }

    if day_of(town, person.id, holding) is some(day) { days.push(day) }
  }

  days
}

pub fn walk_between(town: Town, from: Id, to: Id) -> walking.WalkLength {
  claim (result == 0) == (from == to)
  claim is_walk(town, from, to, result)

  if from == to { return 0 }
  start = town.place(from)?.at else panic("a walk starts nowhere")
  end = town.place(to)?.at else panic("a walk ends nowhere")
  walking.minutes_between(start, end, town.crossing)
}

pub fn Day.is_away(self, minute: Minute) -> Bool {
  claim result == (@stops[minute].place is none)

  @stops[minute].place is none
}

// Whether they're on the road, which they never are while they're away.
pub fn Day.is_walking(self, minute: Minute) -> Bool {
  @backlog[minute] > 0 and not @is_away(minute)
}

pub fn Day.minutes_on_the_road(self) -> Int { marks.mark(now => @is_walking(now)).count(it => it) }

// Where they are and what they're doing. Someone who's walking is at neither end.
pub fn Day.presence(self, minute: Minute) -> Stop? {
  claim result == if @is_walking(minute) { none } else { some(@stops[minute]) }

  if @is_walking(minute) { return none }
  @stops[minute]
}

pub fn Day.is_at(self, place: Id, minute: Minute) -> Bool {
  claim result == (@presence(minute)?.place == place)

  // This order is for speed. Checking a town asks this of everyone at every minute, and most of
  // them are somewhere else.
  @stops[minute].place == place and not @is_walking(minute)
}

pub proof fn a_walker_is_at_neither_end(day: Day, start: Minute, now: Minute, place: Id) {
  claim if until(start, now) < day.walks[start] { not day.is_at(place, now) }
}

// The harm would be someone who's seen at one place and then at another, sooner than they could
// walk it. If their blocks name a third place in between, they make other walks than this one.
pub proof fn nobody_outruns_a_walk(
  town: Town,
  holding: Combination,
  day: Day,
  from: Id,
  to: Id,
  seen: Minute,
  seen_again: Minute,
) {
  require is_lived_in(day, town, holding) and from != to
  require day.is_at(from, seen) and day.is_at(to, seen_again)
  require has_no_detour(day, from, to, seen, seen_again)
  claim any minutes: walking.WalkLength {
    is_walk(town, from, to, minutes) and minutes < until(seen, seen_again)
  }

  a_walk_falls_due(day, from, to, seen, seen_again)
}

spec fn has_no_detour(day: Day, from: Id, to: Id, start: Minute, end: Minute) -> Bool {
  every minute: Minute {
    if until(start, minute) < until(start, end) and day.stops[minute].place is some(place) {
      place == from or place == to
    }
  }
}

// Going back from a minute when they're making for `to` leads to the one when they left `from`.
proof fn a_walk_falls_due(day: Day, from: Id, to: Id, start: Minute, now: Minute) {
  require from != to and day.goals[start] == from and day.goals[now] == to
  require has_no_detour(day, from, to, start, now)
  claim any due: Minute {
    until(due, now) < until(start, now)
      and day.goals[previous(due)] == from
      and day.goals[due] == to
  }

  decreases until(start, now)

  if day.goals[previous(now)] == to { a_walk_falls_due(day, from, to, start, previous(now)) }
}

// Someone who sets off on time, and has no other walk yet, is there as soon as this one is over.
pub proof fn a_walker_arrives(day: Day, start: Minute, now: Minute) {
  require not never_arrives(day.walks) and day.backlog[previous(start)] <= 1
  require every other: Minute {
    if 0 < until(start, other) <= until(start, now) { day.walks[other] == 0 }
  }

  claim day.backlog[now] == max(day.walks[start] - until(start, now), 0)
  claim day.goals[now] == day.goals[start]
  claim day.is_at(day.goals[start], now)
    == (until(start, now) >= day.walks[start] and not day.is_away(now))
  decreases until(start, now)

  if now != start { a_walker_arrives(day, start, previous(now)) }
}

// The harm would be someone who's counted at a place, or on the road, during their Away block.
pub proof fn nobody_is_anywhere_while_away(
  town: Town,
  holding: Combination,
  day: Day,
  block: Block,
  minute: Minute,
) {
  require is_lived_in(day, town, holding) and town.blocks.has(block) and block.activity == :away
  require plan.prevails(block, town.blocks, day.person, holding, minute)
  claim day.is_away(minute) and not day.is_walking(minute)
  claim every place: Id { not day.is_at(place, minute) }
}

// A walk that's due in a time away is due as that starts, and not later.
pub proof fn no_walk_is_due_later_in_a_time_away(day: Day, now: Minute) {
  claim if day.is_away(previous(now)) { day.walks[now] == 0 }
}

pub proof fn too_many_walks_never_end(day: Day, place: Id, now: Minute) {
  claim if never_arrives(day.walks) { not day.is_at(place, now) }
}

// A town that has no Away blocks hides no walk, and leaves nobody out of town who has any blocks.
pub proof fn nobody_is_away_without_an_away_block(town: Town, holding: Combination, person: Id) {
  require every block in town.blocks { block.activity != :away }
  claim if day_of(town, person, holding) returns found {
    match found {
      some(day) => every minute: Minute { not day.is_away(minute) }
      none => not plan.has_blocks(town.blocks, person, holding)
    }
  }
}

// A stretch of doing one thing in one place, of being away, or of walking if it has no stop.
pub data Leg { span: Span, stop: Stop? }

// The whole day, in order of when each leg starts.
pub fn Day.legs(self) -> List<Leg> {
  claim every minute: Minute { result.any(leg => leg.span.has(minute)) }
  claim every leg in result {
    every minute: Minute {
      if leg.span.has(minute) { leg.stop == @presence(minute) }
    }
  }

  spans = divide(now => @presence(now) != @presence(previous(now)))
  prove every span in spans {
    every minute: Minute {
      if span.has(minute) { @presence(minute) == @presence(span.start) }
    }
  } by {
    stays_present(self, span, minute)
  }

  spans.map(span => Leg { span, stop: @presence(span.start) })
}

// The span is the whole of one activity at one place, and they're on the road for all of it.
pub spec fn Day.misses(self, span: Span) -> Bool {
  stop = @stops[span.start]
  stop.activity is not none
    and @stops[previous(span.start)] != stop
    and @stops[span.end()] != stop
    and every minute: Minute {
      if span.has(minute) { @stops[minute] == stop and @is_walking(minute) }
    }
}

// The activities that they never get to, because they're still on the road in the last minute.
pub fn Day.missed(self) -> List<Span> {
  claim every span: Span { result.has(span) == @misses(span) }
  claim result.all_distinct(span => span.start)
  claim every span in result {
    every minute: Minute {
      if span.has(minute) { not @is_away(minute) }
    }
  }

  spans = divide(now => @stops[now] != @stops[previous(now)])
  prove every span in spans {
    @misses(span) == (@stops[span.start].activity is not none and @is_walking(previous(span.end())))
  } by {
    stays_put(self, span, previous(span.end()))
  }

  prove every span: Span {
    if @misses(span) { spans.has(span) }
  }

  spans.filter(
    span => @stops[span.start].activity is not none and @is_walking(previous(span.end()))
  )
}

// If their presence doesn't change within a span, it's the same throughout.
proof fn stays_present(day: Day, span: Span, minute: Minute) {
  require span.has(minute) and every now: Minute {
    if span.has(now) and now != span.start { day.presence(now) == day.presence(previous(now)) }
  }

  claim day.presence(minute) == day.presence(span.start)
  decreases until(span.start, minute)

  if minute != span.start { stays_present(day, span, previous(minute)) }
}

// If their stop doesn't change within a span, no other walk begins, so once they arrive they stay.
proof fn stays_put(day: Day, span: Span, minute: Minute) {
  require span.has(minute) and every now: Minute {
    if span.has(now) and now != span.start { day.stops[now] == day.stops[previous(now)] }
  }

  claim every earlier: Minute {
    if until(span.start, earlier) <= until(span.start, minute) {
      day.stops[earlier] == day.stops[span.start]
        and if day.is_walking(minute) { day.is_walking(earlier) }
    }
  }

  decreases until(span.start, minute)

  if minute != span.start { stays_put(day, span, previous(minute)) }
}

// A walk of `length` minutes, of which `done` are over.
pub data Progress { from: Id, to: Id, done: Int, length: Int }

// The walk that they're on. If they're running late, it's an earlier one than the latest that's
// due.
pub fn Day.progress(self, minute: Minute) -> Progress? {
  if not @is_walking(minute) { return none }
  var left = @backlog[minute], due = minute
  while left > @walks[due] {
    left -= @walks[due]
    due = previous(due)
  }

  length = @walks[due]
  (from, to) = @ends_of_walk(due)
  Progress { from, to, done: length - left, length }
}

// Where they're walking to in a walking leg's last minute. One that lasts all day has no last
// minute, so it goes by where they mean to be as the day ends.
pub fn Day.destination(self, leg: Span) -> Id {
  last = previous(leg.end())
  if leg.length == day_length { return @goals[last] }
  @progress(last)?.to else panic("they aren't walking")
}

// Where the walk that's due at this minute goes from, and to.
pub fn Day.ends_of_walk(self, due: Minute) -> (Id, Id) {
  require @walks[due] > 0

  (@goals[previous(due)], @goals[due])
}

// Whether they're away for all of the walk that's due at this minute, which begins once the walks
// before it are over. Someone who never arrives is further behind each day, so any of theirs may
// show.
pub fn Day.hides_walk(self, due: Minute) -> Bool {
  for passed in @backlog[due] - @walks[due]..@backlog[due] {
    if not @is_away(clock.wrap(due + passed)) { return false }
  }

  not never_arrives(@walks)
}
