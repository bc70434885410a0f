// What's promised of a day's walks and of time away. Nothing calls the public lemmas. They're
// proved for every day.
part of day

pub proof fn a_walker_is_at_neither_end(day: Day, start: Minute, now: Minute, place: Id) {
  claim if until(start, now) < day.walks[start] { not day.is_at(place, now) }
}

// Someone who sets off on time, and has no other walk yet, is there as soon as this one is over.
pub proof fn a_walker_arrives(day: Day, start: Minute, now: Minute) {
  require not never_arrives(day.walks) and day.backlog[previous(start)] <= 1
  require every other: Minute {
    if 0 < until(start, other) <= until(start, now) { day.walks[other] == 0 }
  }

  claim day.backlog[now] == max(day.walks[start] - until(start, now), 0)
  claim day.goals[now] == day.goals[start]
  claim day.is_at(day.goals[start], now)
    == (until(start, now) >= day.walks[start] and not day.is_away(now))
  decreases until(start, now)

  if now != start { a_walker_arrives(day, start, previous(now)) }
}

pub proof fn too_many_walks_never_end(day: Day, place: Id, now: Minute) {
  claim if never_arrives(day.walks) { not day.is_at(place, now) }
}

// The harm would be someone who's seen at one place and then at another, sooner than they could
// walk it. If their blocks name a third place in between, they make other walks than this one.
pub proof fn nobody_outruns_a_walk(
  town: Town,
  holding: Combination,
  day: Day,
  from: Id,
  to: Id,
  seen: Minute,
  seen_again: Minute,
) {
  require is_lived_in(day, town, holding) and from != to
  require day.is_at(from, seen) and day.is_at(to, seen_again)
  require has_no_detour(day, from, to, seen, seen_again)
  claim any minutes: walking.WalkLength {
    is_walk(town, from, to, minutes) and minutes < until(seen, seen_again)
  }

  a_walk_falls_due(day, from, to, seen, seen_again)
}

spec fn has_no_detour(day: Day, from: Id, to: Id, start: Minute, end: Minute) -> Bool {
  every minute: Minute {
    if until(start, minute) < until(start, end) and day.stops[minute].place is some(place) {
      place == from or place == to
    }
  }
}

// Going back from a minute when they're making for `to` leads to the one when they left `from`.
proof fn a_walk_falls_due(day: Day, from: Id, to: Id, start: Minute, now: Minute) {
  require from != to and day.goals[start] == from and day.goals[now] == to
  require has_no_detour(day, from, to, start, now)
  claim any due: Minute {
    until(due, now) < until(start, now)
      and day.goals[previous(due)] == from
      and day.goals[due] == to
  }

  decreases until(start, now)

  if day.goals[previous(now)] == to { a_walk_falls_due(day, from, to, start, previous(now)) }
}

// The harm would be someone who's counted at a place, or on the road, during their Away block.
pub proof fn nobody_is_anywhere_while_away(
  town: Town,
  holding: Combination,
  day: Day,
  block: Block,
  minute: Minute,
) {
  require is_lived_in(day, town, holding) and town.blocks.has(block) and block.activity == :away
  require plan.prevails(block, town.blocks, day.person, holding, minute)
  claim day.is_away(minute) and not day.is_walking(minute)
  claim every place: Id { not day.is_at(place, minute) }
}

// A walk that's due in a time away is due as that starts, and not later.
pub proof fn no_walk_is_due_later_in_a_time_away(day: Day, now: Minute) {
  claim if day.is_away(previous(now)) { day.walks[now] == 0 }
}

// A town that has no Away blocks hides no walk, and anyone who has blocks on a day is in town on
// it.
pub proof fn nobody_is_away_without_an_away_block(town: Town, holding: Combination, person: Id) {
  require every block in town.blocks { block.activity != :away }
  claim if day_of(town, person, holding) returns found {
    match found {
      some(day) => every minute: Minute { not day.is_away(minute) }
      none => not plan.has_blocks(town.blocks, person, holding)
    }
  }
}
