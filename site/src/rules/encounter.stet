// When a quest's encounter can happen on one kind of day, and how long a player could wait for it.
import ./clock { Minute, Span, day_length, previous, until }
import ./day { Day }
import ./marks { Marks, Wait }
import ./parts { Alertness, Id, Quest }

// The first reason, in this order, why an encounter can't happen.
pub type Obstacle =
  | no_cast
  | out_of_town(person: Id)
  | never_meet
  | wrong_alertness
  | never_alone
  | too_short(longest: Int)

// An encounter has to start and finish inside one of its windows.
pub type Outcome = possible(windows: List<Span>, wait: Wait) | impossible(Obstacle)

table suits(alertness: Alertness, is_asleep: Bool) -> Bool {
  :awake  | true  => false
  :asleep | false => false
  _       | _     => true
}

// This place will do, the cast is all there, and so is nobody else if they have to be alone.
spec fn is_gathered_at(quest: Quest, days: [Day], place: Id, minute: Minute) -> Bool {
  (quest.place is none or quest.place == place)
    and (every person in quest.cast {
      any day in days {
        day.person == person and day.is_at(place, minute) and match quest.alertness {
          :awake => day.stops[minute].activity is not some(:sleep)
          :asleep => day.stops[minute].activity is some(:sleep)
          :either => true
        }
      }
    })
    and if quest.is_alone {
      every day in days {
        if day.is_at(place, minute) { quest.cast.has(day.person) }
      }
    }
}

spec fn is_gathered(quest: Quest, days: [Day], minute: Minute) -> Bool {
  not quest.cast.is_empty() and any place: Id { is_gathered_at(quest, days, place, minute) }
}

pub spec fn can_start(quest: Quest, days: [Day], start: Minute) -> Bool {
  every minute: Minute {
    if until(start, minute) < quest.minutes { is_gathered(quest, days, minute) }
  }
}

// `can_start` asks for some place at each minute, and this shows that it's always the same one.
pub proof fn an_encounter_stays_in_one_place(
  quest: Quest,
  days: [Day],
  from: Id,
  to: Id,
  minute: Minute,
) {
  require not quest.cast.is_empty() and days.all_distinct(day => day.person)
  claim if is_gathered_at(quest, days, from, previous(minute))
      and is_gathered_at(quest, days, to, minute) {
    from == to
  }
}

spec fn ever_gathers(quest: Quest, days: [Day]) -> Bool {
  any minute: Minute { is_gathered(quest, days, minute) }
}

spec fn gathers_for(quest: Quest, days: [Day], minutes: Int) -> Bool {
  any start: Minute {
    every minute: Minute {
      if until(start, minute) < minutes { is_gathered(quest, days, minute) }
    }
  }
}

// The reason is true, and it's the first that is.
pub spec fn is_reason(obstacle: Obstacle, quest: Quest, days: [Day]) -> Bool {
  in_company = Quest { ..quest, is_alone: false }
  in_any_state = Quest { ..in_company, alertness: :either }
  match obstacle {
    :no_cast => quest.cast.is_empty()
    :out_of_town(absent) => quest.cast.has(absent) and not days.any(day => day.person == absent)
    :never_meet => not quest.cast.is_empty()
      and quest.cast.all(id => days.any(day => day.person == id))
      and not ever_gathers(in_any_state, days)
    :wrong_alertness => ever_gathers(in_any_state, days) and not ever_gathers(in_company, days)
    :never_alone => ever_gathers(in_company, days) and not ever_gathers(quest, days)
    :too_short(longest) => 0 < longest < quest.minutes
      and gathers_for(quest, days, longest)
      and not gathers_for(quest, days, longest + 1)
  }
}

fn is_meeting_at(quest: Quest, cast: [Day], days: [Day], place: Id, minute: Minute) -> Bool {
  proved require cast == days.filter(day => quest.cast.has(day.person))
  claim result == is_gathered_at(quest, days, place, minute)

  if quest.place is some(wanted) and wanted != place { return false }
  for person in quest.cast {
    is_ready = cast.any(
      day => day.person == person
        and day.is_at(place, minute)
        and suits(quest.alertness, day.stops[minute].activity is some(:sleep))
    )
    if not is_ready { return false }
  }

  not (quest.is_alone
    and days.any(day => day.is_at(place, minute) and not quest.cast.has(day.person)))
}

fn gatherings(quest: Quest, days: [Day]) -> Marks {
  claim every minute: Minute { result[minute] == is_gathered(quest, days, minute) }

  // Finding the cast once saves searching the whole town for them at every minute.
  cast = days.filter(day => quest.cast.has(day.person))
  marks.mark(minute => is_meeting(quest, cast, days, minute))
}

fn is_meeting(quest: Quest, cast: [Day], days: [Day], minute: Minute) -> Bool {
  proved require cast == days.filter(day => quest.cast.has(day.person))
  claim result == is_gathered(quest, days, minute)

  lead = quest.cast.first() else return false
  cast.any(
    day => day.person == lead
      and day.stops[minute].place is some(place)
      and is_meeting_at(quest, cast, days, place, minute)
  )
}

pub fn outcome_of(quest: Quest, days: [Day]) -> Outcome {
  claim (result is :possible(_, _)) == any start: Minute { can_start(quest, days, start) }
  claim if result is :impossible(obstacle) { is_reason(obstacle, quest, days) }

  // No player waits longer than is reported, and one who comes at the worst time waits that long.
  claim if result is :possible(_, wait) {
    every now: Minute {
      any start: Minute {
        can_start(quest, days, start) and until(now, start) <= wait.minutes
      }
    }
  }

  claim if result is :possible(_, wait) {
    every start: Minute {
      if can_start(quest, days, start) { until(wait.from, start) >= wait.minutes }
    }
  }

  // Each window is long enough and has the cast gathered throughout.
  claim if result is :possible(windows, _) {
    every window in windows {
      window.length >= quest.minutes and every minute: Minute {
        if window.has(minute) { is_gathered(quest, days, minute) }
      }
    }
  }

  // An encounter can start exactly when all of it would fall inside one window.
  claim if result is :possible(windows, _) {
    every start: Minute {
      can_start(quest, days, start)
        == windows.any(window => window.covers(Span { start, length: quest.minutes }))
    }
  }

  // No window is cut short, at midnight or anywhere else, and none is listed twice.
  claim if result is :possible(windows, _) {
    marks.are_apart(windows) and every window in windows {
      window.length == day_length
        or not (is_gathered(quest, days, previous(window.start))
          or is_gathered(quest, days, window.end()))
    }
  }

  // A player is never sent to meet someone who's on the road, away or out of town.
  claim if result is :possible(windows, _) {
    every window in windows {
      every minute: Minute {
        every person in quest.cast {
          if window.has(minute) {
            days.any(
              day => day.person == person and not (day.is_walking(minute) or day.is_away(minute))
            )
          }
        }
      }
    }
  }

  gathered = gatherings(quest, days)
  match marks.longest_wait(marks.starts(gathered, quest.minutes)) {
    some(wait) =>
      :possible(marks.stretches(gathered).filter(span => span.length >= quest.minutes), wait)
    none => :impossible(obstacle_to(quest, days, gathered))
  }
}

// Asks for less and less, to find the demand that can't be met.
fn obstacle_to(quest: Quest, days: [Day], gathered: Marks) -> Obstacle {
  proved require every minute: Minute { gathered[minute] == is_gathered(quest, days, minute) }
  proved require not gathers_for(quest, days, quest.minutes)
  claim is_reason(result, quest, days)

  if quest.cast.is_empty() { return :no_cast }
  if quest.cast.first_where(id => not days.any(day => day.person == id)) is some(absent) {
    return :out_of_town(absent)
  }

  if marks.stretches(gathered).max_by(span => span.length) is some(best) {
    return :too_short(best.length)
  }

  in_company = Quest { ..quest, is_alone: false }
  if gatherings(in_company, days).has(true) { return :never_alone }
  if gatherings(Quest { ..in_company, alertness: :either }, days).has(true) {
    return :wrong_alertness
  }

  :never_meet
}

// Someone who's away might as well be out of town. They neither take part nor spoil being alone.
pub proof fn nobody_away_has_a_say(quest: Quest, days: [Day], minute: Minute) {
  claim is_gathered(quest, days, minute)
    == is_gathered(quest, days.filter(day => not day.is_away(minute)), minute)
}

// Windows and waits follow from when the cast is gathered, and no setting has a say in that.
pub proof fn settings_change_no_encounter(quest: Quest, days: [Day], minute: Minute) {
  spec plain = Quest { ..quest, needs: [], rules_out: [], wait_limit: none }
  claim is_gathered(quest, days, minute) == is_gathered(plain, days, minute)
  claim can_start(quest, days, minute) == can_start(plain, days, minute)
  claim if outcome_of(quest, days) returns with_settings
      and outcome_of(plain, days) returns without {
    match (with_settings, without) {
      (:possible(_, wait), :possible(_, plain_wait)) => wait.minutes == plain_wait.minutes
      (:impossible(_), :impossible(_)) => true
      else => false
    }
  }

  prove every start: Minute {
    can_start(quest, days, start) == can_start(plain, days, start)
  }
}
