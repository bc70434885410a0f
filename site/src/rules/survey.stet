// Every encounter and every shop, under every combination of the town's conditions.
import ./clock
import ./day { Day }
import ./encounter { Outcome }
import ./parts { Id, Quest }
import ./plan { Combination }
import ./staffing { Staffing }
import ./town { Town }

pub data Shop { key place: Id, staffing: Staffing }

// An activity that someone never gets to.
pub data Miss { person: Id, span: clock.Span }

// How the town fares under one combination. There's an outcome for each of its quests, in order.
pub data Forecast {
  holding: Combination,
  outcomes: List<Outcome>,
  shops: List<Shop>,
  misses: List<Miss>,
}

// The combination in which just these of the town's conditions hold.
pub fn combination_of(town: Town, chosen: Set<Id>) -> Combination {
  town.conditions.map(condition => condition.id).filter(id => chosen.has(id))
}

fn combinations(ids: [Id]) -> List<Combination> {
  claim every chosen: Set<Id> { result.has(ids.filter(id => chosen.has(id))) }

  last = ids.last() else return [[]]
  without_last = combinations(ids[..ids.size - 1])
  without_last + without_last.map(holding => holding + [last])
}

pub fn forecast(town: Town, holding: Combination, days: [Day]) -> Forecast {
  Forecast {
    holding,
    outcomes: town.quests.map(quest => encounter.outcome_of(quest, days)),
    shops: town.places.filter_map(place => {
      Shop { place: place.id, staffing: staffing.staffing_of(place.id, try place.hours, days) }
    }),
    misses: days.flat_map(lived => lived.missed().map(span => Miss { person: lived.person, span })),
  }
}

// The quests whose encounters there's time to finish, if they start at this minute.
pub fn Forecast.ready_at(self, town: Town, start: clock.Minute) -> List<Quest> {
  require @outcomes.size == town.quests.size
  claim every quest: Quest {
    result.has(quest) == any index, listed in town.quests {
      listed == quest
        and @outcomes[index] is :possible(windows, _)
        and windows.any(window => window.covers(clock.Span { start, length: quest.minutes }))
    }
  }

  var ready = List<Quest>()
  for index, quest in town.quests {
    :possible(windows, _) = @outcomes[index] else continue
    if windows.any(window => window.covers(clock.Span { start, length: quest.minutes })) {
      ready.push(quest)
    }
  }

  ready
}

pub proof fn ready_means_it_can_start(
  town: Town,
  holding: Combination,
  days: [Day],
  quest: Quest,
  start: clock.Minute,
) {
  claim if forecast(town, holding, days) returns found {
    found.ready_at(town, start).has(quest)
      == (town.quests.has(quest) and encounter.can_start(quest, days, start))
  }
}

pub fn survey(town: Town) -> List<Forecast> {
  // No combination is left out, and each is judged on its own days.
  claim every chosen: Set<Id> {
    result.any(found => found.holding == combination_of(town, chosen))
  }

  claim every found in result {
    found.outcomes.size == town.quests.size and every i, quest in town.quests {
      found.outcomes[i] == encounter.outcome_of(quest, day.days_of(town, found.holding))
    }
  }

  combinations(town.conditions.map(condition => condition.id))
    .map(holding => forecast(town, holding, day.days_of(town, holding)))
}

// The combinations under which the quest at this position in the town is impossible.
pub fn dead_ends(forecasts: [Forecast], quest: Size) -> List<Combination> {
  require every found in forecasts { quest < found.outcomes.size }
  claim every holding: Combination {
    result.has(holding) == any found in forecasts {
      found.holding == holding and found.outcomes[quest] is :impossible(_)
    }
  }

  forecasts.filter(found => found.outcomes[quest] is :impossible(_)).map(found => found.holding)
}

// A combination is reported exactly when the encounter can't start at any minute of its day.
pub proof fn every_dead_end_is_reported(town: Town, quest: Size, chosen: Set<Id>) {
  require quest < town.quests.size

  spec holding = combination_of(town, chosen)
  claim if survey(town) returns forecasts {
    dead_ends(forecasts, quest).has(holding) == not any start: clock.Minute {
      encounter.can_start(town.quests[quest], day.days_of(town, holding), start)
    }
  }
}
