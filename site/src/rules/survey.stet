// Every encounter and every shop, under every combination of the town's conditions.
import ./clock
import ./day { Day }
import ./encounter { Outcome }
import ./intent { is_on_offer }
import ./parts { Id, Quest }
import ./plan { Combination }
import ./staffing { Staffing }
import ./town { Town }

pub data Shop { key place: Id, staffing: Staffing }

// An activity that someone never gets to.
pub data Miss { person: Id, span: clock.Span }

// How the town fares under one combination. There's an outcome for each of its quests, in order.
pub data Forecast {
  holding: Combination,
  outcomes: List<Outcome>,
  shops: List<Shop>,
  misses: List<Miss>,
}

// Whether it's some of these conditions, each once and in their order.
pub spec fn is_combination(holding: Combination, ids: [Id]) -> Bool {
  holding == ids.filter(id => holding.has(id))
}

// The combination in which just these of the town's conditions hold.
pub fn combination_of(town: Town, chosen: Set<Id>) -> Combination {
  claim is_combination(result, town.conditions.map(condition => condition.id))
  claim every condition in town.conditions { result.has(condition.id) == chosen.has(condition.id) }

  town.conditions.map(condition => condition.id).filter(id => chosen.has(id))
}

pub fn combinations(ids: [Id]) -> List<Combination> {
  proved require ids.all_distinct(id => id)
  claim every chosen: Set<Id> { result.has(ids.filter(id => chosen.has(id))) }
  claim every chosen: List<Id> { result.has(ids.filter(id => chosen.has(id))) }
  claim every holding in result { is_combination(holding, ids) }
  claim result.all_distinct(holding => holding) and result.size == 1 << ids.size

  last = ids.last() else return [[]]
  others = ids[..ids.size - 1]
  without_last = combinations(others)
  prove not others.has(last)
  prove every holding in without_last { is_combination(holding + [last], ids) } by {
    filter_same(others, id => holding.has(id), id => (holding + [last]).has(id))
  }

  without_last + without_last.map(holding => holding + [last])
}

// The forecast has each quest, each shop and each missed block of these days, and nothing else.
pub spec fn Forecast.tells_of(self, town: Town, days: [Day]) -> Bool {
  stores = town.places.filter(place => place.hours is not none)
  @outcomes.size == town.quests.size
    and (every index, quest in town.quests {
      @outcomes[index] == encounter.outcome_of(quest, days)
    })
    and @shops.size == stores.size
    and (every index, store in stores {
      store.hours is some(hours)
        and @shops[index].place == store.id
        and @shops[index].staffing == staffing.staffing_of(store.id, hours, days)
    })
    and (every miss: Miss {
      @misses.has(miss)
        == any lived in days { lived.person == miss.person and lived.misses(miss.span) }
    })
}

pub spec fn Forecast.has_no_repeats(self) -> Bool {
  @shops.all_distinct(shop => shop.place) and @misses.all_distinct(miss => miss)
}

pub fn forecast(town: Town, holding: Combination, days: [Day]) -> Forecast {
  claim result.holding == holding and result.tells_of(town, days)
  claim if days.all_distinct(lived => lived.person) { result.has_no_repeats() }

  Forecast {
    holding,
    outcomes: town.quests.map(quest => encounter.outcome_of(quest, days)),
    shops: town.places.filter_map(place => {
      Shop { place: place.id, staffing: staffing.staffing_of(place.id, try place.hours, days) }
    }),
    misses: misses_in(days),
  }
}

fn misses_in(days: [Day]) -> List<Miss> {
  claim every miss: Miss {
    result.has(miss)
      == any lived in days { lived.person == miss.person and lived.misses(miss.span) }
  }

  claim if days.all_distinct(lived => lived.person) { result.all_distinct(miss => miss) }

  days.flat_map(lived => lived.missed().map(span => Miss { person: lived.person, span }))
}

// The quests on offer whose encounters there's time to finish, if they start at this minute.
pub fn Forecast.ready_at(self, town: Town, start: clock.Minute) -> List<Quest> {
  require @outcomes.size == town.quests.size
  claim every quest: Quest {
    result.has(quest) == any index, listed in town.quests {
      listed == quest
        and is_on_offer(quest, @holding)
        and @outcomes[index] is :possible(windows, _)
        and windows.any(window => window.covers(clock.Span { start, length: quest.minutes }))
    }
  }

  var ready = List<Quest>()
  for index, quest in town.quests {
    if not is_on_offer(quest, @holding) { continue }
    :possible(windows, _) = @outcomes[index] else continue
    if windows.any(window => window.covers(clock.Span { start, length: quest.minutes })) {
      ready.push(quest)
    }
  }

  ready
}

pub proof fn ready_means_it_can_start(
  town: Town,
  holding: Combination,
  days: [Day],
  quest: Quest,
  start: clock.Minute,
) {
  claim if forecast(town, holding, days) returns found {
    found.ready_at(town, start).has(quest)
      == (town.quests.has(quest)
        and is_on_offer(quest, holding)
        and encounter.can_start(quest, days, start))
  }
}

pub fn survey(town: Town) -> List<Forecast> {
  // The only recursion is that of `combinations`, which goes one level down for each condition.
  claim never panics except ["deep recursion"]
  claim terminates

  // No combination is left out.
  claim every chosen: Set<Id> {
    result.any(found => found.holding == combination_of(town, chosen))
  }

  // Each comes just once, with its conditions in the town's order.
  claim result.all_distinct(found => found.holding) and result.size == 1 << town.conditions.size
  claim every found in result {
    is_combination(found.holding, town.conditions.map(condition => condition.id))
  }

  // Each is judged on its own days.
  claim every found in result { found.has_no_repeats() }
  claim every found in result { found.tells_of(town, day.days_of(town, found.holding)) }

  all = combinations(town.conditions.map(condition => condition.id))

  // Without this step, the proof that none is left out takes a long search.
  prove every chosen: Set<Id> { all.has(combination_of(town, chosen)) }
  all.map(holding => forecast(town, holding, day.days_of(town, holding)))
}

// The combinations under which the quest at this position in the town is impossible. Its badge
// counts those that aren't set aside.
pub fn dead_ends(forecasts: [Forecast], quest: Size) -> List<Combination> {
  require every found in forecasts { quest < found.outcomes.size }
  claim every holding: Combination {
    result.has(holding) == any found in forecasts {
      found.holding == holding and found.outcomes[quest] is :impossible(_)
    }
  }

  claim result.size == forecasts.count(found => found.outcomes[quest] is :impossible(_))

  forecasts.filter(found => found.outcomes[quest] is :impossible(_)).map(found => found.holding)
}

// A combination is a dead end exactly when the encounter can't start at any minute of its day. That
// it's then reported is `impossible_encounters_are_listed`, in promises.stet.
pub proof fn dead_ends_are_the_days_with_no_start(town: Town, quest: Size, chosen: Set<Id>) {
  require quest < town.quests.size

  spec holding = combination_of(town, chosen)
  claim if survey(town) returns forecasts {
    dead_ends(forecasts, quest).has(holding) == not any start: clock.Minute {
      encounter.can_start(town.quests[quest], day.days_of(town, holding), start)
    }
  }
}

// The longest wait for the quest at this position under any of these combinations. It's none if
// the quest is impossible under them all.
pub fn worst_wait(forecasts: [Forecast], quest: Size, among: [Combination]) -> Int? {
  require every found in forecasts { quest < found.outcomes.size }
  claim every found in forecasts {
    if among.has(found.holding) and found.outcomes[quest] is :possible(_, wait) {
      result is some(worst) and wait.minutes <= worst
    }
  }

  claim if result is some(worst) {
    any found in forecasts {
      among.has(found.holding)
        and found.outcomes[quest] is :possible(_, wait)
        and wait.minutes == worst
    }
  }

  var waits = List<Int>()
  for index, found in forecasts {
    invariant every done in forecasts[..index] {
      if among.has(done.holding) and done.outcomes[quest] is :possible(_, wait) {
        waits.has(wait.minutes)
      }
    }

    :possible(_, wait) = found.outcomes[quest] else continue
    if among.has(found.holding) { waits.push(wait.minutes) }
  }

  waits.max()
}
