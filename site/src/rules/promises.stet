// What's promised of a town's flaws, all the way from the town to the lists that the page draws.
// Nothing calls the public lemmas. They're proved for every town and every choice of conditions.
part of findings

import ./triage
import ./intent

pub proof fn impossible_encounters_are_listed(town: Town, chosen: Set<Id>, index: Size) {
  require index < town.quests.size

  spec holding = survey.combination_of(town, chosen)
  spec quest = town.quests[index]
  claim if survey.survey(town) returns forecasts and findings(town, forecasts) returns flaws {
    (any obstacle: Obstacle { lists(flaws, :impossible(quest.id, obstacle), holding) })
      == not any start: clock.Minute {
        encounter.can_start(quest, day.days_of(town, holding), start)
      }
  }

  if survey.survey(town) returns forecasts
      and findings(town, forecasts) returns flaws
      and forecasts.first_where(it => it.holding == holding) is some(found) {
    prove every obstacle: Obstacle {
      lists(flaws, :impossible(quest.id, obstacle), holding)
        == (found.outcomes[index] == :impossible(obstacle))
    }

    if found.outcomes[index] is :impossible(obstacle) {
      prove lists(flaws, :impossible(quest.id, obstacle), holding)
    }
  }
}

// An impossible encounter has no wait, so it isn't listed for that too.
pub proof fn long_waits_are_listed(town: Town, chosen: Set<Id>, index: Size, limit: Minute) {
  require index < town.quests.size

  spec holding = survey.combination_of(town, chosen)
  spec quest = town.quests[index]
  claim if survey.survey(town) returns forecasts and findings(town, forecasts) returns flaws {
    lists(flaws, :long_wait(quest.id, limit), holding)
      == (quest.wait_limit == limit
        and encounter.outcome_of(quest, day.days_of(town, holding)) is :possible(_, wait)
        and wait.minutes > limit)
  }

  if survey.survey(town) returns forecasts
      and findings(town, forecasts) returns flaws
      and forecasts.first_where(it => it.holding == holding) is some(found) {
    prove lists(flaws, :long_wait(quest.id, limit), holding)
      == shows(town, found, :long_wait(quest.id, limit))
    prove found.tells_of(town, day.days_of(town, holding))
  }
}

pub proof fn unstaffed_shops_are_listed(
  town: Town,
  chosen: Set<Id>,
  shop: parts.Place,
  gaps: List<Span>,
) {
  require town.places.has(shop)

  spec holding = survey.combination_of(town, chosen)
  claim if survey.survey(town) returns forecasts and findings(town, forecasts) returns flaws {
    lists(flaws, :unstaffed(shop.id, gaps), holding)
      == (not gaps.is_empty()
        and shop.hours is some(hours)
        and gaps == staffing.staffing_of(shop.id, hours, day.days_of(town, holding)).gaps)
  }

  if survey.survey(town) returns forecasts
      and findings(town, forecasts) returns flaws
      and forecasts.first_where(it => it.holding == holding) is some(found) {
    prove lists(flaws, :unstaffed(shop.id, gaps), holding)
      == shows(town, found, :unstaffed(shop.id, gaps))
    prove found.tells_of(town, day.days_of(town, holding))
    prove if shop.hours is not none {
      town.places.filter(place => place.hours is not none).has(shop)
    }
  }
}

pub proof fn missed_blocks_are_listed(town: Town, chosen: Set<Id>, person: Id, span: Span) {
  spec holding = survey.combination_of(town, chosen)
  claim if survey.survey(town) returns forecasts and findings(town, forecasts) returns flaws {
    lists(flaws, :missed(person, span), holding)
      == any lived in day.days_of(town, holding) { lived.person == person and lived.misses(span) }
  }

  if survey.survey(town) returns forecasts
      and findings(town, forecasts) returns flaws
      and forecasts.first_where(it => it.holding == holding) is some(found) {
    prove lists(flaws, :missed(person, span), holding)
      == found.misses.has(survey.Miss { person, span })
  }
}

// The page counts each flaw's combinations.
pub proof fn combinations_can_be_counted(town: Town) {
  claim if survey.survey(town) returns forecasts and findings(town, forecasts) returns flaws {
    every finding in flaws { finding.can_be_counted(town) }
  }

  if survey.survey(town) returns forecasts and findings(town, forecasts) returns flaws {
    prove every finding in flaws {
      every holding in finding.combinations {
        lists(flaws, finding.flaw, holding) and forecasts.any(found => found.holding == holding)
      }
    }
  }
}

// Under each combination, a flaw is in just one list: the problems, or what's set aside for one
// reason. Nothing else is in any of them.
pub proof fn every_flaw_is_listed_once(
  town: Town,
  flaws: [Finding],
  flaw: Flaw,
  holding: Combination,
) {
  spec is_problem = lists(triage.problems(town, flaws), flaw, holding)
  claim lists(flaws, flaw, holding)
    == (is_problem
      or any excuse: intent.Excuse { lists(triage.set_aside(town, flaws, excuse), flaw, holding) })
  claim every excuse: intent.Excuse {
    if lists(triage.set_aside(town, flaws, excuse), flaw, holding) {
      not is_problem and triage.excuse_for(town, flaw, holding) == excuse
    }
  }
}

// The harm would be a dead end that a player can really meet, and that isn't among the problems.
pub proof fn no_real_dead_end_is_set_aside(town: Town, chosen: Set<Id>, index: Size) {
  require index < town.quests.size

  spec holding = survey.combination_of(town, chosen)
  spec quest = town.quests[index]
  spec is_dead_end = not any start: Minute {
    encounter.can_start(quest, day.days_of(town, holding), start)
  }

  claim if survey.survey(town) returns forecasts and findings(town, forecasts) returns flaws {
    (any obstacle: Obstacle {
      lists(triage.problems(town, flaws), :impossible(quest.id, obstacle), holding)
    }) == (is_dead_end and intent.can_happen(town, holding) and intent.is_on_offer(quest, holding))
  }

  impossible_encounters_are_listed(town, chosen, index)
}

// Until a designer sets something, every flaw is a problem.
pub proof fn nothing_is_set_aside_unasked(town: Town, flaw: Flaw, holding: Combination) {
  claim if town.rules.is_empty()
      and town.quests.all(quest => quest.needs.is_empty() and quest.rules_out.is_empty())
      and town.places.all(place => place.closed_in.is_empty()) {
    triage.excuse_for(town, flaw, holding) is none
  }
}
