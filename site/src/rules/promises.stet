// What the list of problems promises, all the way from a town to the list that the page draws.
// Nothing calls the public lemmas. They're proved for every town and every choice of conditions.
part of findings

pub proof fn impossible_encounters_are_listed(town: Town, chosen: Set<Id>, index: Size) {
  require index < town.quests.size

  spec holding = survey.combination_of(town, chosen)
  spec quest = town.quests[index]
  claim if survey.survey(town) returns forecasts and findings(town, forecasts) returns problems {
    (any obstacle: Obstacle { lists(problems, :impossible(quest.id, obstacle), holding) })
      == not any start: clock.Minute {
        encounter.can_start(quest, day.days_of(town, holding), start)
      }
  }

  if survey.survey(town) returns forecasts
      and findings(town, forecasts) returns problems
      and forecasts.first_where(it => it.holding == holding) is some(found) {
    prove every obstacle: Obstacle {
      lists(problems, :impossible(quest.id, obstacle), holding)
        == (found.outcomes[index] == :impossible(obstacle))
    }

    if found.outcomes[index] is :impossible(obstacle) {
      prove lists(problems, :impossible(quest.id, obstacle), holding)
    }
  }
}

pub proof fn unstaffed_shops_are_listed(
  town: Town,
  chosen: Set<Id>,
  shop: parts.Place,
  gaps: List<Span>,
) {
  require town.places.has(shop)

  spec holding = survey.combination_of(town, chosen)
  claim if survey.survey(town) returns forecasts and findings(town, forecasts) returns problems {
    lists(problems, :unstaffed(shop.id, gaps), holding)
      == (not gaps.is_empty()
        and shop.hours is some(hours)
        and gaps == staffing.staffing_of(shop.id, hours, day.days_of(town, holding)).gaps)
  }

  if survey.survey(town) returns forecasts
      and findings(town, forecasts) returns problems
      and forecasts.first_where(it => it.holding == holding) is some(found) {
    prove lists(problems, :unstaffed(shop.id, gaps), holding)
      == shows(town, found, :unstaffed(shop.id, gaps))
    prove found.tells_of(town, day.days_of(town, holding))
    prove if shop.hours is not none {
      town.places.filter(place => place.hours is not none).has(shop)
    }
  }
}

pub proof fn missed_blocks_are_listed(town: Town, chosen: Set<Id>, person: Id, span: Span) {
  spec holding = survey.combination_of(town, chosen)
  claim if survey.survey(town) returns forecasts and findings(town, forecasts) returns problems {
    lists(problems, :missed(person, span), holding)
      == any lived in day.days_of(town, holding) { lived.person == person and lived.misses(span) }
  }

  if survey.survey(town) returns forecasts
      and findings(town, forecasts) returns problems
      and forecasts.first_where(it => it.holding == holding) is some(found) {
    prove lists(problems, :missed(person, span), holding)
      == found.misses.has(survey.Miss { person, span })
  }
}

// The page counts a problem's combinations.
pub proof fn combinations_can_be_counted(town: Town) {
  claim if survey.survey(town) returns forecasts and findings(town, forecasts) returns problems {
    every problem in problems { problem.can_be_counted(town) }
  }

  if survey.survey(town) returns forecasts and findings(town, forecasts) returns problems {
    prove every problem in problems {
      every holding in problem.combinations {
        lists(problems, problem.flaw, holding) and forecasts.any(found => found.holding == holding)
      }
    }
  }
}
