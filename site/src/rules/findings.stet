// What a designer should look at, gathered from a survey of every combination.
import ./clock { Span }
import ./encounter { Obstacle }
import ./parts { Id }
import ./plan { Combination }
import ./survey { Forecast }
import ./town { Town }

pub type Flaw =
  | impossible(quest: Id, obstacle: Obstacle)
  | unstaffed(shop: Id, gaps: List<Span>)
  | missed(person: Id, span: Span)

// A flaw, and all the combinations under which it shows.
pub data Finding { flaw: Flaw, combinations: List<Combination> }

data Sighting { flaw: Flaw, holding: Combination }

// Impossible encounters come first, since they're what can stop a player.
pub fn findings(town: Town, forecasts: [Forecast]) -> List<Finding> {
  require every found in forecasts { found.outcomes.size == town.quests.size }

  // Each flaw is listed with every combination that has it, and with no other.
  claim every found in forecasts {
    every flaw in flaws_in(town, found) {
      any finding in result {
        finding.flaw == flaw and finding.combinations.has(found.holding)
      }
    }
  }

  claim every finding in result {
    every holding in finding.combinations {
      any found in forecasts {
        found.holding == holding and flaws_in(town, found).has(finding.flaw)
      }
    }
  }

  sightings = forecasts.flat_map(found => flaws_in(town, found)
    .map(flaw => Sighting { flaw, holding: found.holding }))
  group(sightings).sorted_by(finding => order(finding.flaw))
}

fn group(sightings: [Sighting]) -> List<Finding> {
  claim every flaw: Flaw {
    every holding: Combination {
      result.any(finding => finding.flaw == flaw and finding.combinations.has(holding))
        == sightings.any(seen => seen.flaw == flaw and seen.holding == holding)
    }
  }

  var flaws = List<Flaw>()
  for seen in sightings {
    if not flaws.has(seen.flaw) { flaws.push(seen.flaw) }
  }

  flaws.map(flaw => Finding {
    flaw,
    combinations: sightings.filter(seen => seen.flaw == flaw).map(seen => seen.holding),
  })
}

fn flaws_in(town: Town, found: Forecast) -> List<Flaw> {
  require found.outcomes.size == town.quests.size
  claim every index, quest in town.quests {
    if found.outcomes[index] is :impossible(obstacle) {
      result.has(:impossible(quest.id, obstacle))
    }
  }

  var flaws = List<Flaw>()
  for index, quest in town.quests {
    if found.outcomes[index] is :impossible(obstacle) {
      flaws.push(:impossible(quest.id, obstacle))
    }
  }

  for shop in found.shops {
    if not shop.staffing.gaps.is_empty() { flaws.push(:unstaffed(shop.place, shop.staffing.gaps)) }
  }

  for miss in found.misses { flaws.push(:missed(miss.person, miss.span)) }
  flaws
}

fn order(flaw: Flaw) -> (Int, Id) {
  match flaw {
    :impossible(quest, _) => (0, quest)
    :unstaffed(shop, _) => (1, shop)
    :missed(person, _) => (2, person)
  }
}

// A flaw shows exactly when all of `needs` hold, and none of `lacks` does.
pub data Cause { needs: List<Id>, lacks: List<Id> }

// It's none if the combinations can't be summed up so simply.
pub fn Finding.cause(self, town: Town) -> Cause? {
  ids = town.conditions.map(condition => condition.id)
  needs = ids.filter(id => @combinations.all(holding => holding.has(id)))
  lacks = ids.filter(id => not @combinations.any(holding => holding.has(id)))

  // The other conditions make no difference only if every mix of them is listed.
  if @combinations.size != 1 << (ids.size - needs.size - lacks.size) { return none }
  Cause { needs, lacks }
}
