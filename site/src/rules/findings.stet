// What a designer should look at, gathered from a survey of every combination.
import ./clock { Minute, Span }
import ./day
import ./encounter { Obstacle, Outcome }
import ./parts { Id, Quest }
import ./plan { Combination }
import ./staffing
import ./survey { Forecast }
import ./town { Town }

part promises

pub type Flaw =
  | impossible(quest: Id, obstacle: Obstacle)
  | long_wait(quest: Id, limit: Minute)
  | unstaffed(shop: Id, gaps: List<Span>)
  | missed(person: Id, span: Span)

// A flaw, and all the combinations under which it shows.
pub data Finding { flaw: Flaw, combinations: List<Combination> }

data Sighting { flaw: Flaw, holding: Combination }

spec fn shows(town: Town, found: Forecast, flaw: Flaw) -> Bool {
  require found.outcomes.size == town.quests.size

  match flaw {
    :impossible(id, obstacle) => any index, quest in town.quests {
      quest.id == id and found.outcomes[index] == :impossible(obstacle)
    }
    :long_wait(id, limit) => any index, quest in town.quests {
      quest.id == id
        and quest.wait_limit == limit
        and found.outcomes[index] is :possible(_, wait)
        and wait.minutes > limit
    }
    :unstaffed(id, gaps) => not gaps.is_empty()
      and found.shops.any(shop => shop.place == id and shop.staffing.gaps == gaps)
    :missed(person, span) => found.misses.any(miss => miss.person == person and miss.span == span)
  }
}

spec fn have_no_repeats(forecasts: [Forecast]) -> Bool {
  forecasts.all_distinct(found => found.holding) and forecasts.all(found => found.has_no_repeats())
}

pub spec fn lists(flaws: [Finding], flaw: Flaw, holding: Combination) -> Bool {
  flaws.any(finding => finding.flaw == flaw and finding.combinations.has(holding))
}

// Impossible encounters come first, since they're what can stop a player.
pub fn findings(town: Town, forecasts: [Forecast]) -> List<Finding> {
  require every found in forecasts { found.outcomes.size == town.quests.size }

  claim never panics
  claim terminates

  // Each flaw is listed with every combination that has it, and with no other.
  claim every flaw: Flaw {
    every holding: Combination {
      lists(result, flaw, holding)
        == any found in forecasts { found.holding == holding and shows(town, found, flaw) }
    }
  }

  claim result.all_distinct(finding => finding.flaw)
  claim every finding in result { not finding.combinations.is_empty() }
  claim if have_no_repeats(forecasts) {
    every finding in result { finding.combinations.all_distinct(holding => holding) }
  }

  group(sightings_in(town, forecasts)).sorted_by(finding => order(finding.flaw))
}

fn sightings_in(town: Town, forecasts: [Forecast]) -> List<Sighting> {
  require every found in forecasts { found.outcomes.size == town.quests.size }
  claim every seen in result {
    any found in forecasts {
      found.holding == seen.holding and shows(town, found, seen.flaw)
    }
  }

  claim every found in forecasts {
    every flaw: Flaw {
      if shows(town, found, flaw) {
        result.any(seen => seen.flaw == flaw and seen.holding == found.holding)
      }
    }
  }

  claim if have_no_repeats(forecasts) { result.all_distinct(seen => seen) }

  var sightings = List<Sighting>()
  for index, found in forecasts {
    invariant every seen in sightings {
      forecasts[..index].any(done => done.holding == seen.holding)
    }

    sightings.append(flaws_in(town, found).map(flaw => Sighting { flaw, holding: found.holding }))
  }

  sightings
}

fn group(sightings: [Sighting]) -> List<Finding> {
  claim every flaw: Flaw {
    every holding: Combination {
      lists(result, flaw, holding)
        == sightings.any(seen => seen.flaw == flaw and seen.holding == holding)
    }
  }

  claim result.all_distinct(finding => finding.flaw)
  claim every finding in result { not finding.combinations.is_empty() }
  claim if sightings.all_distinct(seen => seen) {
    every finding in result { finding.combinations.all_distinct(holding => holding) }
  }

  var flaws = List<Flaw>()
  for seen in sightings {
    if not flaws.has(seen.flaw) { flaws.push(seen.flaw) }
  }

  flaws.map(flaw => Finding {
    flaw,
    combinations: sightings.filter(seen => seen.flaw == flaw).map(seen => seen.holding),
  })
}

fn flaws_in(town: Town, found: Forecast) -> List<Flaw> {
  require found.outcomes.size == town.quests.size
  claim every flaw: Flaw { result.has(flaw) == shows(town, found, flaw) }
  claim if found.has_no_repeats() { result.all_distinct(flaw => flaw) }

  var flaws = List<Flaw>()
  for index, quest in town.quests {
    if found.outcomes[index] is :impossible(obstacle) {
      flaws.push(:impossible(quest.id, obstacle))
    } else if exceeded_limit(quest, found.outcomes[index]) is some(limit) {
      flaws.push(:long_wait(quest.id, limit))
    }
  }

  unstaffed = found.shops.filter(shop => not shop.staffing.gaps.is_empty())
  flaws
    + unstaffed.map(shop => Flaw.unstaffed(shop.place, shop.staffing.gaps))
    + found.misses.map(miss => Flaw.missed(miss.person, miss.span))
}

// The quest's limit, if a player could have to wait longer than that.
pub fn exceeded_limit(quest: Quest, outcome: Outcome) -> Minute? {
  :possible(_, wait) = outcome else return none
  limit = try quest.wait_limit
  if wait.minutes > limit { limit } else { none }
}

fn order(flaw: Flaw) -> (Int, Id) {
  match flaw {
    :impossible(quest, _) => (0, quest)
    :long_wait(quest, _) => (1, quest)
    :unstaffed(shop, _) => (2, shop)
    :missed(person, _) => (3, person)
  }
}

// It has some of the town's combinations, and none of them twice.
pub spec fn Finding.can_be_counted(self, town: Town) -> Bool {
  not @combinations.is_empty()
    and @combinations.all_distinct(holding => holding)
    and every holding in @combinations {
      survey.is_combination(holding, town.conditions.map(condition => condition.id))
    }
}
