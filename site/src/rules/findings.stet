// What a designer should look at, gathered from a survey of every combination.
import ./clock { Span }
import ./day
import ./encounter { Obstacle }
import ./parts { Id }
import ./plan { Combination }
import ./staffing
import ./survey { Forecast }
import ./town { Town }

part promises

pub type Flaw =
  | impossible(quest: Id, obstacle: Obstacle)
  | unstaffed(shop: Id, gaps: List<Span>)
  | missed(person: Id, span: Span)

// A flaw, and all the combinations under which it shows.
pub data Finding { flaw: Flaw, combinations: List<Combination> }

data Sighting { flaw: Flaw, holding: Combination }

spec fn shows(town: Town, found: Forecast, flaw: Flaw) -> Bool {
  require found.outcomes.size == town.quests.size

  match flaw {
    :impossible(id, obstacle) => any index, quest in town.quests {
      quest.id == id and found.outcomes[index] == :impossible(obstacle)
    }
    :unstaffed(id, gaps) => not gaps.is_empty()
      and found.shops.any(shop => shop.place == id and shop.staffing.gaps == gaps)
    :missed(person, span) => found.misses.any(miss => miss.person == person and miss.span == span)
  }
}

spec fn have_no_repeats(forecasts: [Forecast]) -> Bool {
  forecasts.all_distinct(found => found.holding) and forecasts.all(found => found.has_no_repeats())
}

pub spec fn lists(problems: [Finding], flaw: Flaw, holding: Combination) -> Bool {
  problems.any(finding => finding.flaw == flaw and finding.combinations.has(holding))
}

// Impossible encounters come first, since they're what can stop a player.
pub fn findings(town: Town, forecasts: [Forecast]) -> List<Finding> {
  require every found in forecasts { found.outcomes.size == town.quests.size }

  claim never panics
  claim terminates

  // Each flaw is listed with every combination that has it, and with no other.
  claim every flaw: Flaw {
    every holding: Combination {
      lists(result, flaw, holding)
        == any found in forecasts { found.holding == holding and shows(town, found, flaw) }
    }
  }

  claim result.all_distinct(finding => finding.flaw)
  claim every finding in result { not finding.combinations.is_empty() }
  claim if have_no_repeats(forecasts) {
    every finding in result { finding.combinations.all_distinct(holding => holding) }
  }

  group(sightings_in(town, forecasts)).sorted_by(finding => order(finding.flaw))
}

fn sightings_in(town: Town, forecasts: [Forecast]) -> List<Sighting> {
  require every found in forecasts { found.outcomes.size == town.quests.size }
  claim every seen in result {
    any found in forecasts {
      found.holding == seen.holding and shows(town, found, seen.flaw)
    }
  }

  claim every found in forecasts {
    every flaw: Flaw {
      if shows(town, found, flaw) {
        result.any(seen => seen.flaw == flaw and seen.holding == found.holding)
      }
    }
  }

  claim if have_no_repeats(forecasts) { result.all_distinct(seen => seen) }

  var sightings = List<Sighting>()
  for index, found in forecasts {
    invariant every seen in sightings {
      forecasts[..index].any(done => done.holding == seen.holding)
    }

    sightings.append(flaws_in(town, found).map(flaw => Sighting { flaw, holding: found.holding }))
  }

  sightings
}

fn group(sightings: [Sighting]) -> List<Finding> {
  claim every flaw: Flaw {
    every holding: Combination {
      lists(result, flaw, holding)
        == sightings.any(seen => seen.flaw == flaw and seen.holding == holding)
    }
  }

  claim result.all_distinct(finding => finding.flaw)
  claim every finding in result { not finding.combinations.is_empty() }
  claim if sightings.all_distinct(seen => seen) {
    every finding in result { finding.combinations.all_distinct(holding => holding) }
  }

  var flaws = List<Flaw>()
  for seen in sightings {
    if not flaws.has(seen.flaw) { flaws.push(seen.flaw) }
  }

  flaws.map(flaw => Finding {
    flaw,
    combinations: sightings.filter(seen => seen.flaw == flaw).map(seen => seen.holding),
  })
}

fn flaws_in(town: Town, found: Forecast) -> List<Flaw> {
  require found.outcomes.size == town.quests.size
  claim every flaw: Flaw { result.has(flaw) == shows(town, found, flaw) }
  claim if found.has_no_repeats() { result.all_distinct(flaw => flaw) }

  var flaws = List<Flaw>()
  for index, quest in town.quests {
    invariant flaws.all_distinct(flaw => flaw)

    if found.outcomes[index] is :impossible(obstacle) {
      flaws.push(:impossible(quest.id, obstacle))
    }
  }

  unstaffed = found.shops.filter(shop => not shop.staffing.gaps.is_empty())
  flaws
    + unstaffed.map(shop => Flaw.unstaffed(shop.place, shop.staffing.gaps))
    + found.misses.map(miss => Flaw.missed(miss.person, miss.span))
}

fn order(flaw: Flaw) -> (Int, Id) {
  match flaw {
    :impossible(quest, _) => (0, quest)
    :unstaffed(shop, _) => (1, shop)
    :missed(person, _) => (2, person)
  }
}

// It has some of the town's combinations, and none of them twice.
pub spec fn Finding.can_be_counted(self, town: Town) -> Bool {
  not @combinations.is_empty()
    and @combinations.all_distinct(holding => holding)
    and every holding in @combinations {
      survey.is_combination(holding, town.conditions.map(condition => condition.id))
    }
}

// A flaw shows exactly when all of `needs` hold, and none of `lacks` does.
pub data Cause { needs: List<Id>, lacks: List<Id> }

spec fn Cause.fits(self, holding: Combination) -> Bool {
  @needs.all(id => holding.has(id)) and not @lacks.any(id => holding.has(id))
}

// It's none if the combinations can't be summed up so simply.
pub fn Finding.cause(self, town: Town) -> Cause? {
  claim if @can_be_counted(town) and result is some(cause) {
    every holding: Combination {
      if survey.is_combination(holding, town.conditions.map(condition => condition.id)) {
        @combinations.has(holding) == cause.fits(holding)
      }
    }
  }

  ids = town.conditions.map(condition => condition.id)
  needs = ids.filter(id => @combinations.all(holding => holding.has(id)))
  lacks = ids.filter(id => not @combinations.any(holding => holding.has(id)))

  // The other conditions make no difference only if every mix of them is listed.
  if @combinations.size != 1 << (ids.size - needs.size - lacks.size) { return none }
  cause = Cause { needs, lacks }
  proof every_mix_is_listed(@combinations, ids, cause)
  cause
}

// Each combination is a different one of the mixes, so if there are as many, none is left out.
proof fn every_mix_is_listed(listed: [Combination], ids: [Id], cause: Cause) {
  require cause.needs == ids.filter(id => listed.all(holding => holding.has(id)))
  require cause.lacks == ids.filter(id => not listed.any(holding => holding.has(id)))
  require cause.needs.size + cause.lacks.size <= ids.size
  require listed.size == 1 << (ids.size - cause.needs.size - cause.lacks.size)

  spec is_sound = listed.all_distinct(holding => holding)
    and listed.all(holding => survey.is_combination(holding, ids))
  claim if is_sound {
    every holding in mixes(ids, cause) { listed.has(holding) }
  }

  if is_sound {
    prove every id in ids { not (cause.needs.has(id) and cause.lacks.has(id)) }
    prove ids.count(id => cause.needs.has(id)) == cause.needs.size
    prove ids.count(id => cause.lacks.has(id)) == cause.lacks.size
    prove mixes(ids, cause).size == listed.size
    prove every holding in listed { cause.fits(holding) }
    pigeonhole(listed, holding => holding, mixes(ids, cause))
  }
}

// The combinations of these conditions that fit the cause.
spec fn mixes(ids: [Id], cause: Cause) -> List<Combination> {
  claim result.size == 1 << ids.count(id => not cause.needs.has(id) and not cause.lacks.has(id))
  claim every holding: Combination {
    if cause.fits(holding) { result.has(ids.filter(id => holding.has(id))) }
  }

  last = ids.last() else return [[]]
  without_last = mixes(ids[..ids.size - 1], cause)
  with_last = without_last.map(holding => holding + [last])
  if cause.needs.has(last) { return with_last }
  if cause.lacks.has(last) { return without_last }
  without_last + with_last
}
