// Which of a town's flaws are problems, and which are set aside.
import ./findings { Finding, Flaw, exceeded_limit, lists }
import ./intent { Excuse, can_happen, is_closed, is_on_offer }
import ./parts { Quest }
import ./plan { Combination }
import ./survey { Forecast }
import ./town { Town }

// The first of the excuses that mark the flaw's row. It's none if the flaw is a problem on this
// day.
pub fn excuse_for(town: Town, flaw: Flaw, holding: Combination) -> Excuse? {
  claim (result == :cannot_happen) == not can_happen(town, holding)
  claim (result == :not_on_offer)
    == (can_happen(town, holding)
      and flaw is :impossible(id, _) | :long_wait(id, _)
      and town.quests.any(quest => quest.id == id and not is_on_offer(quest, holding)))
  claim (result == :closed)
    == (can_happen(town, holding)
      and flaw is :unstaffed(id, _)
      and town.places.any(shop => shop.id == id and is_closed(shop, holding)))

  excuses = match flaw {
    :impossible(id, _) | :long_wait(id, _) if town.quest(id) is some(quest) =>
      intent.quest_excuses(town, quest, holding)
    :unstaffed(id, _) if town.place(id) is some(shop) => intent.shop_excuses(town, shop, holding)
    else => intent.day_excuses(town, holding)
  }

  excuses.first()
}

pub fn problems(town: Town, flaws: [Finding]) -> List<Finding> { sift(town, flaws, none) }

pub fn set_aside(town: Town, flaws: [Finding], excuse: Excuse) -> List<Finding> {
  sift(town, flaws, excuse)
}

// Each flaw keeps just the combinations that have this excuse, and goes if that leaves none.
fn sift(town: Town, flaws: [Finding], wanted: Excuse?) -> List<Finding> {
  claim never panics
  claim terminates
  claim every flaw: Flaw {
    every holding: Combination {
      lists(result, flaw, holding)
        == (lists(flaws, flaw, holding) and excuse_for(town, flaw, holding) == wanted)
    }
  }

  claim if flaws.all_distinct(it => it.flaw) { result.all_distinct(it => it.flaw) }
  claim if flaws.all(it => it.can_be_counted(town)) { result.all(it => it.can_be_counted(town)) }

  narrowed = flaws.map(finding => Finding {
    ..finding,
    combinations: finding.combinations.filter(
      holding => excuse_for(town, finding.flaw, holding) == wanted
    ),
  })

  narrowed.filter(finding => not finding.combinations.is_empty())
}

// How a quest fares on the `days` that can happen and have it on offer.
pub data Tally { days: Int, dead_ends: Int, long_waits: Int, worst_wait: Int? }

// The quest is the one at this position in the town.
pub fn tally(town: Town, forecasts: [Forecast], index: Size) -> Tally {
  require index < town.quests.size and every found in forecasts { index < found.outcomes.size }

  // Only problems are counted.
  claim result.dead_ends == forecasts.count(
    found => found.outcomes[index] is :impossible(obstacle)
      and excuse_for(town, :impossible(town.quests[index].id, obstacle), found.holding) is none
  )
  claim result.long_waits == forecasts.count(
    found => exceeded_limit(town.quests[index], found.outcomes[index]) is some(limit)
      and excuse_for(town, :long_wait(town.quests[index].id, limit), found.holding) is none
  )

  quest = town.quests[index]
  days = forecasts.map(found => found.holding).filter(holding => counts(town, quest, holding))
  Tally {
    days: days.size,
    dead_ends: survey.dead_ends(forecasts, index).count(holding => counts(town, quest, holding)),
    long_waits: forecasts.count(
      found => exceeded_limit(quest, found.outcomes[index]) is not none
        and counts(town, quest, found.holding)
    ),
    worst_wait: survey.worst_wait(forecasts, index, days),
  }
}

fn counts(town: Town, quest: Quest, holding: Combination) -> Bool {
  intent.quest_excuses(town, quest, holding).is_empty()
}
