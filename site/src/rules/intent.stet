// What the designer's settings say of a combination. Nothing that works out a day looks at them.
import ./parts { Id, Place, Quest, Rule }
import ./plan { Combination }
import ./survey
import ./town { Town }

// The first rule that the combination breaks.
pub fn broken_rule(town: Town, holding: Combination) -> Rule? {
  claim (result is none) == can_happen(town, holding)
  claim if result is some(rule) { town.rules.has(rule) and not is_kept(rule, holding) }

  town.rules.first_where(rule => breaks(holding, rule))
}

fn breaks(holding: Combination, rule: Rule) -> Bool {
  holding.has(rule.condition) and holding.has(rule.other) == (rule.bond == :never_with)
}

spec fn is_kept(rule: Rule, holding: Combination) -> Bool {
  match rule.bond {
    :never_with => not (holding.has(rule.condition) and holding.has(rule.other))
    :only_with => if holding.has(rule.condition) { holding.has(rule.other) }
  }
}

pub fn can_happen(town: Town, holding: Combination) -> Bool {
  claim result == every rule in town.rules { is_kept(rule, holding) }

  // No rules can leave a town without a day.
  claim if holding.is_empty() { result }

  not town.rules.any(rule => breaks(holding, rule))
}

pub fn possible_days(town: Town) -> List<Combination> {
  claim every holding: Combination {
    result.has(holding)
      == (survey.is_combination(holding, town.conditions.map(condition => condition.id))
        and can_happen(town, holding))
  }

  claim result.all_distinct(holding => holding)

  survey.combinations(town.conditions.map(it => it.id)).filter(holding => can_happen(town, holding))
}

pub fn is_on_offer(quest: Quest, holding: Combination) -> Bool {
  claim result == every id: Id {
    if holding.has(id) { not quest.rules_out.has(id) } else { not quest.needs.has(id) }
  }

  quest.needs.all(id => holding.has(id)) and not quest.rules_out.any(id => holding.has(id))
}

pub fn is_closed(shop: Place, holding: Combination) -> Bool {
  claim result == any id in holding { shop.closed_in.has(id) }

  shop.closed_in.any(id => holding.has(id))
}

// Why a flaw is set aside.
pub table Excuse | label: Str {
  cannot_happen  | "Can't happen"
  not_on_offer   | "Not on offer"
  closed         | "Closed"
}

// The excuses that any flaw has on this day. These three lists are all that decides why a flaw is
// set aside. A row is marked with the whole of its list, and Problems gives just the first.
pub fn day_excuses(town: Town, holding: Combination) -> List<Excuse> {
  if can_happen(town, holding) { [] } else { [:cannot_happen] }
}

pub fn quest_excuses(town: Town, quest: Quest, holding: Combination) -> List<Excuse> {
  claim result.has(:cannot_happen) == not can_happen(town, holding)
  claim result.has(:not_on_offer) == not is_on_offer(quest, holding)

  var excuses = day_excuses(town, holding)
  if not is_on_offer(quest, holding) { excuses.push(:not_on_offer) }
  excuses
}

pub fn shop_excuses(town: Town, shop: Place, holding: Combination) -> List<Excuse> {
  claim result.has(:cannot_happen) == not can_happen(town, holding)
  claim result.has(:closed) == is_closed(shop, holding)

  var excuses = day_excuses(town, holding)
  if is_closed(shop, holding) { excuses.push(:closed) }
  excuses
}

// Settings that leave no day for something. It's a problem whatever else is set.
pub type Contradiction = never_holds(condition: Id) | never_offered(quest: Id)

pub fn contradictions(town: Town) -> List<Contradiction> {
  claim every id: Id {
    result.has(:never_holds(id))
      == (town.conditions.any(it => it.id == id)
        and not possible_days(town).any(holding => holding.has(id)))
  }

  claim every id: Id {
    result.has(:never_offered(id)) == any quest in town.quests {
      quest.id == id and not possible_days(town).any(holding => is_on_offer(quest, holding))
    }
  }

  days = possible_days(town)
  unseen = town.conditions.filter(it => not days.any(holding => holding.has(it.id)))
  unoffered = town.quests.filter(quest => not days.any(holding => is_on_offer(quest, holding)))
  unseen.map(it => Contradiction.never_holds(it.id))
    + unoffered.map(it => Contradiction.never_offered(it.id))
}
