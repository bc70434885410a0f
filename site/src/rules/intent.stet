// What the designer's settings say of a combination. Nothing that works out a day looks at them.
import ./parts { Rule }
import ./plan { Combination }
import ./town { Town }

// The first rule that the combination breaks.
pub fn broken_rule(town: Town, holding: Combination) -> Rule? {
  claim (result is none) == can_happen(town, holding)
  claim if result is some(rule) { town.rules.has(rule) and not is_kept(rule, holding) }

  town.rules.first_where(rule => breaks(holding, rule))
}

fn breaks(holding: Combination, rule: Rule) -> Bool {
  holding.has(rule.condition) and holding.has(rule.other) == (rule.bond == :never_with)
}

spec fn is_kept(rule: Rule, holding: Combination) -> Bool {
  match rule.bond {
    :never_with => not (holding.has(rule.condition) and holding.has(rule.other))
    :only_with => if holding.has(rule.condition) { holding.has(rule.other) }
  }
}

pub fn can_happen(town: Town, holding: Combination) -> Bool {
  claim result == every rule in town.rules { is_kept(rule, holding) }

  // No rules can leave a town without a day.
  claim if holding.is_empty() { result }

  not town.rules.any(rule => breaks(holding, rule))
}
