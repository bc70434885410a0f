import ./fixtures { fair, hamlet, rain }

const days: List<Combination> = [[], [rain], [fair], [rain, fair]]

fn days_under(rule: Rule) -> List<Combination> {
  var town = hamlet()
  town.add_rule(rule)
  days.filter(holding => can_happen(town, holding))
}

test "never with works both ways, and only with one way" {
  expect days_under(Rule { condition: rain, bond: :never_with, other: fair })
    == [[], [rain], [fair]]
  expect days_under(Rule { condition: fair, bond: :never_with, other: rain })
    == [[], [rain], [fair]]
  expect days_under(Rule { condition: rain, bond: :only_with, other: fair })
    == [[], [fair], [rain, fair]]
  expect days_under(Rule { condition: fair, bond: :only_with, other: rain })
    == [[], [rain], [rain, fair]]
}
