import ./fixtures { ann, fair, hamlet, rain, span }
import ./parts { Condition }

const war = 9

const days: List<Combination> = [
  [],
  [rain],
  [fair],
  [rain, fair],
  [war],
  [rain, war],
  [fair, war],
  [rain, fair, war],
]

fn days_with(cause: Cause) -> List<Combination> {
  days.filter(
    holding => cause.needs.all(id => holding.has(id)) and cause.lacks.all(id => not holding.has(id))
  )
}

// The claim says that a cause is true, but not that one is given.
test "every set of days under three conditions is summed up, if it can be" {
  var town = hamlet()
  town.put_condition(Condition { id: war, name: "War", kind: :story })
  causes = days.flat_map(needs => days.map(lacks => Cause { needs, lacks }))
  for members in 1..256 {
    var combinations = List<Combination>()
    for index, holding in days {
      if ((members >> index) & 1) == 1 { combinations.push(holding) }
    }

    finding = Finding { flaw: :missed(ann, span("9-10")), combinations }
    expect finding.cause(town) == causes.first_where(cause => days_with(cause) == combinations)
  }
}
