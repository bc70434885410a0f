import ./fixtures { fair, rain }

const war = 9
const ids: List<Id> = [rain, fair, war]

const days: List<Combination> = [
  [],
  [rain],
  [fair],
  [rain, fair],
  [war],
  [rain, war],
  [fair, war],
  [rain, fair, war],
]

fn days_with(cause: Cause, among: [Combination]) -> List<Combination> {
  among.filter(
    holding => cause.needs.all(id => holding.has(id)) and cause.lacks.all(id => not holding.has(id))
  )
}

// Those of the days whose bits are set.
fn some_of(among: [Combination], members: Int) -> List<Combination> {
  var chosen = List<Combination>()
  for index, holding in among {
    if ((members >> index) & 1) == 1 { chosen.push(holding) }
  }

  chosen
}

fn all_causes() -> List<Cause> {
  days.flat_map(needs => days.map(lacks => Cause { needs, lacks }))
}

test "every set of days under three conditions is summed up, if it can be" {
  for members in 1..256 {
    listed = some_of(days, members)
    expect cause_of(listed, days, ids)
      == all_causes().first_where(cause => days_with(cause, days) == listed)
  }
}

test "whichever days can happen, a summary is given if there is one, and has nothing to spare" {
  set_time_limit(120s)
  causes = all_causes()
  for possible in 1..256 {
    among = some_of(days, possible)
    for members in 1..1 << among.size {
      listed = some_of(among, members)
      given = cause_of(listed, among, ids)
      expect (given is not none) == causes.any(cause => days_with(cause, among) == listed)
      cause = given else continue
      expect days_with(cause, among) == listed
      for id in cause.needs + cause.lacks { expect days_with(cause.without(id), among) != listed }
    }
  }
}

test "a condition that the rules imply is left out" {
  apart = days.filter(holding => not (holding.has(fair) and holding.has(war)))
  expect cause_of([[rain, war]], apart, ids) == Cause { needs: [rain, war], lacks: [] }
  along = days.filter(holding => holding.has(rain) or not holding.has(fair))
  expect cause_of([[rain, fair], [rain, fair, war]], along, ids)
    == Cause { needs: [fair], lacks: [] }
}
