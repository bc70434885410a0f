// Summing up a problem's combinations by the conditions that they have and lack.
import ./parts { Id }
import ./plan { Combination }

// A flaw shows exactly when all of `needs` hold, and none of `lacks` does.
pub data Cause { needs: List<Id>, lacks: List<Id> }

fn Cause.fits(self, holding: Combination) -> Bool {
  @needs.all(id => holding.has(id)) and not @lacks.any(id => holding.has(id))
}

fn Cause.without(self, id: Id) -> Cause {
  claim every other: Id {
    result.needs.has(other) == (other != id and @needs.has(other))
      and result.lacks.has(other) == (other != id and @lacks.has(other))
  }

  Cause { needs: @needs.filter(other => other != id), lacks: @lacks.filter(other => other != id) }
}

// Among these days, it fits the listed ones and no others. This doesn't call `fits`, which it
// checks.
spec fn picks_out(cause: Cause, listed: [Combination], days: [Combination]) -> Bool {
  every holding in days {
    listed.has(holding)
      == ((every id in cause.needs { holding.has(id) })
        and (every id in cause.lacks { not holding.has(id) }))
  }
}

spec fn fits_but_for(cause: Cause, spared: Id, holding: Combination) -> Bool {
  every id: Id {
    if id != spared {
      if holding.has(id) { not cause.lacks.has(id) } else { not cause.needs.has(id) }
    }
  }
}

// Tells the listed days from the rest of `days` by the conditions in `ids`. It's none if they can't
// be summed up so simply.
pub fn cause_of(listed: [Combination], days: [Combination], ids: [Id]) -> Cause? {
  claim if result is some(cause) { picks_out(cause, listed, days) }

  // It names no condition that it can do without.
  claim if result is some(cause) {
    every id: Id {
      if cause.needs.has(id) or cause.lacks.has(id) {
        ids.has(id) and not picks_out(cause.without(id), listed, days)
      }
    }
  }

  others = days.filter(holding => not listed.has(holding))
  needs = ids.filter(id => listed.all(holding => holding.has(id)))
  lacks = ids.filter(id => not listed.any(holding => holding.has(id)))
  var cause = Cause { needs, lacks }
  if others.any(holding => cause.fits(holding)) { return none }

  // Where either would do, "with Snow" reads better than "without Rain", so those go first.
  named = cause.lacks + cause.needs
  for index, id in named {
    invariant every holding in listed { cause.fits(holding) }
    invariant not others.any(holding => cause.fits(holding))
    invariant every kept in cause.needs + cause.lacks { named.has(kept) and ids.has(kept) }
    invariant every kept in named[..index] {
      if cause.needs.has(kept) or cause.lacks.has(kept) {
        others.any(holding => fits_but_for(cause, kept, holding))
      }
    }

    shorter = cause.without(id)
    prove every holding in others { shorter.fits(holding) == fits_but_for(cause, id, holding) }
    if not others.any(holding => shorter.fits(holding)) { cause = shorter }
  }

  cause
}
