// Where a person means to be at each minute, once their overrides are laid over their usual day.
import ./clock { Minute, day_length, wrap }
import ./marks
import ./painting { have_no_clash }
import ./parts { Activity, Block, Id }

// The conditions that hold, from the weakest to the strongest.
pub type Combination = List<Id>

// A stop that has no activity is free time, and one that has no place is time away.
pub data Stop { place: Id?, activity: Activity? }

pub type Plan = List<Stop> where it.size == day_length

type Layered = List<Stop?> where it.size == day_length

fn applies(block: Block, person: Id, holding: Combination) -> Bool {
  block.lane.person == person
    and if block.lane.condition is some(id) { holding.has(id) } else { true }
}

// Whether the person has any block on this kind of day, even an Away one.
pub fn has_blocks(blocks: [Block], person: Id, holding: Combination) -> Bool {
  claim result == any block in blocks { counts(block, person, holding) }

  blocks.any(block => applies(block, person, holding))
}

fn strength(block: Block, holding: Combination) -> Int {
  id = block.lane.condition else return -1
  holding.find(id) else -1
}

// Whether this is the stop of the strongest block at that minute, or none if there's no block.
spec fn is_on_top(stop: Stop?, blocks: [Block], holding: Combination, minute: Minute) -> Bool {
  if stop is none { return not blocks.any(block => block.span.has(minute)) }
  any block in blocks {
    block.span.has(minute)
      and stop == Stop { place: block.place, activity: block.activity }
      and every other in blocks {
        if other.span.has(minute) { strength(other, holding) <= strength(block, holding) }
      }
  }
}

fn layer(blocks: [Block], holding: Combination) -> Layered {
  claim every minute: Minute { is_on_top(result[minute], blocks, holding, minute) }

  stacked = blocks.sorted_by(block => strength(block, holding))
  List.filled_by(day_length, minute => top_stop(stacked, holding, minute))
}

fn top_stop(stacked: [Block], holding: Combination, minute: Minute) -> Stop? {
  proved require every upper in 0..stacked.size {
    every lower in 0..upper {
      strength(stacked[lower], holding) <= strength(stacked[upper], holding)
    }
  }

  claim is_on_top(result, stacked, holding, minute)

  top = stacked[try stacked.find_last_where(block => block.span.has(minute))]
  Stop { place: top.place, activity: top.activity }
}

// A gap is spent going to the next block's place and waiting there, or else away if that block is.
spec fn gap_before(next: Stop) -> Stop {
  if next.place is none { next } else { Stop { place: next.place, activity: none } }
}

fn fill_gaps(layered: Layered) -> Plan? {
  claim (result is none) == every minute: Minute { layered[minute] is none }
  claim if result is some(filled) {
    every minute: Minute {
      if layered[minute] is some(stop) {
        filled[minute] == stop
      } else {
        filled[minute] == gap_before(filled[(minute + 1) % day_length])
      }
    }
  }

  claim if result is some(filled) {
    every minute: Minute {
      any busy: Minute {
        layered[busy] is some(stop) and stop.place == filled[minute].place
      }
    }
  }

  is_busy = marks.mark(minute => layered[minute] is not none)
  if not is_busy.has(true) { return none }
  free_for = marks.minutes_until(is_busy, true)
  List.filled_by(day_length, minute => {
    next = layered[wrap(minute + free_for[minute])] else panic("a busy minute has no stop")
    if is_busy[minute] or next.place is none {
      next
    } else {
      Stop { place: next.place, activity: none }
    }
  })
}

// A block counts if it's in this person's usual day, or in their lane for a condition that holds.
// This and `overrides` don't call `applies` or `strength`, since they're what checks those.
spec fn counts(block: Block, person: Id, holding: Combination) -> Bool {
  block.lane.person == person
    and (block.lane.condition is none or any id in holding { block.lane.condition == id })
}

// A condition's block beats the usual day's, and that of any condition before it.
spec fn overrides(upper: Block, lower: Block, holding: Combination) -> Bool {
  later = upper.lane.condition else return false
  earlier = lower.lane.condition else return true
  every index, id in holding {
    if id == later { holding[..index].has(earlier) }
  }
}

// The block counts at this minute, and nothing overrides it then.
pub spec fn prevails(
  block: Block,
  blocks: [Block],
  person: Id,
  holding: Combination,
  minute: Minute,
) -> Bool {
  counts(block, person, holding) and block.span.has(minute) and not any other in blocks {
    counts(other, person, holding) and other.span.has(minute) and overrides(other, block, holding)
  }
}

// At some minute, their blocks have them at a place.
pub spec fn is_in_town(blocks: [Block], person: Id, holding: Combination) -> Bool {
  any minute: Minute {
    any block in blocks {
      block.place is not none and prevails(block, blocks, person, holding, minute)
    }
  }
}

// Each minute goes to a block that nothing overrides. One that has no block goes by what's next.
pub spec fn is_plan_of(stops: Plan, blocks: [Block], person: Id, holding: Combination) -> Bool {
  every minute: Minute {
    if any block in blocks { counts(block, person, holding) and block.span.has(minute) } {
      any block in blocks {
        prevails(block, blocks, person, holding, minute)
          and stops[minute] == Stop { place: block.place, activity: block.activity }
      }
    } else {
      stops[minute] == gap_before(stops[(minute + 1) % day_length])
    }
  }
}

// It's none for someone who's out of town, since they have no blocks under these conditions, or are
// away all day.
pub fn plan_for(blocks: [Block], person: Id, holding: Combination) -> Plan? {
  proved require have_no_clash(blocks)
  claim (result is not none) == is_in_town(blocks, person, holding)
  claim if result is some(stops) { is_plan_of(stops, blocks, person, holding) }

  // Nobody is ever sent to a place that only someone else's blocks name, or another day's.
  claim if result is some(stops) {
    every minute: Minute {
      any block in blocks {
        counts(block, person, holding) and block.place == stops[minute].place
      }
    }
  }

  prove every upper in blocks {
    every lower in blocks {
      if counts(upper, person, holding) and overrides(upper, lower, holding) {
        strength(upper, holding) > strength(lower, holding)
      }
    }
  }

  own = blocks.filter(block => applies(block, person, holding))
  prove every block in own { blocks.has(block) and counts(block, person, holding) }
  prove every block in blocks {
    if counts(block, person, holding) { own.has(block) }
  }

  layered = layer(own, holding)
  if not layered.any(stop => stop?.place is not none) { return none }
  fill_gaps(layered)
}
