// Where a person means to be at each minute, once their overrides are laid over their usual day.
import ./clock { Minute, day_length, wrap }
import ./marks
import ./parts { Activity, Block, Id }

// The conditions that hold, from the weakest to the strongest.
pub type Combination = List<Id>

// A stop that has no activity is free time.
pub data Stop { place: Id, activity: Activity? }

pub type Plan = List<Stop> where it.size == day_length

type Layered = List<Stop?> where it.size == day_length

fn applies(block: Block, person: Id, holding: Combination) -> Bool {
  block.lane.person == person
    and if block.lane.condition is some(id) { holding.has(id) } else { true }
}

fn strength(block: Block, holding: Combination) -> Int {
  id = block.lane.condition else return -1
  holding.find(id) else -1
}

// Whether this is the stop of the strongest block at that minute, or none if there's no block.
spec fn is_on_top(stop: Stop?, blocks: [Block], holding: Combination, minute: Minute) -> Bool {
  if stop is none { return not blocks.any(block => block.span.has(minute)) }
  any block in blocks {
    block.span.has(minute)
      and stop == Stop { place: block.place, activity: block.activity }
      and every other in blocks {
        if other.span.has(minute) { strength(other, holding) <= strength(block, holding) }
      }
  }
}

fn layer(blocks: [Block], holding: Combination) -> Layered {
  claim every minute: Minute { is_on_top(result[minute], blocks, holding, minute) }

  stacked = blocks.sorted_by(block => strength(block, holding))
  List.filled_by(day_length, minute => top_stop(stacked, holding, minute))
}

fn top_stop(stacked: [Block], holding: Combination, minute: Minute) -> Stop? {
  proved require every upper in 0..stacked.size {
    every lower in 0..upper {
      strength(stacked[lower], holding) <= strength(stacked[upper], holding)
    }
  }

  claim is_on_top(result, stacked, holding, minute)

  top = stacked[try stacked.find_last_where(block => block.span.has(minute))]
  Stop { place: top.place, activity: top.activity }
}

// Free time is spent going to the next block's place, and waiting there.
fn fill_gaps(layered: Layered) -> Plan? {
  claim (result is none) == every minute: Minute { layered[minute] is none }
  claim if result is some(filled) {
    every minute: Minute {
      if layered[minute] is some(stop) {
        filled[minute] == stop
      } else {
        filled[minute].activity is none
      }
    }
  }

  is_busy = marks.mark(minute => layered[minute] is not none)
  if not is_busy.has(true) { return none }
  free_for = marks.minutes_until(is_busy, true)
  List.filled_by(day_length, minute => {
    next = layered[wrap(minute + free_for[minute])] else panic("a busy minute has no stop")
    if is_busy[minute] { next } else { Stop { place: next.place, activity: none } }
  })
}

// It's none for someone who has no blocks under these conditions, and so is out of town.
pub fn plan_for(blocks: [Block], person: Id, holding: Combination) -> Plan? {
  fill_gaps(layer(blocks.filter(block => applies(block, person, holding)), holding))
}
