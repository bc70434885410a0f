import ./fixtures { ann, at, bakery, block, bob, cat, cottage, hamlet_with, inn, span }
import ./parts { Block }

// Ann is at the inn from 22:30 until 02:00, and Bob never leaves it.
fn outcome(quest: Quest, more: [Block] = []) -> Outcome {
  var blocks: List<Block> = [
    block(ann, "22-2", :wander, inn),
    block(ann, "2-22", :sleep, cottage),
    block(bob, "0-0", :work, inn),
  ]
  blocks.extend(more)
  outcome_of(quest, day.days_of(hamlet_with(blocks), []))
}

fn chat(minutes: clock.Length) -> Quest {
  Quest { id: 20, name: "Chat", cast: [ann, bob], minutes }
}

fn possible(windows: [Str], from: Str, minutes: Int) -> Outcome {
  :possible(windows.map(times => span(times)), Wait { from: at(from), minutes })
}

test "the longest wait begins just after the last chance to start" {
  expect outcome(chat(30)) == possible(["22:30-2"], "1:31", 20 * 60 + 59)
}

test "an encounter can take its whole window, but not the walk before it" {
  expect outcome(chat(210)) == possible(["22:30-2"], "22:31", 1439)
  expect outcome(chat(211)) == :impossible(:too_short(210))
}

test "a sleeper spoils being alone, and someone who's on their way doesn't" {
  secret = Quest { ..chat(30), is_alone: true }
  visit = [block(cat, "23-1", :sleep, inn), block(cat, "1-23", :work, bakery)]
  expect outcome(secret, more: visit) == possible(["1-2", "22:30-23:20"], "1:31", 1259)
  expect outcome(secret, more: [block(cat, "0-0", :sleep, inn)]) == :impossible(:never_alone)
}

test "a meeting that's a minute too short isn't a window" {
  visit = [block(cat, "23-1", :sleep, inn), block(cat, "1-23", :work, bakery)]
  expect outcome(Quest { ..chat(51), is_alone: true }, more: visit)
    == possible(["1-2"], "1:10", 1430)
}

test "two people who walk the same road aren't together until they arrive" {
  escort = [block(bob, "22-2", :wander, inn), block(bob, "2-22", :sleep, cottage)]
  expect outcome(Quest { ..chat(1), alertness: :either }, more: escort)
    == possible(["2:30-22", "22:30-2"], "2:00", 30)
}

test "there's no wait for someone who's always there" {
  expect outcome(Quest { ..chat(1440), cast: [bob] }) == possible(["0-0"], "0", 0)
}

test "an impossible encounter says what's in its way" {
  expect outcome(Quest { ..chat(5), cast: [] }) == :impossible(:no_cast)
  expect outcome(Quest { ..chat(5), cast: [ann, cat] }) == :impossible(:out_of_town(cat))
  expect outcome(Quest { ..chat(5), place: cottage }) == :impossible(:never_meet)
  expect outcome(Quest { ..chat(5), alertness: :asleep }) == :impossible(:wrong_alertness)
}
