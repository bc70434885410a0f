import random
import ./reading
import ./sample
import ./sketches

// What the page would say of this file. It's none if the file opens.
fn refusal(text: Str) -> Text? {
  _ = reading.from_file(text) catch error { return explain(text, error) }
  none
}

fn contents_of(text: Str) -> Contents { json.try_decode<Contents>(text) else panic("not a town") }

fn after(damage: fn(edit Contents)) -> Text? {
  var contents = contents_of(json.encode(sample.wickerford()))
  damage(edit contents)
  refusal(json.encode(contents))
}

test "a block that's wrong is named by its person and its times" {
  expect after(it => it.blocks[1].span.start = 600)
    == "Two of Odile's usual blocks overlap: 03:00–11:00 and 10:00–13:00."
  expect after(it => it.blocks[6].lane.condition = sample.rain)
    == "Two of Odile's blocks for Rain overlap: 11:00–17:00 and 09:00–14:00."
  expect after(it => it.blocks[0].place = 99)
    == "One of Odile's usual blocks, 03:00–11:00, is at a place that isn't in the town (id 99)."
  expect after(it => it.blocks[0].lane.condition = 99)
    == "Odile's block of 03:00–11:00 is for a condition that isn't in the town (id 99)."
  expect after(it => it.blocks[0].lane.person = 99)
    == "The block of 03:00–11:00 belongs to a person that isn't in the town (id 99)."
}

test "a block is refused if it's Away and has a place, or isn't and has none" {
  expect after(it => it.blocks[4].activity = :away)
    == "One of Odile's usual blocks, 23:30–02:00, is Away, so it can't have a place."
  expect after(it => it.blocks[5].place = none)
    == "One of Odile's blocks for Rain, 11:00–17:00, has no place, and only an Away block can do without one."
  expect after(it => it.blocks[4] = Block { ..it.blocks[4], activity: :away, place: none }) is none
}

test "a quest or a shop that's wrong is named" {
  expect after(it => it.quests[0].needs = [sample.rain, 99])
    == "The quest “The bribe” needs a condition that isn't in the town (id 99)."
  expect after(it => it.quests[1].rules_out = [99])
    == "The quest “Sweethearts” rules out a condition that isn't in the town (id 99)."
  torn = Quest { ..sample.wickerford().quests[0], needs: [sample.rain], rules_out: [sample.rain] }
  expect after(it => it.quests[0] = copy torn)
    == "The quest “The bribe” both needs Rain and rules it out."
  expect after(it => it.quests[0].cast = [99])
    == "The quest “The bribe” has in its cast a person that isn't in the town (id 99)."
  expect after(it => it.quests[0].place = 99)
    == "The quest “The bribe” is at a place that isn't in the town (id 99)."
  expect after(it => it.places[1].closed_in = [99])
    == "The shop “Bakery” is closed in a condition that isn't in the town (id 99)."
  expect after(it => it.places[0].closed_in = [sample.rain])
    == "The place “Cottages” is closed in some conditions, but has no opening hours."
  expect after(it => it.people[1].id = sample.odile)
    == "The people “Odile” and “Voss” have the same id, 11."
}

test "a rule that's wrong is spelled out, and too many conditions are counted" {
  apart = Rule { condition: sample.rain, bond: :never_with, other: sample.curfew }
  expect after(it => it.rules = [apart]) is none
  expect after(it => it.rules = [
    apart,
    Rule { ..apart, condition: sample.curfew, other: sample.rain },
  ]) == "The rule “Curfew never with Rain” repeats “Rain never with Curfew”."
  expect after(it => it.rules = [Rule { ..apart, other: sample.rain }])
    == "The rule “Rain never with Rain” is between a condition and itself."
  expect after(it => it.rules = [Rule { ..apart, other: 99 }])
    == "The rule “Rain never with ?” names a condition that isn't in the town (id 99)."
  expect after(it => it.conditions =
      List.filled_by(7, n => Condition { id: sample.rain + n, name: "", kind: :story }))
    == "It has 7 conditions, and a town can have 6 at most."
}

test "a field that's wrong is named, with the part that it's in" {
  (from, to, reason) = each(
    (
      `"minutes":20`,
      `"minutes":20,"wait_limit":1440`,
      "In the quest “The bribe”, “wait_limit” must be 0 to 1439 (quests[0].wait_limit).",
    ),
    (
      `"minutes":20`,
      `"minutes":20,"limit":5`,
      "In the quest “The bribe”, “limit” isn't a field that it can have (quests[0].limit). Did you mean wait_limit?",
    ),
    (`"name":"The bribe",`, "", "In quest number 1, “name” is needed (quests[0].name)."),
    (
      `"start":180`,
      `"start":1800`,
      "In one of Odile's blocks, “span.start” must be 0 to 1439 (blocks[0].span.start).",
    ),
    (
      `"rules":[]`,
      `"rules":[{"condition":21,"bond":"with","other":22}]`,
      "In rule number 1, “bond” must be never_with or only_with (rules[0].bond).",
    ),
    (`"rules":[]`, `"rules":[7]`, "In the town, rule number 1 must be an object (rules[0])."),
    (`"crossing":75`, `"crossing":0`, "In the town, “crossing” must be from 1 to 600 minutes."),
  )
  expect refusal(json.encode(sample.wickerford()).replace(from, to)) == reason
}

expect refusal("[1]") == "It isn't a town: must be an object"

test "a file from a Windows editor, which begins with a byte-order mark, is explained too" {
  text = json.encode(sample.wickerford()).replace(`"id":12`, `"id":11`)
  expect refusal("\u{feff}{text}") == "The people “Odile” and “Voss” have the same id, 11."
}

test "whichever number in a file is changed, a fault is found just when the file is refused" (
  seed: Int,
) {
  var rng = random.new(seed)
  drawn = each(sketches.sketch_with_settings(seed), sketches.sketch_with_time_away(seed))
  var pieces = json.encode(drawn.town()).split(':').list().map(it => "{it}")
  edit piece = pieces[rng.below(pieces.size)]
  number = [1, 2, 11, 12, 21, 22, 31, 99, 700][rng.below(9)]
  start = if piece.starts_with("[") { 1 } else { 0 }
  end = piece.bytes.skip(start, ascii_set_where(c => c.is_digit()))
  piece = "{piece[..start]}{number}{piece[end..]}"
  text = pieces.join(":")
  contents = json.try_decode<Contents>(text) else return
  expect refusal(text) == contents.fault()
}
