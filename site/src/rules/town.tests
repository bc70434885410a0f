import ./fixtures { ann, away, bakery, block, bob, cottage, fair, hamlet, inn, rain }

test "a block splits one that it lands in, and leaves other lanes alone" {
  var town = hamlet()
  others = [block(bob, "22-6", :sleep, inn), block(ann, "22-6", :sleep, inn, when: rain)]
  for other in others { town.paint(other) }
  town.paint(block(ann, "22-6", :sleep, cottage))
  town.paint(block(ann, "23-1", :work, bakery))
  expect town.blocks[..2] == others
  expect town.blocks[2..] == [
    block(ann, "22-23", :sleep, cottage),
    block(ann, "1-6", :sleep, cottage),
    block(ann, "23-1", :work, bakery),
  ]
}

test "blocks go with their place, their person or their condition" {
  var town = hamlet()
  town.paint(block(ann, "22-6", :sleep, cottage))
  town.paint(block(ann, "8-9", :work, bakery))
  town.paint(block(ann, "8-9", :work, inn, when: rain))
  town.paint(block(bob, "8-9", :work, inn))
  town.remove_place(bakery)
  town.remove_condition(rain)
  town.remove_person(bob)
  expect town.blocks == [block(ann, "22-6", :sleep, cottage)]
  expect town.paint(block(ann, "8-9", :work, bakery)) fails :missing_part
}

test "a block stays where it is if its move is refused" {
  night = block(ann, "22-6", :sleep, cottage)
  var town = fixtures.hamlet_with([night])
  town.remove_place(inn)
  expect town.replace_block(night, Block { ..night, place: inn }) fails :missing_part
  expect town.blocks == [night]
}

test "a block has a place unless it's Away, and an Away block outlasts every place" {
  trip = away(ann, "22-6")
  var town = fixtures.hamlet_with([trip])
  expect town.paint(Block { ..trip, place: inn }) fails :away_at_a_place
  expect town.replace_block(trip, Block { ..trip, activity: :sleep }) fails :needs_a_place
  for id in [cottage, bakery, inn] { town.remove_place(id) }
  expect town.blocks == [trip]
}

test "what a quest needs can't be removed" {
  var town = hamlet()
  town.put_quest(Quest { id: 20, name: "Gossip", cast: [ann], minutes: 5, place: inn })
  expect town.remove_person(ann) fails :needed_by("Gossip")
  expect town.remove_place(inn) fails :needed_by("Gossip")
  town.remove_quest(20)
  town.remove_person(ann)
  expect town.person(ann) is none
}

test "conditions can be put in order, and there are six at most" {
  var town = hamlet()
  town.move_condition(rain, 1)
  expect town.conditions.map(it => it.id) == [fair, rain]
  for _ in 0..4 {
    town.put_condition(Condition { id: town.new_id(), name: "War", kind: :story })
  }

  expect town.put_condition(Condition {
    id: 99,
    name: "Fog",
    kind: :weather,
  }) fails :too_many_conditions
}

test "a town isn't like one whose parts are in another order that shows, or whose settings differ" {
  var town = hamlet()
  gossip = Quest { id: 20, name: "Gossip", cast: [ann, bob], minutes: 5, needs: [rain] }
  town.put_quest(gossip)
  var other = copy town
  match each(0..5) {
    0 => other.move_condition(rain, 1)
    1 => other.put_quest(Quest { ..gossip, cast: [bob, ann] })
    2 => other.put_quest(Quest { ..gossip, needs: [], rules_out: [rain] })
    3 => other.put_quest(Quest { ..gossip, needs: [rain, fair] })
    else => other.put_place(Place { ..town.places[1], closed_in: [rain] })
  }

  expect not town.is_like(other) and not other.is_like(town)
}

test "a town that has the largest id can still be added to" {
  var town = hamlet()
  town.put_quest(Quest { id: Int.max_value(), name: "Gossip", cast: [ann], minutes: 5 })
  expect town.new_id() == 9
}

test "a town reads back from JSON, unless that breaks its rules" {
  var town = hamlet()
  town.paint(block(ann, "22-6", :sleep, cottage))
  town.paint(block(ann, "6-9", :work, inn))
  saved = json.encode(town)
  expect json.try_decode<Town>(saved) == town
  expect json.try_decode<Town>(saved.replace(`"place":3`, `"place":77`)) is none
  expect json.try_decode<Town>(saved.replace(`"start":360`, `"start":359`)) is none
  expect json.try_decode<Town>(saved.replace(`"id":6`, `"id":5`)) is none
}

test "a rule is refused if it's a repeat, about one condition, or about one that's gone" {
  var town = hamlet()
  apart = Rule { condition: rain, bond: :never_with, other: fair }
  along = Rule { ..apart, bond: :only_with }
  for rule in [apart, along, Rule { ..along, condition: fair, other: rain }] { town.add_rule(rule) }
  expect town.add_rule(along) fails :repeated_rule(_)
  expect town.add_rule(Rule { ..apart, condition: fair, other: rain }) fails :repeated_rule(_)
  expect town.add_rule(Rule { ..along, other: rain }) fails :rule_about_itself
  expect town.add_rule(Rule { ..along, other: 99 }) fails :missing_part
  expect town.rules.size == 3
}

test "a quest's offer has to make sense, and keeps the conditions that it names" {
  var town = hamlet()
  gossip = Quest { id: 20, name: "Gossip", cast: [ann], minutes: 5 }
  expect town.put_quest(Quest { ..gossip, needs: [99] }) fails :missing_part
  expect town.put_quest(Quest { ..gossip, rules_out: [99] }) fails :missing_part
  expect town.put_quest(Quest {
    ..gossip,
    needs: [rain],
    rules_out: [rain],
  }) fails :needed_and_ruled_out

  town.put_quest(Quest { ..gossip, needs: [rain], rules_out: [fair] })
  expect town.remove_condition(each(rain, fair)) fails :named_by(Mentions {
    quests: ["Gossip"],
    ..,
  })
}

test "only a shop can be closed, and it keeps the conditions that close it" {
  var town = hamlet()
  expect town.put_place(Place { ..town.places[0], closed_in: [rain] }) fails :not_a_shop
  expect town.put_place(Place { ..town.places[1], closed_in: [99] }) fails :missing_part
  town.put_place(Place { ..town.places[1], closed_in: [rain] })
  expect town.remove_condition(rain) fails :named_by(Mentions { shops: ["Bakery"], .. })
  town.remove_place(bakery)
  town.remove_condition(rain)
}
