import ../rules/fixtures { ann, bob, cat, fair, hamlet, inn, rain }
import ../rules/parts { Alertness }

test "a quest's demand reads as a phrase" {
  dice = Quest { id: 20, name: "Dice", cast: [ann, bob, cat], minutes: 90 }
  expect demand(hamlet(), dice) == "Ann, Bob and Cat, together for 1 h 30 min"
  theft = Quest { ..dice, cast: [bob], is_alone: true, place: inn, alertness: :asleep }
  expect demand(hamlet(), theft) == "Bob, alone and asleep at Inn for 1 h 30 min"
  expect obstacle(hamlet(), theft, :never_meet) == "Bob never arrives at Inn"
  expect obstacle(hamlet(), theft, :wrong_alertness) == "Whenever Bob is at Inn, they're awake"
  expect obstacle(hamlet(), dice, :too_short(5))
    == "The best chance lasts 5 min, and it needs 1 h 30 min"
}

expect cause(hamlet(), Cause { needs: [rain], lacks: [fair] })
  == "On every day with Rain, but not Fair"

// Each of these reasons is proved only of the times that meet the quest's earlier demands.
test "a reason says which times it's true of, for every kind of quest" {
  (cast, place, times): (List<Id>, Id?, Text) = each(
    ([ann, bob], none, "Whenever they meet"),
    ([ann, bob], inn, "Whenever they meet at Inn"),
    ([bob], none, "Wherever Bob is"),
    ([bob], inn, "Whenever Bob is at Inn"),
  )
  quest = Quest { id: 20, name: "Dice", cast, minutes: 90, is_alone: true, place }
  expect obstacle(hamlet(), Quest { ..quest, alertness: :either }, :never_alone)
    == "{times}, someone else is there"

  (alertness, needed, found) =
    each((Alertness.awake, "awake", "asleep"), (Alertness.asleep, "asleep", "awake"))
  who = if cast.size == 1 { "they're" } else { "one of them is" }
  expect obstacle(hamlet(), Quest { ..quest, alertness }, :wrong_alertness)
    == "{times}, {who} {found}"
  expect obstacle(hamlet(), Quest { ..quest, alertness }, :never_alone)
    == "{times.replace(" at Inn", "")} {needed}{if place is none { "" } else { " at Inn" }}, someone else is there"
}
