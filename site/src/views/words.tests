import ../rules/fixtures { ann, bob, cat, fair, hamlet, inn, rain }

test "a quest's demand reads as a phrase" {
  dice = Quest { id: 20, name: "Dice", cast: [ann, bob, cat], minutes: 90 }
  expect demand(hamlet(), dice) == "Ann, Bob and Cat, together for 1 h 30 min"
  theft = Quest { ..dice, cast: [bob], is_alone: true, place: inn, alertness: :asleep }
  expect demand(hamlet(), theft) == "Bob, alone and asleep at Inn for 1 h 30 min"
  expect obstacle(hamlet(), theft, :never_meet) == "Bob never arrives at Inn"
  expect obstacle(hamlet(), theft, :wrong_alertness) == "Someone in the cast is always awake at Inn"
  expect obstacle(hamlet(), dice, :too_short(5))
    == "The best chance lasts 5 min, and it needs 1 h 30 min"
}

expect cause(hamlet(), Cause { needs: [rain], lacks: [fair] })
  == "On every day with Rain, but not Fair"
