import ./fixtures { ann, at, away, bakery, block, bob, cottage, fair, inn, rain }

fn routine() -> List<Block> {
  [
    block(ann, "23-2", :wander, inn, when: fair),
    block(ann, "21-0:30", :work, bakery, when: rain),
    block(ann, "22-6", :sleep, cottage),
    block(bob, "0-0", :work, inn, when: fair),
  ]
}

fn places(holding: Combination) -> List<Id?> {
  stops = plan_for(routine(), ann, holding) else panic("Ann is out of town")
  ["22:59", "23:00", "0:29", "0:30", "2:00"].map(time => stops[at(time)].place)
}

test "an override replaces just the time that it covers, and the later condition wins" {
  expect places([]) == [cottage, cottage, cottage, cottage, cottage]
  expect places([rain]) == [bakery, bakery, bakery, cottage, cottage]
  expect places([rain, fair]) == [bakery, inn, inn, inn, cottage]
  expect places([fair, rain]) == [bakery, bakery, bakery, inn, cottage]
}

test "free time before midnight leads to tomorrow's first block" {
  blocks = [block(ann, "3-9", :work, bakery), block(ann, "9-20", :sleep, cottage)]
  stops = plan_for(blocks, ann, []) else panic("Ann is out of town")
  expect stops[at("19:59")] == Stop { place: cottage, activity: :sleep }
  expect stops[at(each("20:00", "2:59"))] == Stop { place: bakery, activity: none }
}

test "someone who has only an override comes to town only then" {
  expect plan_for(routine(), bob, [rain]) is none
  expect plan_for(routine(), bob, [fair]) is not none
}

test "a gap before Away is spent away, and a gap after it at the next place" {
  blocks = [block(ann, "10-14", :work, bakery), away(ann, "2-8")]
  stops = plan_for(blocks, ann, []) else panic("Ann is out of town")
  expect stops[at(each("14:00", "1:59", "7:59"))] == Stop { place: none, activity: :away }
  expect stops[at(each("8:00", "9:59"))] == Stop { place: bakery, activity: none }
}

test "someone who's away all day is out of town, even if some of that is a gap" {
  expect plan_for([away(ann, each("0-0", "9-9:01"))], ann, []) is none
  blocks = [block(ann, "10-14", :work, bakery), away(ann, "10-14", when: rain)]
  expect plan_for(blocks, ann, [rain]) is none
  expect plan_for(blocks + [block(ann, "11-11:01", :work, inn, when: fair)], ann, [rain, fair])
    is not none
}
