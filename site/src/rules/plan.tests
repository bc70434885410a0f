import ./fixtures { ann, at, bakery, block, bob, cottage, fair, inn, rain }

fn routine() -> List<Block> {
  [
    block(ann, "23-2", :wander, inn, when: fair),
    block(ann, "21-0:30", :work, bakery, when: rain),
    block(ann, "22-6", :sleep, cottage),
    block(bob, "0-0", :work, inn, when: fair),
  ]
}

fn places(holding: Combination) -> List<Id> {
  stops = plan_for(routine(), ann, holding) else panic("Ann is out of town")
  ["22:59", "23:00", "0:29", "0:30", "2:00"].map(time => stops[at(time)].place)
}

test "an override replaces just the time that it covers, and the later condition wins" {
  expect places([]) == [cottage, cottage, cottage, cottage, cottage]
  expect places([rain]) == [bakery, bakery, bakery, cottage, cottage]
  expect places([rain, fair]) == [bakery, inn, inn, inn, cottage]
  expect places([fair, rain]) == [bakery, bakery, bakery, inn, cottage]
}

test "free time before midnight leads to tomorrow's first block" {
  blocks = [block(ann, "3-9", :work, bakery), block(ann, "9-20", :sleep, cottage)]
  stops = plan_for(blocks, ann, []) else panic("Ann is out of town")
  expect stops[at("19:59")] == Stop { place: cottage, activity: :sleep }
  expect stops[at(each("20:00", "2:59"))] == Stop { place: bakery, activity: none }
}

test "someone who has only an override comes to town only then" {
  expect plan_for(routine(), bob, [rain]) is none
  expect plan_for(routine(), bob, [fair]) is not none
}
