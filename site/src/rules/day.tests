import ./fixtures { ann, at, away, bakery, block, cottage, hamlet_with, inn, span }

fn anns_day(town: Town) -> Day { day_of(town, ann, []) else panic("Ann is out of town") }

fn story(day: Day) -> List<Text> {
  day.legs().map(leg => match leg.stop {
    some(stop) => "{leg.span.text()} {stop.activity?.name else "free"}"
    none => "{leg.span.text()} walk"
  })
}

test "a walk eats into the next block, unless there's free time for it" {
  day = anns_day(hamlet_with([
    block(ann, "20-8", :sleep, cottage),
    block(ann, "8-16", :work, bakery),
  ]))
  expect story(day) == [
    "08:00–08:10 walk", "08:10–16:00 work", "16:00–16:10 walk", "16:10–20:00 free",
    "20:00–08:00 sleep",
  ]
  expect not day.is_at(each(cottage, bakery), at(each("8:00", "8:09")))
  expect day.is_at(cottage, at("7:59")) and day.is_at(bakery, at("8:10"))
  expect day.missed().is_empty()
}

test "a walk carries on past midnight" {
  day = anns_day(hamlet_with([
    block(ann, "12-23:50", :work, inn),
    block(ann, "23:50-12", :sleep, cottage),
  ]))
  expect story(day)
    == ["00:20–12:00 sleep", "12:00–12:30 walk", "12:30–23:50 work", "23:50–00:20 walk"]
  expect day.progress(at("0:05")) == Progress { from: inn, to: cottage, done: 15, length: 30 }
}

test "a block that's shorter than its walk is missed, and the walk back starts late" {
  day = anns_day(hamlet_with([
    block(ann, "23:55-23:45", :sleep, cottage),
    block(ann, "23:45-23:55", :wander, inn),
  ]))
  expect story(day) == ["00:45–23:45 sleep", "23:45–00:45 walk"]
  expect day.missed() == [span("23:45-23:55")]
  expect day.progress(at("0:14")) == Progress { from: cottage, to: inn, done: 29, length: 30 }
  expect day.progress(at("0:15")) == Progress { from: inn, to: cottage, done: 0, length: 30 }
}

test "a block is missed if they arrive just as it ends, and not if they have a minute there" {
  (end, count) = each(("9:30", 1), ("9:31", 0))
  town = hamlet_with([block(ann, "12-9", :sleep, cottage), block(ann, "9-{end}", :work, inn)])
  expect anns_day(town).missed().size == count
}

test "blocks that meet at midnight and are alike are missed as one, and free time is never missed" {
  day = anns_day(hamlet_with([
    block(ann, "0:15-23:45", :sleep, cottage),
    block(ann, "23:50-0", :work, inn),
    block(ann, "0-0:10", :work, inn),
  ]))
  expect day.missed() == [span("23:50-0:10")]
}

test "someone who stays in one place never walks" {
  expect story(anns_day(hamlet_with([block(ann, "9-9", :work, inn)]))) == ["all day work"]
}

test "someone whose walks add up to more than a day never arrives" {
  var town = hamlet_with([
    block(ann, "0-1", :work, inn), block(ann, "1-2", :sleep, cottage),
    block(ann, "2-3", :work, inn), block(ann, "3-0", :sleep, cottage),
  ])
  town.set_crossing(500)
  expect story(anns_day(town)) == ["all day walk"]
  expect anns_day(town).destination(clock.whole_day) == cottage
  expect anns_day(town).missed() == ["0-1", "1-2", "2-3", "3-0"].map(times => span(times))
}

test "time away hides as much of a walk as fits in it" {
  day = anns_day(hamlet_with([
    block(ann, "9-17", :work, inn), away(ann, "17-17:01"),
    block(ann, "17:01-23", :sleep, cottage), away(ann, "23-9"),
  ]))
  expect story(day) == [
    "09:00–17:00 work", "17:00–17:01 away", "17:01–17:30 walk", "17:30–23:00 sleep",
    "23:00–09:00 away",
  ]
  expect not day.is_at(each(cottage, inn), at(each("17:00", "17:29", "23:00", "8:59")))
  expect day.missed().is_empty() and day.minutes_on_the_road() == 29
}

test "a walk carries on while they're away, and the next one waits for it" {
  day = anns_day(hamlet_with([
    block(ann, "0:05-23:50", :sleep, cottage),
    block(ann, "23:50-0", :work, inn),
    away(ann, "0-0:05"),
  ]))
  expect story(day)
    == ["00:00–00:05 away", "00:05–00:50 walk", "00:50–23:50 sleep", "23:50–00:00 walk"]
  expect day.missed() == [span("23:50-0")]
  expect day.progress(at("23:59")) == Progress { from: cottage, to: inn, done: 9, length: 30 }
  expect day.progress(at("0:04")) is none
  expect day.progress(at("0:05")) == Progress { from: cottage, to: inn, done: 15, length: 30 }
  expect day.progress(at("0:20")) == Progress { from: inn, to: cottage, done: 0, length: 30 }
}

test "someone whose walks add up to more than a day doesn't arrive after being away either" {
  var town = hamlet_with([
    block(ann, "0-1", :work, inn), block(ann, "1-2", :sleep, cottage),
    block(ann, "2-3", :work, inn), block(ann, "3-0", :sleep, cottage), away(ann, "12-13"),
  ])
  town.set_crossing(500)
  expect story(anns_day(town)) == ["12:00–13:00 away", "13:00–12:00 walk"]
}

test "a walk goes in a straight line, to the nearest minute" {
  corner = parts.Point { x: 0, y: 0 }
  expect walking.minutes_between(corner, parts.Point { x: 120, y: 160 }, 60) == 30
  expect walking.minutes_between(corner, parts.Point { x: 0, y: 19 }, 60) == 3
  expect walking.minutes_between(corner, corner, 60) == 1
}

test "half a minute rounds up, and the longest walk there can be isn't cut short" {
  corner = parts.Point { x: 0, y: 0 }
  expect walking.minutes_between(corner, parts.Point { x: 15, y: 20 }, 40) == 3
  expect walking.minutes_between(corner, parts.Point { x: 14, y: 20 }, 40) == 2
  expect walking.minutes_between(corner, parts.Point { x: 400, y: 280 }, 600) == 732
}
