import ./fixtures { ann, bakery, block, bob, cat, cottage, hamlet_with, inn, span }

test "a shop is staffed by those who work there, once they've arrived" {
  town = hamlet_with([
    block(ann, "20-23:50", :work, inn), block(ann, "23:50-20", :sleep, cottage),
    block(bob, "23:50-4", :work, inn), block(bob, "4-23:50", :work, bakery),
    block(cat, "20-0", :wander, inn), block(cat, "0-3", :sleep, inn),
  ])

  staffing = staffing_of(inn, span("20-2"), day.days_of(town, []))
  expect staffing.staffed == [span("0:10-4"), span("20:30-23:50")]
  expect staffing.gaps == [span("20-20:30"), span("23:50-0:10")]
  expect staffing.unstaffed_minutes() == 50
}

test "an empty town leaves a shop unstaffed for all of its hours" {
  expect staffing_of(inn, span("20-2"), []) == Staffing { staffed: [], gaps: [span("20-2")] }
}
