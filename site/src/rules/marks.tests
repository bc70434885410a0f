fn during(spans: [Span]) -> Marks { mark(minute => spans.any(span => span.has(minute))) }

const late_night = Span { start: 1380, length: 120 }
const lunch = Span { start: 720, length: 30 }

test "a stretch over midnight is one stretch" {
  expect stretches(during([late_night, lunch])) == [lunch, late_night]
  expect stretches(during([])).is_empty()
  expect stretches(during([Span { start: 5, length: 1440 }])) == [clock.whole_day]
}

test "something can start only if there's time to finish it" {
  marks = during([late_night, lunch])
  expect stretches(starts(marks, 90)) == [Span { start: 1380, length: 31 }]
  expect stretches(starts(marks, 120)) == [Span { start: 1380, length: 1 }]
  expect stretches(starts(marks, 121)).is_empty()
}

test "the longest wait runs through the night" {
  expect longest_wait(during([lunch])) == Wait { from: 750, minutes: 1410 }
  expect longest_wait(during([late_night, lunch])) == Wait { from: 60, minutes: 660 }
  expect longest_wait(during([clock.whole_day])) == Wait { from: 0, minutes: 0 }
  expect longest_wait(during([])) is none
}
