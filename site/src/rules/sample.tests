import ./survey

test "the sample has two flawed quests and two sound ones" {
  forecasts = survey.survey(wickerford())
  expect survey.dead_ends(forecasts, 0) == [[rain, curfew], [rain, fair, curfew]]

  // Marta leaves the fair at 18:00 on a walk of 31 minutes, and Bram goes at 19:00.
  expect survey.dead_ends(forecasts, 1) == [[fair], [fair, curfew]]
  expect forecasts[2].outcomes[1] == :impossible(:too_short(29))
  for quest in 2..4 { expect survey.dead_ends(forecasts, quest).is_empty() }
}
