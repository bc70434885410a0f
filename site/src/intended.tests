// The designer's settings, tried on the sample town.
import test_tabs { css, open_tab }
import ./pages { add_rule, problems, set_aside, toggle }

with test_tabs

test "with the fair never with a curfew, the bribe is a problem on one day" {
  tab = open_tab("/")
  add_rule(tab, "Harvest fair", "never with", "Curfew")
  expect tab.is_visible("6 can happen")
  expect problems(tab, about: "The bribe") == [
    "“The bribe” is impossible | They never meet | On every day with Rain and Curfew | Rain + Curfew",
  ]
  expect set_aside(tab, about: "The bribe") == [
    "“The bribe” is impossible | Whenever they meet awake, someone else is there | On a day that can't happen | Rain + Harvest fair + Curfew",
  ]
  expect problems(tab, about: "Sweethearts") == [
    "“Sweethearts” is impossible | The best chance lasts 29 min, and it needs 30 min | On every day with Harvest fair, but not Rain | Harvest fair",
  ]
  add_rule(tab, "Curfew", "never with", "Harvest fair")
  expect tab.has_text(css(".toast"), "That repeats the rule “Harvest fair never with Curfew”.")
}
