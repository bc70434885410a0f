import test_tabs { css, open_tab }
import ../pages {
  add_rule, busy_hamlet, day_of, open_hamlet, problems, saved_town, set_aside, toggle,
}
import ../rules/sample

with test_tabs

test "a day that breaks a rule is drawn as before, and names the rule" {
  tab = open_hamlet()
  toggle(tab, "Fair")
  before = tab.texts(css(".people"))
  add_rule(tab, "Fair", "only with", "Rain")
  expect tab.texts(css(".broken-rule"))
    == ["This day can't happen, since Fair comes only with Rain."]
  expect tab.texts(css(".people")) == before
  toggle(tab, "Rain")
  expect tab.count(css(".broken-rule")) == 0
  add_rule(tab, "Fair", "never with", "Rain")
  expect tab.texts(css(".broken-rule"))
    == ["This day can't happen, since Fair never comes with Rain."]
}

test "a repeated rule is refused, and so is one between a condition and itself" {
  tab = open_hamlet()
  add_rule(tab, "Rain", "never with", "Fair")
  before = saved_town(tab)
  (condition, other, reason) = each(
    ("Rain", "Fair", "That repeats the rule “Rain never with Fair”."),
    ("Fair", "Rain", "That repeats the rule “Rain never with Fair”."),
    ("Fair", "Fair", "A rule has to be between two different conditions."),
  )
  add_rule(tab, condition, "never with", other)
  expect tab.has_text(css(".toast"), reason) and saved_town(tab) == before
}

test "a condition can't be deleted until the rules that name it have gone" {
  tab = open_hamlet()
  add_rule(tab, "Rain", "never with", "Fair")
  before = saved_town(tab)
  doomed = each("Rain", "Fair")
  tab.click("Edit the conditions")
  expect tab.texts(css(".day-rules li")) == ["Rain never with Fair"]
  tab.click("Delete {doomed}")
  expect tab.has_text(css(".toast"), "That's named by the rule “Rain never with Fair”.")
  expect saved_town(tab) == before
  tab.click("Delete the rule Rain never with Fair")
  expect saved_town(tab) == busy_hamlet()
  tab.click("Delete {doomed}")
  expect tab.count(css(".toggle")) == 1 and tab.is_visible("A rule needs two conditions.")
}

test "the form lets go of a condition that's deleted" {
  tab = open_hamlet()
  for label in ["Edit the conditions", "Add a condition", "Delete Rain", "Add the rule"] {
    tab.click(label)
  }

  expect tab.texts(css(".day-rules li")) == ["Fair never with New event"]
}

test "with the fair never with a curfew, the bribe is a problem on one day" {
  set_time_limit(120s)
  tab = open_tab("/")
  add_rule(tab, "Harvest fair", "never with", "Curfew")
  expect tab.is_visible("6 can happen")
  expect problems(tab, about: "The bribe") == [
    "“The bribe” is impossible | They never meet | On every day with Rain and Curfew | Rain + Curfew",
  ]
  expect set_aside(tab, about: "The bribe") == [
    "“The bribe” is impossible | Whenever they meet awake, someone else is there | On a day that can't happen | Rain + Harvest fair + Curfew",
  ]
  expect problems(tab, about: "Sweethearts") == [
    "“Sweethearts” is impossible | The best chance lasts 29 min, and it needs 30 min | On every day with Harvest fair, but not Rain | Harvest fair",
  ]
  expect tab.texts(css("#quest-{sample.bribe} .badge")) == ["1"]
  tab.click("Every combination")
  expect tab.texts(
    css("#report-{sample.bribe} tbody tr:has(.mark):has(strong) :is(.link, .mark, strong)")
  ) == ["Rain + Harvest fair + Curfew", "Can't happen", "Impossible"]
  add_rule(tab, "Curfew", "never with", "Harvest fair")
  expect tab.has_text(css(".toast"), "That repeats the rule “Harvest fair never with Curfew”.")
}

test "rules can leave no day for a curfew, or for a quest that needs one" {
  set_time_limit(120s)
  tab = open_tab("/")
  add_rule(tab, "Curfew", "only with", "Harvest fair")
  add_rule(tab, "Harvest fair", "only with", "Rain")
  add_rule(tab, "Curfew", "never with", "Rain")
  expect tab.is_visible("3 can happen")
  expect problems(tab, about: "never")
    == ["Curfew can never happen | Every day with it breaks a rule"]
  tab.click("Loaded dice")
  tab.type("Curfew, for this quest", "Needed")
  expect problems(tab, about: "never")[1..]
    == ["“Loaded dice” is never on offer | Every day that would offer it breaks a rule"]
  toggle(tab, "Harvest fair")
  expect tab.texts(css(".broken-rule"))
    == ["This day can't happen, since Harvest fair comes only with Rain."]
  expect day_of(tab, sample.marta).has("Work at Square, 11:15–18:00")
  tab.click("Edit the conditions")
  tab.click("Delete Curfew")
  expect tab.has_text(
    css(".toast"),
    "That's named by the rule “Curfew only with Harvest fair”, the rule “Curfew never with Rain” and the quest “Loaded dice”.",
  )
}
