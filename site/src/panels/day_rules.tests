import test_tabs { css }
import ../pages { add_rule, busy_hamlet, open_hamlet, saved_town, toggle }

with test_tabs

test "a day that breaks a rule is drawn as before, and names the rule" {
  tab = open_hamlet()
  toggle(tab, "Fair")
  before = tab.texts(css(".people"))
  add_rule(tab, "Fair", "only with", "Rain")
  expect tab.texts(css(".broken-rule"))
    == ["This day can't happen, since Fair comes only with Rain."]
  expect tab.texts(css(".people")) == before
  toggle(tab, "Rain")
  expect tab.count(css(".broken-rule")) == 0
  add_rule(tab, "Fair", "never with", "Rain")
  expect tab.texts(css(".broken-rule"))
    == ["This day can't happen, since Fair never comes with Rain."]
}

test "a repeated rule is refused, and so is one between a condition and itself" {
  tab = open_hamlet()
  add_rule(tab, "Rain", "never with", "Fair")
  before = saved_town(tab)
  (condition, other, reason) = each(
    ("Rain", "Fair", "That repeats the rule “Rain never with Fair”."),
    ("Fair", "Rain", "That repeats the rule “Rain never with Fair”."),
    ("Fair", "Fair", "A rule has to be between two different conditions."),
  )
  add_rule(tab, condition, "never with", other)
  expect tab.has_text(css(".toast"), reason) and saved_town(tab) == before
}

test "a condition can't be deleted until the rules that name it have gone" {
  tab = open_hamlet()
  add_rule(tab, "Rain", "never with", "Fair")
  before = saved_town(tab)
  doomed = each("Rain", "Fair")
  tab.click("Edit the conditions")
  expect tab.texts(css(".day-rules li")) == ["Rain never with Fair"]
  tab.click("Delete {doomed}")
  expect tab.has_text(css(".toast"), "That's named by the rule “Rain never with Fair”.")
  expect saved_town(tab) == before
  tab.click("Delete the rule Rain never with Fair")
  expect saved_town(tab) == busy_hamlet()
  tab.click("Delete {doomed}")
  expect tab.count(css(".toggle")) == 1 and tab.is_visible("A rule needs two conditions.")
}

test "the form lets go of a condition that's deleted" {
  tab = open_hamlet()
  for label in ["Edit the conditions", "Add a condition", "Delete Rain", "Add the rule"] {
    tab.click(label)
  }

  expect tab.texts(css(".day-rules li")) == ["Fair never with New event"]
}
