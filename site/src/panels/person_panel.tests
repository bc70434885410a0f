import test_tabs { css }
import ../pages { click_person, lane, names, next_id, open_hamlet }
import ../rules/fixtures { ann, bob }

with test_tabs

test "a new person has a night's sleep, and can be named and deleted" {
  tab = open_hamlet()
  tab.click("Add a person")
  tab.click("Add a person")
  expect tab.is_focused("Name") and tab.value("Name") == "Newcomer 2"
  expect lane(tab) == ["Sleep at Cottage, 22:00–07:00"]
  tab.type("Name", " Dee ")
  click_person(tab, bob)
  expect tab.value("Name") == "Bob"
  click_person(tab, next_id)
  tab.click("Delete")
  expect names(tab) == ["Ann", "Bob", "Cat", "Dee"]
}

test "a blank name is turned down, and someone in a quest's cast can't be deleted" {
  tab = open_hamlet()
  click_person(tab, bob)
  tab.type("Name", "  ")
  tab.press("enter")
  expect tab.value("Name") == "Bob"
  tab.click("Delete")
  expect tab.has_text(css(".toast"), "That's needed by “Gossip”.")
  expect tab.count(css(".person")) == 3 and tab.is_disabled("Undo")
}

test "typing replaces a new person's name" {
  tab = open_hamlet()
  tab.click("Add a person")
  for key in ["j", "o", "enter"] { tab.press(key) }
  expect tab.texts(css(".editor h2")) == ["jo"]
}

test "a name that's been typed is kept when Escape closes its panel" {
  tab = open_hamlet()
  tab.click("Add a person")
  tab.type("Name", "Dee")
  tab.press("escape")
  expect tab.count(css(".editor")) == 0
  expect names(tab) == ["Ann", "Bob", "Cat", "Dee"]
}

test "the times of someone's walks can be read without a mouse" {
  tab = open_hamlet()
  tab.press_in(css("#person-{ann} button"), "enter")
  expect tab.has_text(css(".editor"), "Walk to Bakery, 08:00–08:10")
}
