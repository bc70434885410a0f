import test_tabs { css, role }
import ../pages { block_at, lane, open_hamlet, open_town, saved_town, set_activity }
import ../rules/fixtures { ann, away, bakery, cottage, hamlet_with, inn, rain }

with test_tabs

test "a block's activity, place and times are changed in its panel" {
  tab = open_hamlet()
  tab.click(block_at("16:00–22:00"))
  expect tab.is_visible("Ann, Rain") and tab.texts(css(".toggle[aria-pressed=true]")) == ["Rain"]
  set_activity(tab, "Sleep")
  tab.type("Place", "Cottage")
  tab.type("From", "23:07")
  tab.type("Until", "4")
  tab.press("enter")
  expect lane(tab, condition: rain) == ["Sleep at Cottage, 23:07–04:00"]
  expect tab.value("Until") == "04:00"
  tab.click("Delete")
  expect lane(tab, condition: rain).is_empty() and not tab.is_visible("Ann, Rain")
}

test "a time that can't be read changes nothing, and doesn't follow to the next block" {
  tab = open_hamlet()
  tab.click(block_at("08:00–16:00"))
  tab.type("From", "dawn")
  tab.click("Set times")
  expect tab.count(css(".editor [role=alert]")) == 1 and tab.is_disabled("Undo")
  tab.click(block_at("02:00–08:00"))
  expect tab.value("From") == "02:00" and tab.count(css(".editor [role=alert]")) == 0
}

test "a new block takes free time if there is any, and otherwise waits for Set times" {
  tab = open_hamlet()
  tab.click("Add a block to Usual day")
  expect lane(tab)[2] == "Wander at Cottage, 16:00–18:00"
  full = lane(tab)
  tab.click("Add a block to Usual day")
  expect lane(tab) == full and tab.has_text(css(".editor"), "Set times lays it down")
  tab.click("Set times")
  expect not tab.has_text(css(".editor"), "Set times lays it down")
  expect tab.is_focused(block_at("12:00–14:00"))
  expect lane(tab)[1..4] == [
    "Work at Bakery, 08:00–12:00",
    "Wander at Cottage, 12:00–14:00",
    "Work at Bakery, 14:00–16:00",
  ]
  expect tab.is_visible("Ann, usual day")
  tab.click("Undo")
  expect not tab.is_visible("Ann, usual day")
}

test "a new block that's waiting goes with its place, and can't stop being Away without one" {
  var town = hamlet_with([away(ann, "0-0")])
  for id in [cottage, bakery, inn] { town.remove_place(id) }
  tab = open_town(town)
  for label in ["Add a place", "Add a block to Usual day", "Undo"] { tab.click(label) }
  expect tab.count(css(".editor")) == 0
  for label in ["Redo", "Add a block to Usual day"] { tab.click(label) }
  for label in ["Away", "Undo", "Sleep"] { tab.click(role(:button, label)) }
  expect tab.has_text(css(".toast"), "Add a place to the map first.") and saved_town(tab) == town
  expect tab.texts(css(".editor [aria-pressed=true]")) == ["Away"]
}

test "a block keeps its place until it's Away, and then comes back where a new block would be" {
  tab = open_hamlet()
  tab.click(block_at("16:00–22:00"))
  set_activity(tab, "Wander")
  expect lane(tab, condition: rain) == ["Wander at Bakery, 16:00–22:00"]
  expect tab.count(css(".editor select")) == 1
  set_activity(tab, "Away")
  expect lane(tab, condition: rain) == ["Away, 16:00–22:00"]
  expect tab.count(css(".editor select")) == 0
  set_activity(tab, "Work")
  expect lane(tab, condition: rain) == ["Work at Cottage, 16:00–22:00"]
}

test "a town with no places keeps an Away block as it is, and says why" {
  var town = hamlet_with([away(ann, "8-16")])
  for id in [cottage, bakery, inn] { town.remove_place(id) }
  tab = open_town(town)
  tab.click(block_at("08:00–16:00"))
  set_activity(tab, "Sleep")
  expect tab.has_text(
    css(".toast"),
    "Only an Away block can do without a place. Add a place to the map first.",
  )
  expect saved_town(tab) == town and tab.is_disabled("Undo")
  expect tab.texts(css(".editor [aria-pressed=true]")) == ["Away"]
}

test "the four kinds of block fit the narrowest panels" {
  tab = open_hamlet()
  tab.click(block_at("08:00–16:00"))
  tab.resize(each(320, 1030), 800)
  (row, last) = (tab.bounding_box(css(".segmented")), tab.bounding_box(role(:button, "Away")))
  expect last.x + last.width <= row.x + row.width
}
