import test_tabs { css, open_tab, wait }
import ../pages { bars, day_of, lane, open_hamlet, saved_town, set_times, toggle }
import ../rules/fixtures { ann, inn }
import ../rules/sample

with test_tabs

test "a place becomes a shop whose hours run past midnight" {
  tab = open_hamlet()
  tab.click("Inn on the map")
  expect tab.texts(css(".walks li")) == ["20 min to Bakery", "30 min to Cottage"]
  tab.click("A shop, with opening hours")
  set_times(tab, "20", "3:45")
  expect bars(tab, "#shop-{inn} .strip")
    == ["Open 20:00–03:45", "Staffed 12:00–03:00", "Unstaffed 03:00–03:45"]
  tab.click("A shop, with opening hours")
  expect tab.texts(css(".shop button")) == ["Bakery"]
}

test "moving a place changes the walks to it, unless the drag is abandoned" {
  tab = open_hamlet()
  tab.resize(1440, 900)
  for is_abandoned in [true, false] {
    tab.point_at(css("#map"), 150.0, 90.0)
    tab.pointer_down()
    tab.point_at(css("#map"), 210.0, 210.0)
    if is_abandoned { tab.press("escape") }
    tab.pointer_up()
    expect day_of(tab, ann)[2] == "Walk to Bakery, 08:00–08:{if is_abandoned { 10 } else { 20 }}"
  }
}

test "the arrow keys move a place, but not off the map" {
  tab = open_hamlet()
  tab.press_in("Inn on the map", "enter")
  for _ in 0..8 { tab.press("right") }
  expect tab.attribute("Inn on the map", "transform") == "translate(375 100)"
}

test "deleting a place tells of the blocks that go with it" {
  tab = open_hamlet()
  tab.click("Bakery on the map")
  tab.click("Delete")
  expect tab.has_text(css(".toast"), "That deleted 3 blocks.")
  expect lane(tab) == ["Sleep at Cottage, 02:00–08:00", "Wander at Inn, 18:00–02:00"]
}

test "a new shop is unstaffed for all of its hours" {
  tab = open_hamlet()
  tab.click("Add a shop")
  expect tab.value("Name") == "New shop" and tab.texts(css(".shop .figure")) == ["10 min", "8 h"]
}

test "a place goes by where the pointer is on the map as that's now drawn" {
  tab = open_hamlet()
  tab.resize(1440, 400)
  tab.point_at(css("#map"), 150.0, 90.0)
  tab.pointer_down()
  tab.point_at(css("#map"), 170.0, 110.0)
  before = tab.bounding_box(css("#map"))
  if each(true, false) { tab.scroll_by(css("#map"), 0.0, 60.0) } else { tab.resize(1200, 400) }
  wait(1s)
  expect tab.bounding_box(css("#map")) != before
  tab.point_at(css("#map"), 210.0, 210.0)
  tab.pointer_up()
  expect tab.attribute("Bakery on the map", "transform") == "translate(210 220)"
}

test "the keys can put a place anywhere that a drag can" {
  tab = open_hamlet()
  for key in ["shift+right", "shift+up", "shift+up", "down"] { tab.press_in("Inn on the map", key) }
  expect tab.attribute("Inn on the map", "transform") == "translate(351 108)"
}

test "a place that stops being a shop forgets when it was closed, until that's undone" {
  tab = open_hamlet()
  for label in ["Bakery on the map", "Closed in Rain", "A shop, with opening hours"] {
    tab.click(label)
  }

  expect saved_town(tab)?.places[1].closed_in == [] and not tab.is_visible("Closed in Rain")
  tab.click("Undo")
  expect tab.is_checked("Closed in Rain") and not tab.is_checked("Closed in Fair")
}

test "the tavern stays closed in a curfew that's renamed and moved, and its quest carries on" {
  set_time_limit(120s)
  tab = open_tab("/")
  tab.click("Tavern")
  tab.click("Closed in Curfew")
  toggle(tab, "Curfew")
  expect bars(tab, "#quest-{sample.loaded_dice} .strip").has("Possible 19:43–21:00")
  before = saved_town(tab)
  tab.click("Edit the conditions")
  tab.click("Delete Curfew")
  expect tab.has_text(css(".toast"), "That's named by the shop “Tavern”.")
  expect saved_town(tab) == before
  tab.type("Name of Curfew", "Lockdown")
  tab.focus(css("dialog li:last-child button:not(.danger)"))
  for key in ["space", "up", "up", "space"] { tab.press(key) }
  tab.reload()
  tab.click("Tavern")
  toggles = tab.texts(css(".toggle"))
  expect toggles == ["Lockdown", "Rain", "Harvest fair"]
  expect toggles.map(name => tab.is_checked("Closed in {name}")) == [true, false, false]
  for label in ["Closed in Lockdown", "Edit the conditions", "Delete Lockdown"] { tab.click(label) }
  expect tab.texts(css(".toggle")) == ["Rain", "Harvest fair"]
}
