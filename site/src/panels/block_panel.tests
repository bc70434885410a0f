import test_tabs { css, role }
import ../pages { block_at, lane, open_hamlet }
import ../rules/fixtures { rain }

with test_tabs

test "a block's activity, place and times are changed in its panel" {
  tab = open_hamlet()
  tab.click(block_at("16:00–22:00"))
  expect tab.is_visible("Ann, Rain") and tab.texts(css(".toggle[aria-pressed=true]")) == ["Rain"]
  tab.click(role(:button, "Sleep"))
  tab.type("Place", "Cottage")
  tab.type("From", "23:07")
  tab.type("Until", "4")
  tab.press("enter")
  expect lane(tab, condition: rain) == ["Sleep at Cottage, 23:07–04:00"]
  expect tab.value("Until") == "04:00"
  tab.click("Delete")
  expect lane(tab, condition: rain).is_empty() and not tab.is_visible("Ann, Rain")
}

test "a time that can't be read changes nothing, and doesn't follow to the next block" {
  tab = open_hamlet()
  tab.click(block_at("08:00–16:00"))
  tab.type("From", "dawn")
  tab.click("Set times")
  expect tab.count(css(".editor [role=alert]")) == 1 and tab.is_disabled("Undo")
  tab.click(block_at("02:00–08:00"))
  expect tab.value("From") == "02:00" and tab.count(css(".editor [role=alert]")) == 0
}

test "a new block takes free time if there is any, and otherwise midday" {
  tab = open_hamlet()
  tab.click("Add a block to Usual day")
  expect lane(tab)[2] == "Wander at Cottage, 16:00–18:00"
  tab.click("Add a block to Usual day")
  expect lane(tab)[1..4] == [
    "Work at Bakery, 08:00–12:00",
    "Wander at Cottage, 12:00–14:00",
    "Work at Bakery, 14:00–16:00",
  ]
  expect tab.is_visible("Ann, usual day")
  tab.click("Undo")
  expect not tab.is_visible("Ann, usual day")
}
