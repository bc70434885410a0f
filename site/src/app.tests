import test_tabs { css, open_tab }
import ./pages { block_at, busy_hamlet, lane, next_id, open_hamlet, open_town, saved_town }
import ./rules/fixtures { ann, bakery, block, cat, inn }
import ./rules/parts { Quest }

with test_tabs

test "a first visit opens the sample town" {
  tab = open_tab("/")
  expect tab.is_visible("Wickerford") and tab.count(css(".person")) == 6
}

test "the keys delete, undo, redo, play and help" {
  tab = open_hamlet()
  tab.press_in(block_at("08:00–16:00"), "enter")
  tab.press(each("delete", "backspace"))
  expect lane(tab).size == 2
  tab.press("ctrl+z")
  expect lane(tab).size == 3
  tab.press("ctrl+shift+z")
  expect lane(tab).size == 2
  tab.press("p")
  expect tab.is_visible("Pause")
  tab.press("?")
  expect tab.is_visible("Mind the walks")
}

test "Delete takes the block or the place that has the focus, and not what was picked before" {
  tab = open_hamlet()
  tab.click("Gossip")
  tab.press_in(each(block_at("08:00–16:00"), "Bakery on the map"), "delete")
  expect lane(tab).size == 2 and tab.count(css(".quest")) == 1
}

test "Delete on a person's row doesn't take the quest that was picked before" {
  tab = open_hamlet()
  tab.click("Gossip")
  tab.press_in(css("#person-{cat} button"), "delete")
  expect tab.count(css(".quest")) == 1 and tab.count(css(".person")) == 2
}

test "Delete on any part of the town takes that part and no other" {
  set_time_limit(120s)
  var town = busy_hamlet()
  town.put_quest(Quest { id: next_id, name: "Duel", cast: [], minutes: 5 })
  tab = open_town(town)
  tab.click("Gossip")
  target = match each("person", "shop", "quest", "place", "block") {
    "person" => {
      town.remove_person(cat)
      css("#person-{cat} button")
    }
    "shop" => {
      town.remove_place(bakery)
      css("#shop-{bakery} button")
    }
    "quest" => {
      town.remove_quest(next_id)
      css("#quest-{next_id} button")
    }
    "place" => {
      town.remove_place(inn)
      "Inn on the map"
    }
    else => {
      town.remove_block(block(ann, "8-16", :work, bakery))
      block_at("08:00–16:00")
    }
  }

  tab.press_in(target, each("delete", "backspace"))
  expect saved_town(tab) == town
}

test "changes that the browser can't save stay on the page, to be downloaded" {
  tab = open_hamlet()
  tab.set_storage_full(true)
  for _ in 0..2 { tab.click("Add a person") }
  tab.click("Download")
  expect tab.count(css(".person")) == 5 and tab.downloads()[0].text().contains("Newcomer 2")
}

test "keys that are typed in a field are left to it" {
  tab = open_hamlet()
  tab.click("Gossip")
  for key in ["backspace", "delete", "p"] { tab.press_in("Name", key) }
  expect tab.count(css(".quest")) == 1 and tab.is_visible("Play the day")
}

test "Backspace on a member of the cast removes them, and not the quest" {
  tab = open_hamlet()
  tab.click("Gossip")
  tab.press_in("Cast", "left")
  tab.press("backspace")
  expect tab.count(css(".quest")) == 1 and tab.count(css(".chip")) == 1
}

test "random use never breaks the page" {
  set_time_limit(5m)
  tab = open_hamlet()
  tab.run_random_steps(150)
}

test "the page fits a phone, with its panel in sight" {
  tab = open_tab("/")
  tab.resize(390, 800)
  tab.click("The bribe")
  panel = tab.bounding_box(css(".editor"))
  expect panel.width <= 390.0 and panel.y + panel.height <= 800.0
  expect not tab.overflows_horizontally(css("html"))
    and not tab.overflows_horizontally(css(".timeline"))
}

test "the help explains the four settings" {
  tab = open_hamlet()
  tab.click("How it works")
  expect tab.texts(css(".help b")) == [
    "Which days can happen.",
    "When a quest is on offer.",
    "When a shop is closed.",
    "The longest acceptable wait.",
  ]
}

test "the help explains being away" {
  tab = open_hamlet()
  tab.click("How it works")
  expect tab.is_visible("Send someone away")
    and tab.has_text(css(".help"), "An Away block has no place.")
  expect tab.has_text(css(".help"), "It holds only as much travelling as fits in it.")
}
