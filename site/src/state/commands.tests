import test_tabs { css }
import ../pages { block_at, busy_hamlet, lane, next_id, open_hamlet, open_town, saved_town }
import ../rules/fixtures { ann, bakery, block, cat, inn }
import ../rules/parts { Quest }

with test_tabs

test "the keys delete, undo, redo, play and help" {
  tab = open_hamlet()
  tab.press_in(block_at("08:00–16:00"), "enter")
  tab.press(each("delete", "backspace"))
  expect lane(tab).size == 2
  tab.press("ctrl+z")
  expect lane(tab).size == 3
  tab.press("ctrl+shift+z")
  expect lane(tab).size == 2
  tab.press("p")
  expect tab.is_visible("Pause")
  tab.press("?")
  expect tab.is_visible("Mind the walks")
}

test "keys that are typed in a field are left to it" {
  tab = open_hamlet()
  tab.click("Gossip")
  for key in ["backspace", "delete", "p"] { tab.press_in("Name", key) }
  expect tab.count(css(".quest")) == 1 and tab.is_visible("Play the day")
}

test "Backspace on a member of the cast removes them, and not the quest" {
  tab = open_hamlet()
  tab.click("Gossip")
  tab.press_in("Cast", "left")
  tab.press("backspace")
  expect tab.count(css(".quest")) == 1 and tab.count(css(".chip")) == 1
}

test "Delete takes the block or the place that has the focus, and not what was picked before" {
  tab = open_hamlet()
  tab.click("Gossip")
  tab.press_in(each(block_at("08:00–16:00"), "Bakery on the map"), "delete")
  expect lane(tab).size == 2 and tab.count(css(".quest")) == 1
}

test "Delete on a person's row doesn't take the quest that was picked before" {
  tab = open_hamlet()
  tab.click("Gossip")
  tab.press_in(css("#person-{cat} button"), "delete")
  expect tab.count(css(".quest")) == 1 and tab.count(css(".person")) == 2
}

test "Delete on any part of the town takes that part and no other" {
  set_time_limit(120s)
  var town = busy_hamlet()
  town.put_quest(Quest { id: next_id, name: "Duel", cast: [], minutes: 5 })
  tab = open_town(town)
  tab.click("Gossip")
  target = match each("person", "shop", "quest", "place", "block") {
    "person" => {
      town.remove_person(cat)
      css("#person-{cat} button")
    }
    "shop" => {
      town.remove_place(bakery)
      css("#shop-{bakery} button")
    }
    "quest" => {
      town.remove_quest(next_id)
      css("#quest-{next_id} button")
    }
    "place" => {
      town.remove_place(inn)
      "Inn on the map"
    }
    else => {
      town.remove_block(block(ann, "8-16", :work, bakery))
      block_at("08:00–16:00")
    }
  }

  tab.press_in(target, each("delete", "backspace"))
  expect saved_town(tab) == town
}
