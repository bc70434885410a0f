import test_tabs { BrowserTab, css, open_tab, role }
import ../pages {
  add_block, bars, block_at, chances, click_person, day_of, gossip, on_the_road, open_hamlet, pawn,
  problems, set_time, toggle,
}
import ../rules/sample

with test_tabs

test "an encounter shows its window and its longest wait, or why it has none" {
  tab = open_hamlet()
  expect bars(tab, "#quest-{gossip} .strip")
    == ["A player who comes at 01:31 waits until 16:20", "Possible 16:20–02:00"]
  expect tab.texts(css(".quest .figure")) == ["14 h 49 min"]
  toggle(tab, "Rain")
  expect bars(tab, "#quest-{gossip} .strip")
    == ["A player who comes at 01:31 waits until 22:20", "Possible 22:20–02:00"]
  expect tab.texts(css(".quest .figure")) == ["20 h 49 min"]
  toggle(tab, "Fair")
  expect tab.texts(css(".quest .strip")) == ["Whenever they meet awake, someone else is there"]
  expect tab.texts(css(".quest .figure")) == ["Impossible"]
}

// These are the next ids that the sample gives out.
const pedlar = 35
const buy_the_map = 36

// He works at the square during the fair, and that's when his quest is on offer.
fn open_with_pedlar() -> BrowserTab {
  tab = open_tab("/")
  tab.click("Add a person")
  tab.type("Name", "Pedlar")
  tab.click(block_at("22:00–07:00"))
  tab.click("Delete")
  add_block(tab, "Harvest fair", "Work", "10", "14")
  tab.click("Add a quest")
  tab.type("Name", "Buy the map")
  tab.type("Minutes needed", "10")
  tab.type("Cast", "Pedlar")
  tab.click(role(:option, "Pedlar"))
  tab.type("Harvest fair, for this quest", "Needed")
  tab
}

test "a pedlar who's away for the rest of the day can be met only while he works" {
  set_time_limit(120s)
  tab = open_with_pedlar()
  expect chances(tab, buy_the_map) == ["Possible all day", "No wait"]
  tab.click("Every combination")
  expect tab.texts(css("#report-{buy_the_map} .badge"))
    == ["Always possible when on offer, with no wait"]
  tab.click("One day")
  add_block(tab, "Harvest fair", "Away", "14", "10")
  expect chances(tab, buy_the_map) == ["Possible 10:00–14:00", "20 h 9 min"]
  expect on_the_road(tab, pedlar) == "0 min"
  set_time(tab, "13:59")
  expect pawn(tab, pedlar) == "Pedlar, at Square"
  set_time(tab, "14")
  expect tab.count(css("#pawn-{pedlar}")) == 0
}

test "the pedlar's gap before Away is spent away, and the one after it at the square" {
  set_time_limit(120s)
  tab = open_with_pedlar()
  add_block(tab, "Harvest fair", "Away", "18", "8")
  expect day_of(tab, pedlar)
    == ["Free time at Square, 08:00–10:00", "Work at Square, 10:00–14:00", "Away, 14:00–08:00"]
  expect chances(tab, buy_the_map) == ["Possible 08:00–14:00", "18 h 9 min"]
}

test "a guard who's away all day is out of town, unless a later condition brings him back" {
  set_time_limit(120s)
  tab = open_tab("/")
  click_person(tab, sample.voss)
  add_block(tab, "Rain", "Away", "0", "0")
  for quest in [sample.bribe, sample.steal_the_key] {
    expect chances(tab, quest) == ["Voss is out of town", "Impossible"]
  }

  toggle(tab, "Curfew")
  expect day_of(tab, sample.voss) == ["Away, 05:00–21:00", "Work at Square, 21:00–05:00"]
  expect chances(tab, sample.steal_the_key) == ["Voss never arrives at Gatehouse", "Impossible"]
  expect problems(tab, about: "misses a block").is_empty()
}
