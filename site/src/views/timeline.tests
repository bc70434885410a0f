import test_tabs { css }
import ../pages { drawn_times, open_hamlet }

test "bars are drawn at the times that they say" with test_tabs {
  tab = open_hamlet()
  tab.resize(1440, 900)
  expect drawn_times(tab, "#quest-20", ".wait") == "01:31–16:20"
  expect drawn_times(tab, "#quest-20", ".window.continues") == "16:20–00:00"
  expect drawn_times(tab, "#shop-2", ".hours") == "08:00–16:00"
  expect drawn_times(tab, "#shop-2", ".work") == "08:10–16:00"
  expect drawn_times(tab, "#shop-2", ".gap") == "08:00–08:10"
  expect drawn_times(tab, "#lane-0", ".sleep") == "02:00–08:00"
}

// A shop's bars are all in its panel, the report or the list of problems, which have their own
// tests.
test "what a person's or a quest's bars say on hover, their panel says for that day"
    with test_tabs {
  tab = open_hamlet()
  row = each("#person-4", "#person-5", "#quest-20")
  tab.press_in(css("{row} button"), "enter")
  for _ in 0..2 {
    expect tab.texts(css(".editor .facts li")) == pages.bars(tab, "{row} .strip")
    pages.toggle(tab, "Rain")
  }
}
