import test_tabs
import ../pages { drawn_times, open_hamlet }

test "bars are drawn at the times that they say" with test_tabs {
  tab = open_hamlet()
  tab.resize(1440, 900)
  expect drawn_times(tab, "#quest-20", ".wait") == "01:31–16:20"
  expect drawn_times(tab, "#quest-20", ".window.continues") == "16:20–00:00"
  expect drawn_times(tab, "#shop-2", ".hours") == "08:00–16:00"
  expect drawn_times(tab, "#shop-2", ".work") == "08:10–16:00"
  expect drawn_times(tab, "#shop-2", ".gap") == "08:00–08:10"
  expect drawn_times(tab, "#lane-0", ".sleep") == "02:00–08:00"
}
