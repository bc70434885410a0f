import test_tabs { css }
import ../pages { bars, busy_hamlet, drawn_times, gossip, open_hamlet, open_town, toggle }
import ../rules/fixtures { ann, bakery, bob, fair, rain }
import ../rules/parts { Place, Quest }

test "bars are drawn at the times that they say" with test_tabs {
  tab = open_hamlet()
  tab.resize(1440, 900)
  expect drawn_times(tab, "#quest-{gossip}", ".wait") == "01:31–16:20"
  expect drawn_times(tab, "#quest-{gossip}", ".window.continues") == "16:20–00:00"
  expect drawn_times(tab, "#shop-{bakery}", ".hours") == "08:00–16:00"
  expect drawn_times(tab, "#shop-{bakery}", ".work") == "08:10–16:00"
  expect drawn_times(tab, "#shop-{bakery}", ".gap") == "08:00–08:10"
  expect drawn_times(tab, "#lane-0", ".sleep") == "02:00–08:00"
}

// A shop's bars are all in its panel, the report or the list of problems, which have their own
// tests.
test "what a person's or a quest's bars say on hover, their panel says for that day"
    with test_tabs {
  tab = open_hamlet()
  row = each("#person-{ann}", "#person-{bob}", "#quest-{gossip}")
  tab.press_in(css("{row} button"), "enter")
  for _ in 0..2 {
    expect tab.texts(css(".editor .facts li")) == bars(tab, "{row} .strip")
    toggle(tab, "Rain")
  }
}

test "only problems are red, and rows that are closed or not on offer say so" with test_tabs {
  var town = busy_hamlet()
  town.put_quest(Quest { ..town.quests[0], rules_out: [fair], wait_limit: 900 })
  town.put_place(Place { ..town.places[1], closed_in: [rain] })
  tab = open_town(town)
  (red, marks) = (css(".timeline :is(.figure .danger, .impossible)"), css(".timeline .mark"))
  expect tab.texts(red) == ["10 min"] and tab.count(marks) == 0 and tab.count(css(".excused")) == 0
  toggle(tab, "Rain")
  expect tab.texts(red) == ["20 h 49 min"] and tab.texts(marks) == ["Closed"]
  expect tab.texts(css(".shop .figure span")) == ["10 min"] and tab.count(css(".excused .gap")) == 1
  toggle(tab, "Fair")
  expect tab.count(red) == 0 and tab.texts(marks) == ["Closed", "Not on offer"]
  expect tab.texts(css(".quest .figure strong")) == ["Impossible"]
  expect tab.attribute(css(".quest .badge"), "aria-label") == "Too long a wait in 1 combination"
}

// The cell that holds "Everyone" is opaque, and is drawn over the ruler.
test "on a phone, nothing covers the time on the ruler" with test_tabs {
  tab = open_hamlet()
  tab.resize(390, 800)
  expect tab.texts(css(".knob")) == ["17:12"]
  knob = tab.bounding_box(css(".knob"))
  (above, ruler) = (tab.bounding_box(css(".ruler > .name")), tab.bounding_box(css(".ruler")))
  expect above.y + above.height <= knob.y and knob.y + knob.height <= ruler.y + ruler.height
  expect ruler.x <= knob.x and knob.x + knob.width <= ruler.x + ruler.width
}
