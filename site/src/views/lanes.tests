import random
import test_tabs { BrowserTab, css, open_tab, wait }
import ../pages {
  bars, block_at, busy_hamlet, click_person, day_of, drag, drag_by_finger, hold, lane, open_hamlet,
  open_town, point, saved_town,
}
import ../rules/clock { Span, wrap }
import ../rules/fixtures { ann, away, bakery, block, fair }
import ../rules/sample

with test_tabs

const usual: List<Text> = [
  "Sleep at Cottage, 02:00–08:00",
  "Work at Bakery, 08:00–16:00",
  "Wander at Inn, 18:00–02:00",
]

fn open_wide() -> BrowserTab {
  tab = open_hamlet()
  tab.resize(1440, 900)
  tab
}

test "a dragged block shows its effect at once, trims what it covers, and is one step to undo" {
  tab = open_wide()
  hold(tab, 12.0, 5.0)
  point(tab, 11.0)
  expect tab.texts(css(".shop .figure")) == ["1 h"]
  tab.pointer_up()
  moved: List<Text> = ["Sleep at Cottage, 02:00–07:00", "Work at Bakery, 07:00–15:00", usual[2]]
  expect lane(tab) == moved
  tab.click("Undo")
  expect lane(tab) == usual and tab.is_disabled("Undo")
  tab.click("Redo")
  tab.reload()
  expect lane(tab) == moved
}

test "a block over midnight is resized by either edge" {
  tab = open_wide()
  drag(tab, 18.1, 20.1)
  drag(tab, 1.9, -1.1)
  expect lane(tab) == [usual[0], usual[1], "Wander at Inn, 20:00–23:00"]
}

test "a drag on an empty lane draws an override through midnight, and switches its condition on" {
  tab = open_wide()
  drag(tab, 22.0, 25.0, condition: fair)
  expect lane(tab, condition: fair) == ["Wander at Cottage, 22:00–01:00"]
  expect day_of(tab, ann).has("Wander at Cottage, 22:30–01:00")
}

test "an Away block is dragged, trimmed, nudged, undone and saved like any other" {
  var town = busy_hamlet()
  town.paint(away(ann, "2-8"))
  tab = open_town(town)
  tab.resize(1440, 900)
  drag(tab, 5.0, 6.0)
  expect lane(tab) == ["Away, 03:00–09:00", "Work at Bakery, 09:00–16:00", usual[2]]
  drag(tab, 9.1, 7.1)
  tab.press_in(block_at("03:00–07:00"), "left")
  expect lane(tab) == ["Away, 02:45–06:45", "Work at Bakery, 07:00–16:00", usual[2]]
  tab.click("Undo")
  tab.reload()
  expect lane(tab) == ["Away, 03:00–07:00", "Work at Bakery, 07:00–16:00", usual[2]]
}

test "Escape abandons a drag" {
  tab = open_wide()
  hold(tab, 12.0, 11.0)
  tab.press("escape")
  tab.pointer_up()
  expect lane(tab) == usual and tab.is_disabled("Undo")
  expect tab.texts(css(".shop .figure")) == ["10 min"]
}

test "a drag whose lanes are folded away still ends at its drop" {
  tab = open_wide()
  hold(tab, 12.0, 11.0)
  for _ in 0..2 { tab.press_in(css("#person-{ann} button"), "enter") }
  expect tab.count(css(".lane")) == 0
  tab.pointer_up()
  expect tab.texts(css(".shop .figure")) == ["1 h"]
  tab.click("Undo")
  expect tab.texts(css(".shop .figure")) == ["10 min"] and tab.is_disabled("Undo")
}

test "a finger rests on a block to drag it" {
  tab = open_wide()
  drag_by_finger(tab, 12.0, 14.0)
  expect lane(tab)[1] == "Work at Bakery, 10:00–18:00"
}

test "the arrow keys move a block, or with Shift its end" {
  tab = open_hamlet()
  tab.focus(block_at("08:00–16:00"))
  for key in ["right", "right", "shift+left"] { tab.press(key) }
  expect lane(tab) == [usual[0], "Work at Bakery, 08:30–16:15", usual[2]]
}

test "neither a drag nor Undo erases what another tab did meanwhile" {
  tab = open_wide()
  drag(tab, 18.1, 20.1)
  other = open_tab("/")
  hold(tab, 12.0, 11.0)
  other.press_in(block_at("08:00–16:00"), "right")
  tab.pointer_up()
  expect lane(tab) == [usual[0], "Work at Bakery, 08:15–16:15", "Wander at Inn, 20:00–02:00"]
  expect tab.is_disabled("Undo")
}

test "a block that the arrow keys take over another and back leaves it whole" {
  tab = open_hamlet()
  tab.focus(block_at("08:00–16:00"))
  for key in ["left", "right"] {
    for _ in 0..24 { tab.press(key) }
  }

  expect lane(tab) == usual
}

test "whatever way the keys take a block, it trims only what it ends up on" {
  set_time_limit(120s)
  tab = open_hamlet()
  from = block(ann, "8-16", :work, bakery)
  tab.focus(block_at(from.span.text()))
  var rng = random.new(each(0..3)), span = from.span
  for _ in 0..8 {
    (key, distance) = if rng.chance(0.5) { ("left", -15) } else { ("right", 15) }
    has_shift = rng.chance(0.3)
    for _ in 0..=rng.below(12) {
      tab.press(if has_shift { "shift+{key}" } else { key })
      span = if has_shift {
        Span { ..span, length: (span.length + distance).clamp(15, 1440) }
      } else {
        Span { ..span, start: wrap(span.start + distance) }
      }

      var dropped = busy_hamlet()
      dropped.replace_block(from, Block { ..from, span })
      expect saved_town(tab) == dropped
    }
  }
}

test "a block stays under the pointer when the timeline is scrolled during its drag" {
  tab = open_hamlet()
  tab.resize(1030, 800)
  hold(tab, 12.0, 13.0)
  before = tab.bounding_box(css("#lane-0 .strip")).x
  tab.scroll_by(css("#lane-0 .strip"), 150.0, 0.0)
  wait(1s)
  expect tab.bounding_box(css("#lane-0 .strip")).x < before - 100.0
  point(tab, 14.0)
  tab.pointer_up()
  expect lane(tab) == [usual[0], "Work at Bakery, 10:00–18:00", usual[2]]
}

test "whatever is dragged, it goes by where the pointer is on the strip as that's now drawn" {
  tab = open_hamlet()
  (from, times) =
    each((8.1, "12:00–16:00"), (12.0, "08:00–16:00"), (15.9, "08:00–12:00"), (17.0, "12:00–17:00"))
  tab.resize(1030, 800)
  hold(tab, from, 13.0)
  if each(true, false) {
    tab.scroll_by(css("#lane-0 .strip"), 150.0, 0.0)
  } else {
    tab.resize(1440, 900)
  }

  wait(1s)
  point(tab, 12.0)
  expect tab.texts(css("#lane-0 .figure")) == [times]
}

test "no key changes the town under a drag" {
  set_time_limit(120s)
  tab = open_tab("/")
  tab.resize(1440, 900)
  tab.click("Add a quest")
  click_person(tab, sample.bram)
  (before, saved) = (lane(tab), saved_town(tab))
  tab.click(block_at("09:00–17:00"))
  hold(tab, 13.0, 12.0)
  for key in ["ctrl+z", "delete", "right"] { tab.press(key) }
  expect saved_town(tab) == saved
  tab.pointer_up()
  expect lane(tab)
    == ["Work at Smithy, 08:00–16:00", before[1], before[2], "Sleep at Cottages, 23:00–08:00"]
  expect bars(tab, "#shop-{sample.smithy} .strip").last() == "Unstaffed 16:00–17:00"
  expect tab.count(css(".quest")) == 5
  tab.click("Undo")
  expect lane(tab) == before and tab.count(css(".quest")) == 5
}
