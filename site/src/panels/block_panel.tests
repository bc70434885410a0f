import random
import test_tabs { BrowserTab, css, open_tab, role }
import ../pages {
  add_block, block_at, click_person, day_of, lane, open_hamlet, open_sample_with, open_town,
  problems, sample_problems, saved_town, set_activity, set_times,
}
import ../rules/clock { time_text }
import ../rules/fixtures { ann, away, bakery, cottage, hamlet_with, inn, rain }
import ../rules/parts { Id, Lane }
import ../rules/sample
import ../rules/town { Town }

with test_tabs

test "a block's activity, place and times are changed in its panel" {
  tab = open_hamlet()
  tab.click(block_at("16:00–22:00"))
  expect tab.is_visible("Ann, Rain") and tab.texts(css(".toggle[aria-pressed=true]")) == ["Rain"]
  set_activity(tab, "Sleep")
  tab.type("Place", "Cottage")
  tab.type("From", "23:07")
  tab.type("Until", "4")
  tab.press("enter")
  expect lane(tab, condition: rain) == ["Sleep at Cottage, 23:07–04:00"]
  expect tab.value("Until") == "04:00"
  tab.click("Delete")
  expect lane(tab, condition: rain).is_empty() and not tab.is_visible("Ann, Rain")
}

test "a time that can't be read changes nothing, and doesn't follow to the next block" {
  tab = open_hamlet()
  tab.click(block_at("08:00–16:00"))
  tab.type("From", "dawn")
  tab.click("Set times")
  expect tab.count(css(".editor [role=alert]")) == 1 and tab.is_disabled("Undo")
  tab.click(block_at("02:00–08:00"))
  expect tab.value("From") == "02:00" and tab.count(css(".editor [role=alert]")) == 0
}

test "a new block takes free time if there is any, and otherwise waits for Set times" {
  tab = open_hamlet()
  tab.click("Add a block to Usual day")
  expect lane(tab)[2] == "Wander at Cottage, 16:00–18:00"
  full = lane(tab)
  tab.click("Add a block to Usual day")
  expect lane(tab) == full and tab.has_text(css(".editor"), "Set times lays it down")
  tab.click("Set times")
  expect not tab.has_text(css(".editor"), "Set times lays it down")
  expect tab.is_focused(block_at("12:00–14:00"))
  expect lane(tab)[1..4] == [
    "Work at Bakery, 08:00–12:00",
    "Wander at Cottage, 12:00–14:00",
    "Work at Bakery, 14:00–16:00",
  ]
  expect tab.is_visible("Ann, usual day")
  tab.click("Undo")
  expect not tab.is_visible("Ann, usual day")
}

test "a new block that's waiting goes with its place, and can't stop being Away without one" {
  var town = hamlet_with([away(ann, "0-0")])
  for id in [cottage, bakery, inn] { town.remove_place(id) }
  tab = open_town(town)
  for label in ["Add a place", "Add a block to Usual day", "Undo"] { tab.click(label) }
  expect tab.count(css(".editor")) == 0
  for label in ["Redo", "Add a block to Usual day"] { tab.click(label) }
  for label in ["Away", "Undo", "Sleep"] { tab.click(role(:button, label)) }
  expect tab.has_text(css(".toast"), "Add a place to the map first.") and saved_town(tab) == town
  expect tab.texts(css(".editor [aria-pressed=true]")) == ["Away"]
}

test "a block keeps its place until it's Away, and then comes back where a new block would be" {
  tab = open_hamlet()
  tab.click(block_at("16:00–22:00"))
  set_activity(tab, "Wander")
  expect lane(tab, condition: rain) == ["Wander at Bakery, 16:00–22:00"]
  expect tab.count(css(".editor select")) == 1
  set_activity(tab, "Away")
  expect lane(tab, condition: rain) == ["Away, 16:00–22:00"]
  expect tab.count(css(".editor select")) == 0
  set_activity(tab, "Work")
  expect lane(tab, condition: rain) == ["Work at Cottage, 16:00–22:00"]
}

test "a town with no places keeps an Away block as it is, and says why" {
  var town = hamlet_with([away(ann, "8-16")])
  for id in [cottage, bakery, inn] { town.remove_place(id) }
  tab = open_town(town)
  tab.click(block_at("08:00–16:00"))
  set_activity(tab, "Sleep")
  expect tab.has_text(
    css(".toast"),
    "Only an Away block can do without a place. Add a place to the map first.",
  )
  expect saved_town(tab) == town and tab.is_disabled("Undo")
  expect tab.texts(css(".editor [aria-pressed=true]")) == ["Away"]
}

test "the four kinds of block fit the narrowest panels" {
  tab = open_hamlet()
  tab.click(block_at("08:00–16:00"))
  tab.resize(each(320, 1030), 800)
  (row, last) = (tab.bounding_box(css(".segmented")), tab.bounding_box(role(:button, "Away")))
  expect last.x + last.width <= row.x + row.width
}

const brams_day: List<Text> = [
  "Work at Smithy, 09:00–17:00",
  "Wander at Orchard, 17:00–19:00",
  "Wander at Tavern, 19:00–23:00",
  "Sleep at Cottages, 23:00–09:00",
]

fn open_bram() -> BrowserTab {
  tab = open_tab("/")
  click_person(tab, sample.bram)
  tab
}

fn is_untouched(tab: BrowserTab) -> Bool {
  lane(tab) == brams_day and problems(tab) == sample_problems and tab.is_disabled("Undo")
}

test "a new block in a full lane changes nothing, however its panel is left" {
  set_time_limit(120s)
  tab = open_bram()
  tab.click("Add a block to Usual day")
  set_activity(tab, "Away")
  expect is_untouched(tab) and tab.texts(css(".editor [aria-pressed=true]")) == ["Away"]
  tab.type("From", "20:00")
  match each("Close", "Delete", "escape", "delete", "reload") {
    "escape" => tab.press("escape")
    "delete" => tab.press_in(role(:button, "Away"), "delete")
    "reload" => tab.reload()
    button => tab.click(button)
  }

  expect tab.count(css(".editor")) == 0 and saved_town(tab) is none
  click_person(tab, sample.bram)
  expect is_untouched(tab)
}

test "Set times lays a new block down where the designer says, as one step to undo" {
  set_time_limit(120s)
  tab = open_bram()
  add_block(tab, "Usual day", "Away", "20:00", "21:00")
  expect lane(tab) == [
    brams_day[0], brams_day[1], "Wander at Tavern, 19:00–20:00", "Away, 20:00–21:00",
    "Wander at Tavern, 21:00–23:00", brams_day[3],
  ]
  expect problems(tab, about: "Smithy")
    == ["Smithy is unstaffed | 09:00–09:25 | Whatever the conditions"]
  tab.click("Undo")
  expect is_untouched(tab)
}

test "a lane that has free time gets its block at once" {
  set_time_limit(120s)
  tab = open_bram()
  tab.click("Add a block to Harvest fair")
  expect lane(tab, condition: sample.fair) == ["Wander at Square, 12:00–14:00"]
}

// What the lane's block has them doing at each minute.
fn minutes_of(town: Town, of: Lane) -> List<(Activity, Id?)?> {
  own = town.blocks_in(of)
  List.filled_by(
    1440,
    minute => own.first_where(it => it.span.has(minute)).map(it => (it.activity, it.place)),
  )
}

test "whatever a lane holds, adding a block cuts others only at the times that are chosen" {
  set_time_limit(120s)
  var rng = random.new(each(0..3))
  (name, condition): (Text, Id?) = each(("Usual day", none), ("Rain", rain))
  target = Lane { person: ann, condition }
  var town = fixtures.hamlet()

  // The first block leaves this much of the day free, and the others may take some of that.
  for length in [1440 - each(0, 1, 600), 1 + rng.below(300), 1 + rng.below(300)] {
    span = Span { start: rng.below(1440), length }
    town.paint(Block { lane: target, span, activity: :work, place: [bakery, inn][rng.below(2)] })
  }

  chosen = Span { start: rng.below(1440), length: 1 + rng.below(300) }
  tab = open_town(town)
  tab.click("Add a block to {name}")
  tab.type("From", time_text(chosen.start))
  tab.type("Until", time_text(chosen.end()))
  set_activity(tab, "Sleep")
  tab.type("Place", "Inn")
  before = minutes_of(town, target)
  for minute, doing in minutes_of(saved_town(tab) else panic("the town has gone"), target) {
    expect before[minute] is none or doing == before[minute]
  }

  tab.click("Set times")
  for minute, doing in minutes_of(saved_town(tab) else panic("the town has gone"), target) {
    expect doing
      == if chosen.has(minute) { some((Activity.sleep, some(inn))) } else { before[minute] }
  }
}

test "a new block leaves its condition off until it's laid down, and goes if that's deleted" {
  set_time_limit(120s)
  tab = open_sample_with([away(sample.bram, "0-0", when: sample.rain)])
  switched_on = css(".toggle[aria-pressed=true]")
  click_person(tab, sample.bram)
  tab.click("Add a block to Rain")
  expect tab.is_visible("Bram, Rain") and tab.count(switched_on) == 0
  if each(true, false) {
    set_times(tab, "10", "11")
    expect tab.texts(switched_on) == ["Rain"]
    expect day_of(tab, sample.bram) == ["Wander at Square, 10:00–11:00", "Away, 11:00–10:00"]
  } else {
    for label in ["Edit the conditions", "Delete Rain", "Done"] { tab.click(label) }
    expect tab.count(css(".editor")) == 0
  }
}

test "Set times stands out while a new block waits for it, and otherwise once the times differ" {
  set_time_limit(120s)
  tab = open_bram()
  standing_out = css(".times .primary")
  tab.click("Add a block to Usual day")
  expect tab.texts(standing_out) == ["Set times"]
  tab.click("Set times")
  expect tab.count(standing_out) == 0
  tab.type("Until", "15")
  expect tab.texts(standing_out) == ["Set times"]
}
