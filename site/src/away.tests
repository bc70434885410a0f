// Being away, tried on the sample town.
import test_tabs { BrowserTab, css, open_tab, role }
import ./pages {
  add_block, bars, block_at, chances, click_person, day_of, lane, on_the_road, open_file,
  open_sample_with, pawn, problems, sample_problems, saved_town, set_activity, set_time, toggle,
  walks,
}
import ./rules/fixtures { away, block }
import ./rules/sample

with test_tabs

// These are the next ids that the sample gives out.
const pedlar = 35
const buy_the_map = 36

// He works at the square during the fair, and that's when his quest is on offer.
fn open_with_pedlar() -> BrowserTab {
  tab = open_tab("/")
  tab.click("Add a person")
  tab.type("Name", "Pedlar")
  tab.click(block_at("22:00–07:00"))
  tab.click("Delete")
  add_block(tab, "Harvest fair", "Work", "10", "14")
  tab.click("Add a quest")
  tab.type("Name", "Buy the map")
  tab.type("Minutes needed", "10")
  tab.type("Cast", "Pedlar")
  tab.click(role(:option, "Pedlar"))
  tab.type("Harvest fair, for this quest", "Needed")
  tab
}

test "a pedlar who's away for the rest of the day can be met only while he works" {
  set_time_limit(120s)
  tab = open_with_pedlar()
  expect chances(tab, buy_the_map) == ["Possible all day", "No wait"]
  tab.click("Every combination")
  expect tab.texts(css("#report-{buy_the_map} .badge"))
    == ["Always possible when on offer, with no wait"]
  tab.click("One day")
  add_block(tab, "Harvest fair", "Away", "14", "10")
  expect chances(tab, buy_the_map) == ["Possible 10:00–14:00", "20 h 9 min"]
  expect on_the_road(tab, pedlar) == "0 min"
  set_time(tab, "13:59")
  expect pawn(tab, pedlar) == "Pedlar, at Square"
  set_time(tab, "14")
  expect tab.count(css("#pawn-{pedlar}")) == 0
}

test "the pedlar's gap before Away is spent away, and the one after it at the square" {
  set_time_limit(120s)
  tab = open_with_pedlar()
  add_block(tab, "Harvest fair", "Away", "18", "8")
  expect day_of(tab, pedlar)
    == ["Free time at Square, 08:00–10:00", "Work at Square, 10:00–14:00", "Away, 14:00–08:00"]
  expect chances(tab, buy_the_map) == ["Possible 08:00–14:00", "18 h 9 min"]
}

test "a smith who's away all night is at work on time, and his old home can go" {
  set_time_limit(120s)
  tab = open_tab("/")
  click_person(tab, sample.bram)
  tab.click(block_at("23:00–09:00"))
  expect problems(tab, about: "Smithy").size == 1
  set_activity(tab, "Away")
  expect day_of(tab, sample.bram)[0] == "Work at Smithy, 09:00–17:00"
  expect on_the_road(tab, sample.bram) == "1 h 1 min" and problems(tab, about: "Smithy").is_empty()
  tab.click("Every combination")
  expect tab.count(css("#report-{sample.smithy} td", text: "No gaps")) == 8
  for label in ["One day", "Cottages on the map", "Delete"] { tab.click(label) }
  expect saved_town(tab)?.places.size == 8 and lane(tab).has("Away, 23:00–09:00")
}

test "a baker who's away neither staffs her shop nor disturbs the bribe" {
  set_time_limit(120s)
  tab = open_tab("/")
  click_person(tab, sample.marta)
  add_block(tab, "Curfew", "Away", "8", "12")
  expect bars(tab, "#shop-{sample.bakery} .strip")[3..] == ["Unstaffed 08:00–12:00"]
  toggle(tab, "Harvest fair")
  expect bars(tab, "#shop-{sample.bakery} .strip")[2..] == ["Unstaffed 08:00–14:00"]
  expect chances(tab, sample.bribe)
    == ["Possible 11:31–12:00", "Possible 15:19–16:30", "19 h 20 min"]
  expect problems(tab, about: "The bribe") == [
    "“The bribe” is impossible | They never meet | On every day with Rain and Curfew, but not Harvest fair | Rain + Curfew",
  ]
}

test "a guard who's away all day is out of town, unless a later condition brings him back" {
  set_time_limit(120s)
  tab = open_tab("/")
  click_person(tab, sample.voss)
  add_block(tab, "Rain", "Away", "0", "0")
  for quest in [sample.bribe, sample.steal_the_key] {
    expect chances(tab, quest) == ["Voss is out of town", "Impossible"]
  }

  toggle(tab, "Curfew")
  expect day_of(tab, sample.voss) == ["Away, 05:00–21:00", "Work at Square, 21:00–05:00"]
  expect chances(tab, sample.steal_the_key) == ["Voss never arrives at Gatehouse", "Impossible"]
  expect problems(tab, about: "misses a block").is_empty()
}

// Odile's night at the jetty is spent away, and the town has been downloaded.
fn open_with_odile_away() -> BrowserTab {
  tab = open_tab("/")
  tab.click(block_at("23:30–02:00"))
  set_activity(tab, "Away")
  tab.click("Download")
  tab
}

test "time away goes with a download, and only Undo brings back a block's old place" {
  set_time_limit(120s)
  tab = open_with_odile_away()
  fresh = open_tab("/", browser: "another")
  open_file(fresh, tab.downloads()[0].text())
  fresh.click("Replace")
  for shown in [tab, fresh] {
    expect day_of(shown, sample.odile)[0] == "Free time at Tavern, 02:00–03:00"
    expect on_the_road(shown, sample.odile) == "54 min"
    expect chances(shown, sample.bribe) == ["Possible 15:20–16:30", "23 h 9 min"]
  }

  expect saved_town(fresh) == saved_town(tab)
  set_activity(tab, "Wander")
  expect lane(tab)[4] == "Wander at Square, 23:30–02:00"
  for _ in 0..2 { tab.click("Undo") }
  expect lane(tab)[4] == "Wander at Jetty, 23:30–02:00"
}

// The sample, as the page wrote it before there were Away blocks.
const older_town: Str = embed "before_away.json"

test "a file is refused if its Away block has a place, or another has none" {
  set_time_limit(120s)
  tab = open_with_odile_away()
  before = saved_town(tab)
  (file, reason) = each(
    (
      tab.downloads()[0].text().replace(`"away"`, `"away", "place": 8`),
      "is Away, so it can't have a place.",
    ),
    (
      older_town.replace(`150},"activity":"wander","place":8`, `150},"activity":"wander"`),
      "has no place, and only an Away block can do without one.",
    ),
  )
  open_file(tab, file)
  expect tab.has_text(
    css(".toast"),
    "That file wasn't opened. One of Odile's usual blocks, 23:30–02:00, {reason}",
  )
  expect saved_town(tab) == before and not tab.is_visible("Replace")
}

test "a file from before there were Away blocks opens with the problems that it had" {
  set_time_limit(120s)
  tab = open_with_odile_away()
  open_file(tab, older_town)
  tab.click("Replace")
  expect saved_town(tab) == sample.wickerford()
  expect problems(tab) == sample_problems
}

test "a short time away doesn't get Marta to the orchard any sooner" {
  set_time_limit(120s)
  tab = open_sample_with([away(sample.marta, "18-18:15", when: sample.fair)])
  toggle(tab, "Harvest fair")
  expect walks(tab, sample.marta).has("Walk to Orchard, 18:15–18:31")
  expect on_the_road(tab, sample.marta) == "1 h 8 min"
  set_time(tab, "18:14")
  expect tab.count(css("#pawn-{sample.marta}")) == 0
  set_time(tab, "18:15")
  expect pawn(tab, sample.marta) == "Marta, walking from Square to Orchard"
  expect problems(tab) == sample_problems
}

test "Bram's time away holds only as much of his walk to work as fits in it" {
  set_time_limit(120s)
  (times, drawn, gaps, total): (Text, List<Text>, List<Text>, Text) = each(
    ("8:45-9", ["09:00–09:10"], ["09:00–09:10"], "1 h 52 min"),
    ("8:36-9", ["09:00–09:01"], ["09:00–09:01"], "1 h 43 min"),
    ("8:35-9", [], [], "1 h 42 min"),
    ("9:05-9:06", ["09:00–09:05", "09:06–09:25"], ["09:00–09:25"], "2 h 6 min"),
    ("12-12:01", ["09:00–09:25"], ["09:00–09:25", "12:00–12:01"], "2 h 7 min"),
  )
  tab = open_sample_with([away(sample.bram, times)])
  expect walks(tab, sample.bram).filter(leg => leg.contains("Smithy"))
    == drawn.map(span => "Walk to Smithy, {span}")
  expect bars(tab, "#shop-{sample.smithy} .strip").filter(bar => bar.starts_with("Unstaffed"))
    == gaps.map(span => "Unstaffed {span}")
  expect tab.has_text(css("#shop-{sample.smithy} .figure"), "No gaps") == gaps.is_empty()
  expect on_the_road(tab, sample.bram) == total
}

test "what's left of a walk is drawn after a time away that spans midnight" {
  set_time_limit(120s)
  tab = open_sample_with([
    away(sample.pip, "23:55-0:05"),
    block(sample.pip, "0:05-2", :sleep, sample.cottages),
  ])
  expect walks(tab, sample.pip)[0] == "Walk to Cottages, 00:05–00:36"
  expect on_the_road(tab, sample.pip) == "2 h 13 min"
}

test "what's left of a walk can make someone miss a block" {
  set_time_limit(120s)
  tab = open_sample_with([
    away(sample.pip, "14:55-15"),
    block(sample.pip, "15:10-20", :work, sample.tavern),
  ])
  expect walks(tab, sample.pip).has("Walk to Tavern, 15:00–15:41")
  [missed] = problems(tab, about: "Pip misses a block") else panic("it isn't listed once")
  expect missed.contains("15:00–15:10") and missed.contains("| On every day without Rain |")
}

test "a walk is named for where it's leading in its last drawn minute" {
  set_time_limit(120s)
  detour = block(sample.pip, "10:15-10:30", :wander, sample.square)
  tab = open_sample_with([detour, away(sample.pip, "10:30-20")])
  expect day_of(tab, sample.pip)[2..]
    == ["Walk to Jetty, 10:00–10:30", "Away, 10:30–20:00", "Work at Tavern, 20:00–02:00"]
}

test "going away drops none of the walks that are waiting" {
  set_time_limit(120s)
  tab = open_sample_with([
    block(sample.pip, "10:15-10:30", :wander, sample.square),
    away(sample.pip, "10:30-10:45"),
  ])
  expect walks(tab, sample.pip)[1..3]
    == ["Walk to Jetty, 10:00–10:30", "Walk to Jetty, 10:45–11:58"]
  expect on_the_road(tab, sample.pip) == "3 h 10 min"
  for (time, walk) in [
    ("10:55", "Cottages to Jetty"), ("10:56", "Jetty to Square"), ("11:27", "Square to Jetty"),
  ] {
    set_time(tab, time)
    expect pawn(tab, sample.pip) == "Pip, walking from {walk}"
  }
}
