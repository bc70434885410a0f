import test_tabs { css, open_tab }
import ../pages {
  add_block, add_rule, bars, block_at, chances, click_person, day_of, lane, on_the_road,
  open_hamlet, problems, saved_town, set_activity, toggle,
}
import ../rules/fixtures { bakery }
import ../rules/sample

with test_tabs

test "a shop is unstaffed while its keeper walks there, unless someone covers" {
  tab = open_hamlet()
  expect bars(tab, "#shop-{bakery} .strip")
    == ["Open 08:00–16:00", "Staffed 08:10–16:00", "Unstaffed 08:00–08:10"]
  expect tab.texts(css(".shop .figure")) == ["10 min"]
  toggle(tab, "Fair")
  expect bars(tab, "#shop-{bakery} .strip") == ["Open 08:00–16:00", "Staffed 03:20–21:00"]
  expect tab.texts(css(".shop .figure")) == ["No gaps"]
}

test "a smith who's away all night is at work on time, and his old home can go" {
  set_time_limit(120s)
  tab = open_tab("/")
  click_person(tab, sample.bram)
  tab.click(block_at("23:00–09:00"))
  expect problems(tab, about: "Smithy").size == 1
  set_activity(tab, "Away")
  expect day_of(tab, sample.bram)[0] == "Work at Smithy, 09:00–17:00"
  expect on_the_road(tab, sample.bram) == "1 h 1 min" and problems(tab, about: "Smithy").is_empty()
  tab.click("Every combination")
  expect tab.count(css("#report-{sample.smithy} td", text: "No gaps")) == 8
  for label in ["One day", "Cottages on the map", "Delete"] { tab.click(label) }
  expect saved_town(tab)?.places.size == 8 and lane(tab).has("Away, 23:00–09:00")
}

test "a baker who's away neither staffs her shop nor disturbs the bribe" {
  set_time_limit(120s)
  tab = open_tab("/")
  click_person(tab, sample.marta)
  add_block(tab, "Curfew", "Away", "8", "12")
  expect bars(tab, "#shop-{sample.bakery} .strip")[3..] == ["Unstaffed 08:00–12:00"]
  toggle(tab, "Harvest fair")
  expect bars(tab, "#shop-{sample.bakery} .strip")[2..] == ["Unstaffed 08:00–14:00"]
  expect chances(tab, sample.bribe)
    == ["Possible 11:31–12:00", "Possible 15:19–16:30", "19 h 20 min"]
  expect problems(tab, about: "The bribe") == [
    "“The bribe” is impossible | They never meet | On every day with Rain and Curfew, but not Harvest fair | Rain + Curfew",
  ]
}

test "a closed shop on a day that can't happen has one mark on the timeline, and both in the report" {
  set_time_limit(120s)
  tab = open_tab("/")
  for label in ["Bakery", "Closed in Harvest fair"] { tab.click(label) }
  add_rule(tab, "Harvest fair", "never with", "Curfew")
  for name in ["Harvest fair", "Curfew"] { toggle(tab, name) }
  expect tab.texts(css(".broken-rule"))
    == ["This day can't happen, since Harvest fair never comes with Curfew."]
  expect tab.texts(css("#shop-{sample.bakery} .figure > *")) == ["3 h", "Closed"]
  expect tab.texts(css("#shop-{sample.smithy} .figure > *")) == ["25 min"]
  expect tab.count(css(".shop .danger")) == 0
  tab.click("Every combination")
  row = "#report-{sample.bakery} tbody tr:nth-child(7 of :has(.day))"
  expect tab.texts(css("{row} .day > *")) == ["Harvest fair + Curfew", "Can't happen", "Closed"]
}
