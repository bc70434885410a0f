import test_tabs { css }
import ../pages { bars, open_hamlet, toggle }
import ../rules/fixtures { bakery }

with test_tabs

test "a shop is unstaffed while its keeper walks there, unless someone covers" {
  tab = open_hamlet()
  expect bars(tab, "#shop-{bakery} .strip")
    == ["Open 08:00–16:00", "Staffed 08:10–16:00", "Unstaffed 08:00–08:10"]
  expect tab.texts(css(".shop .figure")) == ["10 min"]
  toggle(tab, "Fair")
  expect bars(tab, "#shop-{bakery} .strip") == ["Open 08:00–16:00", "Staffed 03:20–21:00"]
  expect tab.texts(css(".shop .figure")) == ["No gaps"]
}
