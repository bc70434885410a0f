import test_tabs { css }
import ../pages { bars, gossip, open_hamlet, toggle }

with test_tabs

test "an encounter shows its window and its longest wait, or why it has none" {
  tab = open_hamlet()
  expect bars(tab, "#quest-{gossip} .strip")
    == ["A player who comes at 01:31 waits until 16:20", "Possible 16:20–02:00"]
  expect tab.texts(css(".quest .figure")) == ["14 h 49 min"]
  toggle(tab, "Rain")
  expect bars(tab, "#quest-{gossip} .strip")
    == ["A player who comes at 01:31 waits until 22:20", "Possible 22:20–02:00"]
  expect tab.texts(css(".quest .figure")) == ["20 h 49 min"]
  toggle(tab, "Fair")
  expect tab.texts(css(".quest .strip")) == ["Whenever they meet awake, someone else is there"]
  expect tab.texts(css(".quest .figure")) == ["Impossible"]
}
