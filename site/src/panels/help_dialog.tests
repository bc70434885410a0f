import test_tabs { css }
import ../pages { open_hamlet }

with test_tabs

test "the help explains the four settings" {
  tab = open_hamlet()
  tab.click("How it works")
  expect tab.texts(css(".help b")) == [
    "Which days can happen.",
    "When a quest is on offer.",
    "When a shop is closed.",
    "The longest acceptable wait.",
  ]
}

test "the help explains being away" {
  tab = open_hamlet()
  tab.click("How it works")
  expect tab.is_visible("Send someone away")
    and tab.has_text(css(".help"), "An Away block has no place.")
  expect tab.has_text(css(".help"), "It holds only as much travelling as fits in it.")
}
