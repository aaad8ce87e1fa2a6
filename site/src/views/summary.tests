import test_tabs { css, open_tab }
import ../pages { sum, verdict }

with test_tabs

test "the sample fills its six signatures" {
  tab = open_tab("/")
  expect verdict(tab) == ["Every member has a place", "10 members · 14 of 20 stories · 105 votes"]
  expect sum(tab) == "87 of stories + 4 front matter + 5 blank = 96 pages, 6 × 16"
}

test "the strip of signatures has a sliver for each page" {
  tab = open_tab("/")
  expect tab.texts(css(".signatures small"))
    == ["1–16", "17–32", "33–48", "49–64", "65–80", "81–96"]
  expect tab.count(css(".bundle i")) == 96 and tab.count(css(".bundle .opens")) == 14
  expect tab.count(css(".bundle .blank")) == 5
}
