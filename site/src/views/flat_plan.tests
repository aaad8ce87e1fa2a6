import test_tabs { css, open_tab }

with test_tabs

test "the flat plan has every page, and names the stories in the contents' order" {
  tab = open_tab("/")
  expect tab.count(css(".plan li")) == 49 and tab.count(css(".plan .sheet")) == 96
  expect tab.count(css(".plan .lines")) == 87 and tab.count(css(".plan .blank")) == 5
  expect tab.count(css(".plan .mood-bleak")) == 8
  expect tab.texts(css(".plan .starts")) == tab.texts(css(".entry-title"))
}

test "the flat plan and the strip of signatures both open the book" {
  tab = open_tab("/")
  tab.click(css(".starts", text: "El último subte"))
  expect tab.texts(css("#open-at")) == ["Pages 6–7 of 96"]
  tab.click(css(".signatures li:nth-child(2) span:last-child"))
  expect tab.texts(css(".plan [aria-current=true] .numbers")) == ["32–33"]
}
