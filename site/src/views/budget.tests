import test_tabs { css, open_tab }
import ../pages { enter, sum, verdict }

with test_tabs

test "larger type leaves room for fewer stories" {
  tab = open_tab("/")
  tab.type("Type size", "25")
  expect tab.texts(css("#type-size, #measure"))
    == ["12½ pt", "26 lines and about 211 words to a page."]
  expect verdict(tab)[1] == "10 members · 10 of 20 stories · 77 votes"
  expect sum(tab) == "84 of stories + 4 front matter + 8 blank = 96 pages, 6 × 16"
}

test "a budget that's too small for everyone is reported" {
  tab = open_tab("/")
  tab.click("Start stories on the right")
  enter(tab, "Signatures", "4")
  expect verdict(tab)[0] == "The budget falls 4 pages short"
  expect tab.texts(css(".signatures small"))[3..] == ["49–64", "over budget"]
}

test "a budget that makes no sense is turned down" {
  tab = open_tab("/")
  for typed in ["0", "", "2.5", "1000"] {
    enter(tab, "Signatures", typed)
    expect tab.texts(css("#budget")) == ["96 pages"]
  }
}

test "the page size, the signature and the aim each change the book" {
  tab = open_tab("/")
  tab.type("Once everyone is in, aim for", "The most pages of stories")
  expect sum(tab) == "88 of stories + 4 front matter + 4 blank = 96 pages, 6 × 16"
  tab.type("Pages in each", "of_32")
  expect tab.texts(css("#budget")) == ["192 pages"]
  expect sum(tab) == "148 of stories + 5 front matter + 39 blank = 192 pages, 6 × 32"
  tab.type("Page size", "11 × 17 cm")
  expect tab.texts(css("#measure")) == ["25 lines and about 187 words to a page."]
}
