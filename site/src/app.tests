import test_tabs { css, open_tab, role }
import ./pages { enter, enter_count, open_section, open_settled, open_with_saved, sum, verdict }
import ./rules/helpers { anthology_of, story }

with test_tabs

test "the sample fills its six signatures" {
  tab = open_tab("/")
  expect verdict(tab) == ["Every member has a place", "10 members · 14 of 20 stories · 105 votes"]
  expect sum(tab) == "87 of stories + 4 front matter + 5 blank = 96 pages, 6 × 16"
}

test "the strip of signatures has a sliver for each page" {
  tab = open_tab("/")
  expect tab.texts(css(".signatures small"))
    == ["1–16", "17–32", "33–48", "49–64", "65–80", "81–96"]
  expect tab.count(css(".bundle i")) == 96 and tab.count(css(".bundle .opens")) == 14
  expect tab.count(css(".bundle .blank")) == 5
}

test "larger type leaves room for fewer stories" {
  tab = open_tab("/")
  tab.type("Type size", "25")
  expect tab.texts(css("#type-size, #measure"))
    == ["12½ pt", "26 lines and about 211 words to a page."]
  expect verdict(tab)[1] == "10 members · 10 of 20 stories · 77 votes"
  expect sum(tab) == "84 of stories + 4 front matter + 8 blank = 96 pages, 6 × 16"
}

test "a budget that's too small for everyone is reported" {
  tab = open_tab("/")
  tab.click("Start stories on the right")
  enter(tab, "Signatures", "4")
  expect verdict(tab)[0] == "The budget falls 4 pages short"
  expect tab.texts(css(".signatures small"))[3..] == ["49–64", "over budget"]
}

test "a budget that makes no sense is turned down" {
  tab = open_tab("/")
  for typed in ["0", "", "2.5", "1000"] {
    enter(tab, "Signatures", typed)
    expect tab.texts(css("#budget")) == ["96 pages"]
  }
}

test "every view fits a phone" {
  tab = open_tab("/")
  tab.resize(360, 800)
  if each(false, true) {
    // This brings out the longest of the remedies.
    tab.click("Settle this book")
    tab.click(role(:tab, "Order"))
    enter_count(tab, "Sudestada", "11")
  }

  for name in ["Book", "Order", "Submissions", "Type sizes"] {
    tab.click(role(:tab, name))
    expect not tab.overflows_horizontally(css("html"))
  }
}

test "the page size, the signature and the aim each change the book" {
  tab = open_tab("/")
  tab.type("Once everyone is in, aim for", "The most pages of stories")
  expect sum(tab) == "88 of stories + 4 front matter + 4 blank = 96 pages, 6 × 16"
  tab.type("Pages in each", "of_32")
  expect tab.texts(css("#budget")) == ["192 pages"]
  expect sum(tab) == "148 of stories + 5 front matter + 39 blank = 192 pages, 6 × 32"
  tab.type("Page size", "11 × 17 cm")
  expect tab.texts(css("#measure")) == ["25 lines and about 187 words to a page."]
}

test "a workshop of 35 members and 150 stories fills 24 signatures" {
  set_time_limit(120s)
  var large = anthology_of(
    List.filled_by(150, id => story(id, "Member {id % 35}", 1 + id * 7 % 13, votes: id % 23))
  )
  large.format.signatures = 24
  tab = open_with_saved(large)
  expect verdict(tab)[0] == "Every member has a place" and verdict(tab)[1].starts_with("35 members")
  expect sum(tab).ends_with("= 384 pages, 24 × 16")
}

test "no run of clicks and keys makes the page panic" {
  set_time_limit(120s)
  open_section(each("Book", "Order", "Submissions", "Type sizes")).run_random_steps(30)
}

test "no run of clicks and keys makes a settled book's page panic" {
  set_time_limit(120s)
  open_settled(each("Order", "Submissions")).run_random_steps(30)
}
