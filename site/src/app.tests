// The page as a whole: in README.md's example, on a phone, at a large size, and under random use.
import test_tabs { css, open_tab, role }
import ./pages {
  enter, enter_count, open_section, open_settled, open_with_saved, paged_order, paste_rows, row_of,
  sum, verdict,
}
import ./rules/helpers { anthology_of, story }

with test_tabs

test "README.md's example gives the pages and the sum that it shows" {
  tab = open_tab("/")
  tab.click("Start your own")
  enter(tab, "Signatures", "2")
  paste_rows(tab, [
    "La siesta,Ana Ruiz,2600,9,first,tender",
    "Borrador,Ana Ruiz,1200,1,third,comic",
    "El andén,Beto Sosa,1400,7,third,tense",
    "Vidrios,Cora Vidal,950,8,second,bleak",
    "Gorriones,Cora Vidal,1400,5,first,comic",
  ])
  tab.click("Add them")
  expect paged_order(tab)
    == ["Gorriones 7–12", "El andén 13–18", "La siesta 19–28", "Vidrios 29–32"]
  expect sum(tab) == "26 of stories + 4 front matter + 2 blank = 32 pages, 2 × 16"
  tab.click(role(:tab, "Submissions"))
  expect row_of(tab, "Borrador").outcome == "No room"
}

test "every view fits a phone" {
  tab = open_tab("/")
  tab.resize(360, 800)
  if each(false, true) {
    // This brings out the longest of the remedies.
    tab.click("Settle this book")
    tab.click(role(:tab, "Order"))
    enter_count(tab, "Sudestada", "11")
  }

  for name in ["Book", "Order", "Submissions", "Type sizes"] {
    tab.click(role(:tab, name))
    expect not tab.overflows_horizontally(css("html"))
  }
}

test "a workshop of 35 members and 150 stories fills 24 signatures" {
  set_time_limit(120s)
  var large = anthology_of(
    List.filled_by(150, id => story(id, "Member {id % 35}", 1 + id * 7 % 13, votes: id % 23))
  )
  large.format.signatures = 24
  tab = open_with_saved(large)
  expect verdict(tab)[0] == "Every member has a place" and verdict(tab)[1].starts_with("35 members")
  expect sum(tab).ends_with("= 384 pages, 24 × 16")
}

test "no run of clicks and keys makes the page panic" {
  set_time_limit(120s)
  open_section(each("Book", "Order", "Submissions", "Type sizes")).run_random_steps(30)
}

test "no run of clicks and keys makes a settled book's page panic" {
  set_time_limit(120s)
  open_settled(each("Order", "Submissions")).run_random_steps(30)
}
