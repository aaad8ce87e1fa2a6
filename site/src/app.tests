// The page as a whole: on a phone, at a large size, and under random use.
import test_tabs { css, open_tab, role }
import ./pages { enter_count, open_section, open_settled, open_with_saved, sum, verdict }
import ./rules/helpers { anthology_of, story }

with test_tabs

test "every view fits a phone" {
  tab = open_tab("/")
  tab.resize(360, 800)
  if each(false, true) {
    // This brings out the longest of the remedies.
    tab.click("Settle this book")
    tab.click(role(:tab, "Order"))
    enter_count(tab, "Sudestada", "11")
  }

  for name in ["Book", "Order", "Submissions", "Type sizes"] {
    tab.click(role(:tab, name))
    expect not tab.overflows_horizontally(css("html"))
  }
}

test "a workshop of 35 members and 150 stories fills 24 signatures" {
  set_time_limit(120s)
  var large = anthology_of(
    List.filled_by(150, id => story(id, "Member {id % 35}", 1 + id * 7 % 13, votes: id % 23))
  )
  large.format.signatures = 24
  tab = open_with_saved(large)
  expect verdict(tab)[0] == "Every member has a place" and verdict(tab)[1].starts_with("35 members")
  expect sum(tab).ends_with("= 384 pages, 24 × 16")
}

test "no run of clicks and keys makes the page panic" {
  set_time_limit(120s)
  open_section(each("Book", "Order", "Submissions", "Type sizes")).run_random_steps(30)
}

test "no run of clicks and keys makes a settled book's page panic" {
  set_time_limit(120s)
  open_settled(each("Order", "Submissions")).run_random_steps(30)
}
