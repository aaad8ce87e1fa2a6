import test_tabs { browser_only, css, open_tab, role }
import ./pages { enter, enter_count, open_settled, place, running_order, sum, verdict }

with test_tabs

test "Ctrl+Z in an empty proof field undoes the last change, and erases no count" {
  set_time_limit(120s)
  tab = open_settled("Order")
  enter_count(tab, "Jacarandá", "4")
  place(tab, "Corte de luz", ["Take it out of the book"])
  tab.click("Proof count for Penal sobre la hora")
  tab.press("ctrl+z")
  expect tab.value("Proof count for Jacarandá") == "4"
  tab.click(role(:tab, "Book"))
  expect verdict(tab)[1] == "10 members · 14 of 20 stories · 105 votes"
  expect sum(tab) == "85 of stories + 4 front matter + 7 blank = 96 pages, 6 × 16"
}

test "Ctrl+Z takes back the typing first, and then each change in turn" {
  set_time_limit(120s)
  tab = open_settled("Order")
  enter_count(tab, "Jacarandá", "4")
  place(tab, "Corte de luz", ["Take it out of the book"])
  tab.type("Proof count for Penal sobre la hora", "9")
  for (stories, count) in [(13, "4"), (14, "4"), (14, "")] {
    tab.press("ctrl+z")
    expect tab.value("Proof count for Penal sobre la hora") == ""
    expect (running_order(tab).size, tab.value("Proof count for Jacarandá")) == (stories, count)
  }
}

test "a setting that has just been entered is undone and redone from its own field" {
  set_time_limit(120s)
  tab = open_tab("/")
  enter(tab, "Fewest votes", "7")
  expect verdict(tab)[1].ends_with(" 95 votes")
  tab.press("ctrl+z")
  expect tab.value("Fewest votes") == "0" and verdict(tab)[1].ends_with(" 105 votes")
  tab.press("ctrl+shift+z")
  expect tab.value("Fewest votes") == "7" and verdict(tab)[1].ends_with(" 95 votes")
  expect tab.is_focused("Fewest votes")
}
