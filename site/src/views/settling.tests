import json
import test_tabs { BrowserTab, css, open_tab, role, wait }
import ../pages {
  enter, open_section, open_settled, open_with_saved, paged_order, paste_rows, place, row_of,
  running_order, save_elsewhere, stored, sum, verdict,
}
import ../rules/helpers { anthology_of, settled_on, story }

with test_tabs

fn is_settled(tab: BrowserTab) -> Bool { tab.is_visible("This book is settled.") }

fn notices(tab: BrowserTab) -> List<Text> { tab.texts(css(".brought-in .notice")) }

test "settling changes no page, and is one Undo" {
  tab = open_section("Order")
  proposed = paged_order(tab)
  expect not is_settled(tab) and not tab.is_disabled("Try another order")
  tab.click("Settle this book")
  expect is_settled(tab) and tab.is_disabled("Try another order") and paged_order(tab) == proposed
  expect verdict(tab)[1] == "10 members · 14 of 20 stories · 105 votes"
  expect sum(tab) == "87 of stories + 4 front matter + 5 blank = 96 pages, 6 × 16"
  tab.click("Undo")
  expect not is_settled(tab) and tab.is_disabled("Undo")
}

test "settling is offered only for a book that has a story and fits" {
  tab = open_tab("/")
  expect tab.is_visible("Settle this book")
  if each(true, false) { enter(tab, "Signatures", "4") } else { tab.click("Start your own") }
  expect not tab.is_visible("Settle this book")
}

test "a settled book stays put through edits and a reload, until it's reopened" {
  set_time_limit(120s)
  tab = open_settled("Order")
  settled = paged_order(tab)
  tab.click(role(:tab, "Submissions"))
  tab.click("Edit El ascensorista")
  tab.type(role(:field, "Votes"), "50")
  tab.click("Save")
  tab.click("Edit Jacarandá")
  tab.click(role(:radio, "Bleak"))
  tab.click("Save")
  enter(tab, "Signatures", "7")
  tab.reload()
  expect is_settled(tab) and paged_order(tab) == settled
  expect tab.texts(css(".notice")) == ["This book needs only 6 of the 7 signatures in the budget."]
  tab.click(role(:tab, "Submissions"))
  expect row_of(tab, "El ascensorista").outcome == "Not in the settled book"

  tab.click("Reopen")
  tab.click("Cancel")
  expect is_settled(tab)
  tab.click("Reopen")
  tab.click("Reopen it")
  expect row_of(tab, "El ascensorista").outcome.starts_with("Page ")
  expect not is_settled(tab) and verdict(tab)[1].ends_with(" 155 votes")
  tab.click("Undo")
  expect is_settled(tab) and paged_order(tab) == settled
}

test "of a paste, only a newcomer's shortest goes in, and one Undo takes it back" {
  set_time_limit(120s)
  tab = open_settled("Order")
  settled = paged_order(tab)
  tab.click(role(:tab, "Submissions"))
  paste_rows(tab, [
    "Larga,Zoe Paz,2500,9,third,tense",
    "Tarde,Zoe Paz,900,3,first,comic",
    "Otra,Celeste Okada,500,20,first,comic",
  ])
  tab.click("Add them")
  expect paged_order(tab) == settled + ["Tarde 97–100"]
  expect notices(tab) == ["“Tarde” has gone into the settled book, so that Zoe Paz has a place."]
  expect verdict(tab)[0] == "The budget falls 4 pages short"
  tab.click("Undo")
  expect is_settled(tab) and paged_order(tab) == settled and notices(tab) == []
  expect verdict(tab)[1] == "10 members · 14 of 20 stories · 105 votes"
}

test "a story that's left out gives way to its author's other, which stays when it's released" {
  set_time_limit(120s)
  tab = open_settled("Order")
  place(tab, "Sudestada", ["Leave it out"])
  replaced = paged_order(tab)
  expect replaced.has("Dos medialunas 47–50") and replaced.last() == "Los perros de Barracas 87–98"
  expect notices(tab) == [
    "“Los perros de Barracas” has gone into the settled book, so that Tomás Quiroga has a place.",
  ]
  expect verdict(tab)[0] == "The budget falls 2 pages short"
  tab.click("Unpin Sudestada")
  expect paged_order(tab) == replaced
  tab.click("Dismiss the notice of Los perros de Barracas")
  expect notices(tab) == [] and paged_order(tab) == replaced
}

test "a settled book's pins can be released, but not set or reordered" {
  set_time_limit(120s)
  tab = open_with_saved(
    settled_on(
      [1, 2, 3],
      [story(1, "Ana", 2, pin: :opening), story(2, "Beto", 2, pin: :opening), story(3, "Cora", 2)],
    )
  )
  tab.click(role(:tab, "Order"))
  expect tab.count(css("[aria-label^='Add to']")) == 1 and tab.is_visible("Add to Left out")
  tab.click("Place Story 3")
  expect tab.is_visible("Leave it out") and not tab.is_visible("Make it the opener")
  tab.press("escape")
  tab.drag(css(".pinned-title", text: "Story 2"), css(".pinned-title", text: "Story 1"))
  expect tab.is_visible("The book is settled. Reopen it to set or reorder pins.")
  expect tab.is_disabled("Undo")

  tab.click("Unpin Story 1")
  expect tab.is_visible("“Story 1” has moved aside, so that the other pins still hold.")
  expect running_order(tab) == ["Story 2", "Story 1", "Story 3"]
}

test "a book that has lost all its stories can still be reopened" {
  tab = open_with_saved(settled_on([1], [story(1, "Ana", 2)]))
  tab.click(role(:tab, "Submissions"))
  tab.click("Delete Story 1")
  expect tab.is_visible("No stories yet") and is_settled(tab) and tab.is_visible("Reopen")
}

test "a book that another tab has just changed isn't settled unseen" {
  tab = open_tab("/")
  other = anthology_of([story(1, "Ana", 2)])
  save_elsewhere(tab, other, is_heard: false)
  tab.click("Settle this book")
  expect tab.is_visible("Another tab has just changed the book, so it wasn’t settled.")
  expect stored(tab) == json.encode(other)
}

test "a tab that hasn't heard that the book is settled can't pin a story" {
  stories = [story(1, "Ana", 2), story(2, "Beto", 2)]
  tab = open_with_saved(anthology_of(stories))
  tab.click(role(:tab, "Order"))
  tab.click("Pin Story 2")
  save_elsewhere(tab, settled_on([1, 2], stories), is_heard: false)
  tab.click("Make it the opener")
  expect tab.is_visible("The book is settled. Reopen it to set or reorder pins.")
  expect running_order(tab) == ["Story 1", "Story 2"]
}

test "another tab sees the settled book, and its edits leave that in order" {
  set_time_limit(120s)
  (one, two) = (open_section("Order"), open_section("Order"))
  one.click("Settle this book")
  settled = running_order(one)
  two.type("Type size", "19")
  wait(1s)
  expect is_settled(two) and running_order(one) == settled and running_order(two) == settled
}
