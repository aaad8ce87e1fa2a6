import test_tabs { css, open_tab, role }
import ../pages {
  open_section, open_settled, paged_order, paste_rows, place, running_order, verdict,
}

with test_tabs

test "the order gives each story's pages, and never repeats a mood" {
  tab = open_section("Order")
  expect tab.texts(css(".order .pages"))[..2] == ["7–14", "15–20"]
  expect tab.attribute(css(".order li:first-child .dot"), "d") == "M 70 30 h 0.01"
  moods = tab.texts(css(".order .mood"))
  expect moods.size == 14 and tab.count(css(".echo")) == 0
  for at in 1..moods.size { expect moods[at] != moods[at - 1] }
}

test "if there's no other order, the page says so and changes nothing" {
  tab = open_tab("/")
  tab.click("Start your own")
  paste_rows(tab, ["Bondi,Zoe Paz,1000,3,chorus,tense"])
  tab.click("Add them")
  tab.click(role(:tab, "Order"))
  tab.click("Try another order")
  expect tab.is_visible("No other order was found that’s as good as this one.")
  expect paged_order(tab) == ["Bondi 7–10"]
  tab.click("Undo")
  expect tab.is_visible("No stories yet")
}

test "a settled book's stories are moved, put in and taken out, unless that breaks a rule" {
  set_time_limit(120s)
  tab = open_settled("Order")
  place(tab, "Penal sobre la hora", ["Move it", "After “El último subte”"])
  moved = paged_order(tab)
  expect moved[..3] == ["El último subte 7–14", "Penal sobre la hora 15–19", "Jacarandá 21–26"]

  place(tab, "Jacarandá", ["Move it", "First"])
  expect tab.is_visible(
    "“El último subte” is pinned to open the book, so nothing can go ahead of it."
  )
  place(tab, "Un bandoneón prestado", ["Take it out of the book"])
  expect tab.is_visible(
    "“Un bandoneón prestado” has to stay, or Osvaldo Pereyra would have no place."
  )
  expect paged_order(tab) == moved

  tab.click(role(:tab, "Submissions"))
  place(tab, "Instrucciones para un velorio", ["Put it in the book", "Last"])
  expect verdict(tab)[0] == "The budget falls 6 pages short"
  place(tab, "Ñoquis del 29", ["Take it out of the book"])
  expect verdict(tab) == ["Every member has a place", "10 members · 14 of 20 stories · 99 votes"]
  expect paged_order(tab).last() == "Instrucciones para un velorio 91–95"
  expect tab.texts(css(".others b")).has("Ñoquis del 29") and tab.count(css(".others b")) == 6

  tab.click("Undo")
  tab.click("Undo")
  expect paged_order(tab) == moved
}

test "a story is dragged within a settled book, out of it and into it" {
  set_time_limit(120s)
  tab = open_settled("Order")
  tab.resize(1280, 1800)
  settled = running_order(tab)
  tab.drag("Move Turno noche", "Move Jacarandá")
  expect running_order(tab) == [settled[0], "Turno noche", "Jacarandá"] + settled[3..]
  tab.drag("Move Jacarandá", "Move El ascensorista")
  expect running_order(tab) == [settled[0]] + settled[2..]
  tab.drag("Move Jacarandá", "Move Turno noche")
  expect running_order(tab) == settled
}

test "a settled book's story is moved by the keyboard, with its handle or its menu" {
  set_time_limit(120s)
  tab = open_settled("Order")
  settled = running_order(tab)
  tab.focus("Move Jacarandá")
  for key in ["space", "down", "space"] { tab.press(key) }
  expect running_order(tab)[1..3] == ["Turno noche", "Jacarandá"]
  for key in ["space", "up", "up", "space"] { tab.press(key) }
  expect running_order(tab)[..3] == ["El último subte", "Turno noche", "Jacarandá"]

  tab.focus("Place Jacarandá")
  for key in ["enter", "right", "down", "enter"] { tab.press(key) }
  expect running_order(tab) == settled

  tab.focus("Place El ascensorista")
  for key in ["enter", "right", "end", "enter"] { tab.press(key) }
  expect running_order(tab) == settled + ["El ascensorista"]
}
