import test_tabs { BrowserTab, css, role }
import ../pages { open_section, open_with_saved, paste_rows, pin, running_order }
import ../rules/helpers { anthology_of, story }
import ../rules/names { name_key }
import ../rules/story as kinds { Story }

with test_tabs

fn tray(tab: BrowserTab, name: Str) -> List<Text> {
  tab.texts(css(".tray[aria-label='{name}'] .pinned-title"))
}

fn add(tab: BrowserTab, name: Str, label: Str) {
  tab.click("Add to {name}")
  tab.click(role(:menuitem, label))
}

fn card(title: Str) -> Text { css(".pinned-title", text: title) }

test "a story that's dragged to the top of the opening becomes the opener" {
  tab = open_section("Order")
  add(tab, "Opening", "Sudestada Tomás Quiroga")
  expect running_order(tab)[..2] == ["El último subte", "Sudestada"]
  tab.drag(card("Sudestada"), card("El último subte"))
  expect running_order(tab)[..2] == ["Sudestada", "El último subte"]
}

test "a story is dragged from one tray to another" {
  tab = open_section("Order")
  add(tab, "Sequence 1", "Sudestada Tomás Quiroga")
  tab.drag(card("Sudestada"), css("ul[aria-label=Closing]"))
  expect (tray(tab, "Sequence 1"), tray(tab, "Closing")) == ([], ["Sudestada"])
  expect running_order(tab).last() == "Sudestada"
}

test "there's always one empty sequence to fill" {
  tab = open_section("Order")
  add(tab, "Sequence 1", "Sudestada Tomás Quiroga")
  expect tab.texts(css(".tray h3"))[1..4] == ["Sequence 1", "Sequence 2", "Closing"]
  tab.click("Unpin Sudestada")
  expect tab.texts(css(".tray h3")) == ["Opening", "Sequence 1", "Closing", "Kept in", "Left out"]
}

test "a sequence's story leaves it to become the opener, and the old opener is released" {
  set_time_limit(120s)
  tab = open_section("Order")
  pin(tab, "Corte de luz", "Start a sequence with it")
  pin(tab, "Sudestada", "Put it after “Corte de luz”")
  pin(tab, "Corte de luz", "Make it the opener")
  expect (tray(tab, "Opening"), tray(tab, "Sequence 1")) == (["Corte de luz"], ["Sudestada"])
  expect running_order(tab).has("El último subte") and tab.count(card("El último subte")) == 0
  tab.click("Undo")
  expect tray(tab, "Opening") == ["El último subte"]
  expect tray(tab, "Sequence 1") == ["Corte de luz", "Sudestada"]
}

fn with_untitled_stories() -> BrowserTab {
  tab = open_section("Submissions")
  paste_rows(tab, [
    "Sin título,Zoe Paz,900,3,first,comic",
    "Sin título,Zoe Paz,1400,8,third,tense",
    "Sin título,Ana Ruiz,500,1,first,comic",
  ])
  tab.click("Add them")
  tab.click(role(:tab, "Order"))
  tab
}

test "menus and trays give the author, and the words where title and author are both shared" {
  tab = with_untitled_stories()
  tab.click("Add to Closing")
  expect tab.texts(role(:menuitem)).filter(it => it.starts_with("S")) == [
    "Sin título Zoe Paz, 900 words",
    "Sin título Zoe Paz, 1400 words",
    "Sin título Ana Ruiz",
    "Sudestada Tomás Quiroga",
  ]
  tab.click(role(:menuitem, "Sin título Zoe Paz, 1400 words"))
  expect tab.texts(css(".stories li"))
    == ["El último subte Inés Barreiro", "Sin título Zoe Paz, 1400 words"]
}

// Two titles, of which the first is typed in two ways, by two authors, at two lengths.
const corners: List<(Text, Text, Int)> = [
  ("L'uno", "Ana", 1),
  ("l’UNO", "Ana", 2),
  ("L'uno", "Beto", 1),
  ("l’UNO", "Beto", 2),
  ("Dos", "Ana", 1),
  ("Dos", "Beto", 1),
]

test "no two stories read alike wherever one is chosen, if title, author or words differ" {
  set_time_limit(120s)
  first = each(0..corners.size - 1)
  pair = [corners[first], corners[each(first + 1..corners.size)]]
  var made = anthology_of(
    pair.map(((title, author, pages)) => Story { ..story(0, author, pages), title })
      + [story(3, "Cora", 1)]
  )
  made.format.signatures = 1
  made.pin(1, :sequence(1))
  made.pin(2, :sequence(2))
  tab = open_with_saved(made)
  tab.click(role(:tab, "Order"))
  expect_distinct(tab.texts(css(".stories li")))
  for button in ["button:not([aria-label^=Unpin])", "[aria-label^=Unpin]"] {
    labels =
      [1, 2].map(n => tab.attribute(css("ul[aria-label='Sequence {n}'] {button}"), "aria-label"))
    expect_distinct(labels.map(it => it else panic("it has no label")))
  }

  for menu in ["Add to Closing", "Pin Story 3"] {
    tab.click(menu)
    expect_distinct(tab.texts(role(:menuitem)))
    tab.press("escape")
  }
}

fn expect_distinct(texts: [Text]) {
  expect texts.size > 1 and Set.of(texts.map(it => name_key(it))).size == texts.size
}
