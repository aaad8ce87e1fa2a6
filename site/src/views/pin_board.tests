import test_tabs { BrowserTab, css, role }
import ../pages { open_section, running_order }

with test_tabs

fn tray(tab: BrowserTab, name: Str) -> List<Text> {
  tab.texts(css(".tray[aria-label='{name}'] .pinned-title"))
}

fn add(tab: BrowserTab, name: Str, title: Str) {
  tab.click("Add to {name}")
  tab.click(role(:menuitem, title))
}

fn card(title: Str) -> Text { css(".pinned-title", text: title) }

test "a story that's dragged to the top of the opening becomes the opener" {
  tab = open_section("Order")
  add(tab, "Opening", "Sudestada")
  expect running_order(tab)[..2] == ["El último subte", "Sudestada"]
  tab.drag(card("Sudestada"), card("El último subte"))
  expect running_order(tab)[..2] == ["Sudestada", "El último subte"]
}

test "a story is dragged from one tray to another" {
  tab = open_section("Order")
  add(tab, "Sequence 1", "Sudestada")
  tab.drag(card("Sudestada"), css("ul[aria-label=Closing]"))
  expect (tray(tab, "Sequence 1"), tray(tab, "Closing")) == ([], ["Sudestada"])
  expect running_order(tab).last() == "Sudestada"
}

test "there's always one empty sequence to fill" {
  tab = open_section("Order")
  add(tab, "Sequence 1", "Sudestada")
  expect tab.texts(css(".tray h3"))[1..4] == ["Sequence 1", "Sequence 2", "Closing"]
  tab.click("Unpin Sudestada")
  expect tab.texts(css(".tray h3")) == ["Opening", "Sequence 1", "Closing", "Kept in", "Left out"]
}
