import test_tabs { css, open_tab, role, wait }
import ./pages { enter, open_with_stored, verdict }

with test_tabs

test "changes can be undone and redone, and outlast a reload" {
  tab = open_tab("/")
  expect tab.is_disabled("Undo") and tab.is_disabled("Redo")
  enter(tab, "Signatures", "7")
  enter(tab, "Signatures", "5")
  tab.click("Undo")
  tab.press("ctrl+z")
  expect tab.value("Signatures") == "6" and tab.is_disabled("Undo")
  tab.click("Redo")
  tab.reload()
  expect verdict(tab)[1] == "10 members · 15 of 20 stories · 113 votes"
}

test "two tabs keep each other's changes, and neither can undo the other's" {
  (one, two) = (open_tab("/"), open_tab("/"))
  two.type("Book title", "Sobremesa")
  enter(one, "Signatures", "7")
  two.press("enter")
  wait(1s)
  expect (one.value("Book title"), two.value("Signatures")) == ("Sobremesa", "7")
  expect one.is_disabled("Undo")
}

test "a save that can't be read is reported" {
  tab = open_with_stored(`{"format": {"type_size": 0}}`)
  expect tab.has_text(role(:alert), "couldn’t be read")
}

test "the arrow keys turn the pages, unless they're needed in a field" {
  tab = open_tab("/")
  tab.press("right")
  tab.press_in("Book title", "left")
  tab.press_in("Type size", "left")
  expect tab.texts(css("#open-at, #type-size")) == ["Pages 6–7 of 96", "10½ pt"]
}
