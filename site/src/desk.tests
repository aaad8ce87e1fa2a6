import test_tabs { open_tab, wait }
import ./pages { enter, verdict }

with test_tabs

test "changes can be undone and redone, and outlast a reload" {
  tab = open_tab("/")
  expect tab.is_disabled("Undo") and tab.is_disabled("Redo")
  enter(tab, "Signatures", "7")
  enter(tab, "Signatures", "5")
  tab.click("Undo")
  tab.press("ctrl+z")
  expect tab.value("Signatures") == "6" and tab.is_disabled("Undo")
  tab.click("Redo")
  tab.reload()
  expect verdict(tab)[1] == "10 members · 15 of 20 stories · 113 votes"
}

test "two tabs keep each other's changes, and neither can undo the other's" {
  (one, two) = (open_tab("/"), open_tab("/"))
  two.type("Book title", "Sobremesa")
  enter(one, "Signatures", "7")
  two.press("enter")
  wait(1s)
  expect (one.value("Book title"), two.value("Signatures")) == ("Sobremesa", "7")
  expect one.is_disabled("Undo")
}
