import test_tabs { BrowserTab, open_blank_tab, role }
import ./pages { enter, verdict }

with test_tabs

const broken = `{"title":"Mía","stories":[{"id":1`

fn open_with(saved: Str) -> BrowserTab {
  tab = open_blank_tab()
  tab.store(:local, "anthology", saved)
  tab.visit("/")
  tab
}

test "a save that can't be read is offered through changes and reloads, until it's discarded" {
  tab = open_with(broken)
  expect tab.has_text(role(:alert), "couldn’t be read, so this is the sample")
  expect verdict(tab)[1] == "10 members · 14 of 20 stories · 105 votes"
  expect tab.is_visible("Download it")
  enter(tab, "Signatures", "7")
  tab.reload()
  tab.click("Download it")
  expect tab.downloads().map(it => it.body) == [broken.bytes]
  tab.click("Discard it")
  tab.click("Discard for good")
  tab.reload()
  expect not tab.is_visible("Download it") and tab.value("Signatures") == "7"
}
