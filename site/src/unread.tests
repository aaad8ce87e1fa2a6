import random
import test_tabs { BrowserTab, css, open_tab, role, wait }
import ./pages { enter, open_with_stored, storage_key, store_elsewhere, verdict }

with test_tabs

const set_aside_key = "{storage_key}.unread"
const broken = `{"title":"Mía","stories":[{"id":1`

test "a save that can't be read is reported" {
  tab = open_with_stored(`{"format": {"type_size": 0}}`)
  expect tab.has_text(role(:alert), "couldn’t be read")
}

test "a save that can't be read is offered through changes and reloads, until it's discarded" {
  tab = open_with_stored(broken)
  expect tab.has_text(role(:alert), "couldn’t be read, so this is the sample")
  expect verdict(tab)[1] == "10 members · 14 of 20 stories · 105 votes"
  expect tab.is_visible("Download it")
  enter(tab, "Signatures", "7")
  tab.reload()
  tab.click("Download it")
  expect tab.downloads().map(it => it.body) == [broken.bytes]
  tab.click("Discard it")
  tab.click("Discard for good")
  tab.reload()
  expect not tab.is_visible("Download it") and tab.value("Signatures") == "7"
}

type Step = spoil | change | undo | reload | discard | think_better

// Broken saves, of the kinds that a download might alter.
const spoiled: List<Text> = [
  broken,
  "",
  "\u{feff} línea\r\n\t\u{0}📖 e\u{301}\n",
  `{"stories": [], "format": {"type_size": 0}}`,
]

fn button(offer: Int, label: Str) -> Text {
  css(".unread > :nth-child({offer + 1}) button", text: label)
}

fn download_all(tab: BrowserTab) -> List<Text> {
  List.filled_by(tab.count(css(".unread > *")), offer => {
    tab.click(button(offer, "Download it"))
    body = tab.downloads().last()?.body else panic("nothing was downloaded")
    Text(body.utf8() else panic("it isn't text"))
  })
}

test "every save that couldn't be read is offered as it was stored, and only she can discard it" {
  set_time_limit(120s)
  var rng = random.new(each(0..4)), expected: List<Text> = [broken]
  tab = open_with_stored(broken)
  for _ in 0..20 {
    offered = download_all(tab)
    expect offered.sorted() == expected.sorted()

    match Step.all[rng.below(Step.all.size)] {
      :spoil => {
        // The page has no say in what others overwrite, so it saves first.
        tab.click("Start stories on the right")
        text = spoiled[rng.below(spoiled.size)]
        store_elsewhere(tab, text)
        wait(1s)
        if not expected.has(text) { expected.push(text) }
      }
      :change => tab.click("Start stories on the right")
      :undo => tab.press("ctrl+z")
      :reload => tab.reload()
      :discard if not offered.is_empty() => {
        offer = rng.below(offered.size)
        tab.click(button(offer, "Discard it"))
        tab.click("Discard for good")
        expected.retain(it => it != offered[offer])
      }
      :think_better if not offered.is_empty() => {
        tab.click(button(rng.below(offered.size), "Discard it"))
        tab.click("Cancel")
      }
      :discard | :think_better => {}
    }
  }
}

test "a save that an earlier visit set aside is offered, even with no stories entered" {
  tab = open_with_stored(`{"stories": []}`)
  tab.store(:local, set_aside_key, broken)
  tab.reload()
  expect tab.is_visible("No stories yet") and download_all(tab) == [broken]
}

test "a save that's discarded before any change doesn't come back with the first" {
  (one, two) = (open_with_stored(broken), open_tab("/"))
  one.click("Discard it")
  one.click("Discard for good")
  wait(1s)
  for tab in [one, two] { expect tab.count(css(".unread, .alert")) == 0 }
  enter(two, "Signatures", "7")
  expect two.stored_keys(:local) == [storage_key]
}

test "a save that was spoiled unheard is offered once a change has set it aside" {
  tab = open_tab("/")
  store_elsewhere(tab, broken, is_heard: false)
  enter(tab, "Signatures", "7")
  expect download_all(tab) == [broken]
}

test "discarding a save leaves her work alone, even if it's the same text" {
  good = `{"title": "Mía", "stories": []}`
  tab = open_with_stored(good)
  tab.store(:local, set_aside_key, good)
  tab.click("Discard it")
  tab.click("Discard for good")
  expect tab.stored_keys(:local) == [storage_key] and tab.value("Book title") == "Mía"
}

test "changes that had no room beside a bad save are kept when it's discarded" {
  tab = open_with_stored(broken)
  tab.set_storage_full(true)
  enter(tab, "Signatures", "7")
  expect download_all(tab) == [broken]
  tab.click("Discard it")
  tab.set_storage_full(false)
  tab.click("Discard for good")
  wait(1s)
  expect tab.value("Signatures") == "7"
  tab.reload()
  expect tab.value("Signatures") == "7" and download_all(tab) == []
}
