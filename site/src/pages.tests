// Helpers for the page tests.
import json
import test_tabs { BrowserTab, css, open_blank_tab, open_tab, role }
import ./rules/anthology { Anthology }
import ./rules/helpers { settled_on, story }

// This is spelled out apart from the page's own, since saved work is lost if that ever changes.
pub const storage_key = "anthology"

// What the browser has stored, exactly.
pub fn stored(tab: BrowserTab) -> Text? { tab.stored(:local, storage_key) }

pub fn saved(tab: BrowserTab) -> Anthology { json.decode<Anthology>(stored(tab) else "") }

// Plays another tab's write. Unless it's heard, this tab only comes upon it at its next change.
pub fn store_elsewhere(tab: BrowserTab, text: Str, is_heard: Bool = true) {
  tab.store(:local, storage_key, text, is_heard: is_heard)
}

pub fn save_elsewhere(tab: BrowserTab, other: Anthology, is_heard: Bool = true) {
  store_elsewhere(tab, json.encode(other), is_heard: is_heard)
}

// Opens the page in a browser that has this text stored.
pub fn open_with_stored(text: Str) -> BrowserTab {
  tab = open_blank_tab()
  store_elsewhere(tab, text)
  tab.visit("/")
  tab
}

pub fn open_with_saved(made: Anthology) -> BrowserTab { open_with_stored(json.encode(made)) }

// A settled book of two stories by one member, which is quick to draw.
pub fn small_book() -> Anthology { settled_on([1, 2], [story(1, "Ana", 2), story(2, "Ana", 2)]) }

pub fn open_file(tab: BrowserTab, bytes: [u8]) {
  tab.add_file("copy.json", "application/json", bytes)
  tab.type(css("input[type=file]"), "copy.json")
}

pub fn verdict(tab: BrowserTab) -> List<Text> { tab.texts(css("#verdict > *")) }

pub fn sum(tab: BrowserTab) -> Text { tab.texts(css(".sum")).join("") }

pub fn enter(tab: BrowserTab, field: Str, text: Str) {
  tab.type(field, text)
  tab.press("enter")
}

// Fills in the form for a story, which has to be open.
pub fn fill_in(tab: BrowserTab, title: Str, author: Str, words: Str) {
  tab.type(role(:field, "Title"), title)
  tab.type(role(:field, "Author"), author)
  tab.type(role(:field, "Words"), words)
}

// What the table of submissions shows of a story, apart from its buttons.
pub data Row {
  title: Text,
  author: Text,
  words: Text,
  pages: Text,
  votes: Text,
  narrator: Text,
  mood: Text,
  outcome: Text,
}

pub fn row_of(tab: BrowserTab, title: Str) -> Row { row_with(tab, "[aria-label='Edit {title}']") }

// The one row that has an element which matches this selector.
pub fn row_with(tab: BrowserTab, selector: Str) -> Row {
  cells = tab.texts(css("tr:has({selector}) > :not(:last-child)"))
  [title, author, words, pages, votes, narrator, mood, outcome] =
    cells else panic("there isn't just one such row")
  Row { title, author, words, pages, votes, narrator, mood, outcome }
}

// What the table of type sizes shows of one size.
pub data SizeRow {
  size: Text,
  words_per_page: Text,
  stories: Text,
  votes: Text,
  blanks: Text,
  difference: Text,
}

pub fn size_rows(tab: BrowserTab) -> List<SizeRow> {
  List.filled_by(tab.count(css("tbody tr")), at => {
    cells = tab.texts(css("tbody tr:nth-child({at + 1}) > *"))
    [size, words_per_page, stories, votes, blanks, difference] =
      cells else panic("the table's columns have changed")
    SizeRow { size, words_per_page, stories, votes, blanks, difference }
  })
}

pub fn size_row(tab: BrowserTab, size: Str) -> SizeRow {
  size_rows(tab).first_where(it => it.size == size) else panic("that size has no row")
}

pub fn open_section(name: Str) -> BrowserTab {
  tab = open_tab("/")
  tab.click(role(:tab, name))
  tab
}

// Picks these items, in turn, from the menu that a story has while the book is settled.
pub fn place(tab: BrowserTab, title: Str, choices: [Str]) {
  tab.click("Place {title}")
  for choice in choices { tab.click(role(:menuitem, choice)) }
}

pub fn pin(tab: BrowserTab, title: Str, choice: Str) {
  tab.click("Pin {title}")
  tab.click(choice)
}

// Opens the form for pasting, from the table of submissions, and leaves it open.
pub fn paste_rows(tab: BrowserTab, rows: [Str]) {
  tab.click("Paste rows")
  tab.paste("Rows", rows.join("\n"))
}

pub fn running_order(tab: BrowserTab) -> List<Text> { tab.texts(css(".order b")) }

// The table of submissions has to be showing, or the running order of a settled book.
pub fn enter_count(tab: BrowserTab, title: Str, pages: Str) {
  enter(tab, "Proof count for {title}", pages)
}

// The sample, settled.
pub fn open_settled(section: Str) -> BrowserTab {
  tab = open_section(section)
  tab.click("Settle this book")
  tab
}

// Each story's title and pages, as in "Jacarandá 15–20". It leaves the running order showing.
pub fn paged_order(tab: BrowserTab) -> List<Text> {
  tab.click(role(:tab, "Order"))
  (titles, pages) = (running_order(tab), tab.texts(css(".order .pages")))
  List.filled_by(titles.size, at => "{titles[at]} {pages[at]}")
}
