import random
import test_tabs { BrowserTab, becomes_true, css, open_tab, role }
import ./pages {
  enter, enter_count, open_settled, open_with_saved, place, running_order, saved, small_book, sum,
  verdict,
}

with test_tabs

test "the arrow keys turn the pages, unless they're needed in a field" {
  tab = open_tab("/")
  tab.press("right")
  tab.press_in("Book title", "left")
  tab.press_in("Type size", "left")
  expect tab.texts(css("#open-at, #type-size")) == ["Pages 6–7 of 96", "10½ pt"]
}

test "Ctrl+Z in an empty proof field undoes the last change, and erases no count" {
  set_time_limit(120s)
  tab = open_settled("Order")
  enter_count(tab, "Jacarandá", "4")
  place(tab, "Corte de luz", ["Take it out of the book"])
  tab.click("Proof count for Penal sobre la hora")
  tab.press("ctrl+z")
  expect tab.value("Proof count for Jacarandá") == "4"
  tab.click(role(:tab, "Book"))
  expect verdict(tab)[1] == "10 members · 14 of 20 stories · 105 votes"
  expect sum(tab) == "85 of stories + 4 front matter + 7 blank = 96 pages, 6 × 16"
}

test "Ctrl+Z takes back the typing first, and then each change in turn" {
  set_time_limit(120s)
  tab = open_settled("Order")
  enter_count(tab, "Jacarandá", "4")
  place(tab, "Corte de luz", ["Take it out of the book"])
  tab.type("Proof count for Penal sobre la hora", "9")
  for (stories, count) in [(13, "4"), (14, "4"), (14, "")] {
    tab.press("ctrl+z")
    expect tab.value("Proof count for Penal sobre la hora") == ""
    expect (running_order(tab).size, tab.value("Proof count for Jacarandá")) == (stories, count)
  }
}

test "a setting that has just been entered is undone and redone from its own field" {
  set_time_limit(120s)
  tab = open_tab("/")
  enter(tab, "Fewest votes", "7")
  expect verdict(tab)[1].ends_with(" 95 votes")
  tab.press("ctrl+z")
  expect tab.value("Fewest votes") == "0" and verdict(tab)[1].ends_with(" 105 votes")
  tab.press("ctrl+shift+z")
  expect tab.value("Fewest votes") == "7" and verdict(tab)[1].ends_with(" 95 votes")
  expect tab.is_focused("Fewest votes")
}

test "text that's typed a key at a time is taken back at once, and is one Undo when it's entered" {
  set_time_limit(120s)
  (before, after) = ("La otra vereda", "La otra vereda 2027")
  tab = open_tab("/")
  move_to_chromium(tab)
  tab.click("Book title")
  for key in ["end", "space", "2", "0", "2", "7", "ctrl+z"] { tab.press(key) }
  expect tab.value("Book title") == before
  tab.press("ctrl+shift+z")
  expect tab.value("Book title") == after
  for key in ["enter", "ctrl+z"] { tab.press(key) }
  expect tab.value("Book title") == before and tab.is_disabled("Undo")
  tab.press("ctrl+shift+z")
  tab.reload()
  expect tab.value("Book title") == after
}

// Asking for a size does that. The simulated browser sends no change for text that's typed again
// after the page has replaced it, where a real one does.
fn move_to_chromium(tab: BrowserTab) { _ = tab.bounding_box("Book title") }

fn open_in_chromium() -> BrowserTab {
  tab = open_with_saved(small_book())
  tab.click(role(:tab, "Submissions"))
  move_to_chromium(tab)
  tab
}

// The last of these isn't part of the anthology.
const text_fields: List<Text> = [
  "Signatures", "Fewest votes", "Book title", "Workshop", "Pages of foreword",
  "Proof count for Story 1", "Proof count for Story 2", "Search",
]

// What's saved for each of the others.
fn saved_texts(tab: BrowserTab) -> List<Text> {
  kept = saved(tab)
  settings: List<Text> = [
    "{kept.format.signatures}",
    "{kept.fewest_votes}",
    kept.title,
    kept.workshop,
    "{kept.format.foreword_pages}",
  ]
  settings + kept.stories.map(it => it.proof_count.map(count => "{count.pages}") else "")
}

// What has been entered in each field, and what the one with the focus shows.
data Model {
  entered: List<Text>,
  past: List<List<Text>> = [],
  future: List<List<Text>> = [],
  at: Int = 0,
  text: Text,
  taken_back: Text? = none,
}

fn Model.finish(edit self) {
  @taken_back = none
  if @text == @entered[@at] { return }
  @past.push(@entered)
  @future = []
  @entered[@at] = @text
}

fn Model.go_to(edit self, at: Int) {
  if at == @at { return }
  @finish()
  (@at, @text) = (at, @entered[at])
}

fn Model.undo(edit self) {
  @taken_back = if @text != @entered[@at] { @text } else { none }
  if @taken_back is none and @past.pop() is some(earlier) {
    @future.push(replace(edit @entered, earlier))
  }

  @text = @entered[@at]
}

fn Model.redo(edit self) {
  if @taken_back.take() is some(typed) {
    @text = typed
  } else if @text == @entered[@at] and @future.pop() is some(later) {
    @past.push(replace(edit @entered, later))
    @text = @entered[@at]
  }
}

test "in any field, the keys change just the unfinished typing, or else just the last change" {
  set_time_limit(120s)
  tab = open_in_chromium()
  expect tab.count(css("input:not([type=checkbox], [type=range], [type=file])")) == text_fields.size
  fields = text_fields[..text_fields.size - 1]
  var draws = random.new(each(1, 2, 3, 4)), model = Model { entered: saved_texts(tab), text: "6" }
  tab.click(fields[0])
  for _ in 0..60 {
    match draws.below(8) {
      0 => {
        model.go_to(draws.below(fields.size))
        tab.click(fields[model.at])
      }
      1 | 2 => {
        (model.text, model.taken_back) = ("{1 + draws.below(3)}", none)
        tab.type(fields[model.at], model.text)
      }
      3 => {
        model.finish()
        tab.press("enter")
      }
      4 | 5 => {
        model.undo()
        tab.press("ctrl+z")
      }
      else => {
        model.redo()
        tab.press("ctrl+shift+z")
      }
    }

    expect saved_texts(tab) == model.entered
    for at, field in fields {
      expect tab.value(field) == if at == model.at { model.text } else { model.entered[at] }
    }
  }
}

test "the search box gives up its typing first, and then the last change" {
  set_time_limit(120s)
  tab = open_in_chromium()
  enter_count(tab, "Story 1", "4")
  enter(tab, "Signatures", "7")
  entered = saved_texts(tab)
  tab.type("Search", "q")
  expect not tab.is_visible("Edit Story 1")
  tab.press("ctrl+z")
  expect tab.value("Search") == "" and saved_texts(tab) == entered
  expect becomes_true(1s, () => tab.is_visible("Edit Story 1"))
  tab.press("ctrl+z")
  expect saved_texts(tab) == ["6", "0", "", "", "0", "4", ""]
}

test "text that a field has turned down is still unfinished" {
  set_time_limit(120s)
  tab = open_in_chromium()
  enter(tab, "Fewest votes", "7")
  for key in each("backspace", "home -", ". 5").split(' ') { tab.press(key) }
  for key in ["enter", "ctrl+z"] { tab.press(key) }
  expect tab.value("Fewest votes") == "7" and saved_texts(tab)[1] == "7"
}

test "in a dialog, the keys change its own text and nothing behind it" {
  set_time_limit(120s)
  tab = open_in_chromium()
  enter_count(tab, "Story 1", "4")
  entered = saved_texts(tab)
  tab.click("Edit Story 2")
  for key in ["end", "x"] { tab.press(key) }
  for (key, title) in [("ctrl+z", "Story 2"), ("ctrl+shift+z", "Story 2x")] {
    tab.press(key)
    expect tab.value(role(:field, "Title")) == title
  }

  for _ in 0..3 { tab.press("ctrl+z") }
  tab.click("Cancel")
  tab.click("Proof count for Story 1")
  tab.press("tab")
  expect tab.value("Proof count for Story 1") == "4" and saved_texts(tab) == entered
}
