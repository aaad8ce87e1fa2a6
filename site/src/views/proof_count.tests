import test_tabs { BrowserTab, css, role }
import ../pages {
  enter, enter_count, open_section, open_settled, open_with_saved, paged_order, place, row_of,
  save_elsewhere, saved, small_book, sum, verdict,
}
import ../rules/anthology { Anthology }
import ../rules/format { Format }
import ../rules/helpers { counted, settled_on, story }
import ../rules/story as kinds { ProofPages }

with test_tabs

test "a count that makes no sense is refused" {
  tab = open_section("Submissions")
  enter_count(tab, "El ascensorista", each("0", "1000", "2.5", "2,5", "-1", "ocho"))
  tab.press("tab")
  expect tab.screen().contains("Enter a whole number of pages, from 1 to 999.")
  expect row_of(tab, "El ascensorista").pages == "13" and tab.is_disabled("Undo")
}

test "a count changes the choice of stories, until it's cleared" {
  tab = open_section("Submissions")
  enter_count(tab, "El ascensorista", "8")
  expect row_of(tab, "El ascensorista").pages == "8 From proofs"
  expect verdict(tab)[1].ends_with(" 107 votes")
  tab.click(role(:tab, "Order"))
  expect tab.texts(css(".order li:has(.proof-note) b")) == ["El ascensorista"]
  tab.click(css(".order li:has(.proof-note) .pages"))
  expect tab.count(css(".bundle [data-tip$='El ascensorista']")) == 8
  tab.click(role(:tab, "Submissions"))
  enter_count(tab, "El ascensorista", "")
  expect verdict(tab)[1] == "10 members · 14 of 20 stories · 105 votes"
  expect tab.count(css(".proof-note")) == 0
}

test "a count that's out of date is shown as such, and can be entered afresh or cleared" {
  tab = open_section("Submissions")
  enter_count(tab, "Sudestada", "11")
  tab.type("Type size", "21")
  expect row_of(tab, "Sudestada").pages
    == "9 Out of date: 11 pages at 11 pt, 14 × 20 cm, 2600 words Clear"
  expect tab.value("Proof count for Sudestada") == ""
  enter_count(tab, "Sudestada", "11")
  expect row_of(tab, "Sudestada").pages == "11 From proofs"
  tab.type("Type size", "22")
  expect row_of(tab, "Sudestada").pages.starts_with("10 Out of date: 11 pages at 10½ pt")
  tab.click("Clear the proof count for Sudestada")
  expect row_of(tab, "Sudestada").pages == "10"
}

test "a story's form gives its count while that applies, and saving it keeps the count" {
  tab = open_section("Submissions")
  enter_count(tab, "Sudestada", "11")
  tab.click("Edit Sudestada")
  expect tab.texts(css(".estimate")) == ["11 pages at 11 pt, from proofs."]
  tab.type(role(:field, "Words"), "2610")
  expect tab.texts(css(".estimate")) == ["About 10 pages at 11 pt. Its proof count is out of date."]
  tab.click("Save")
  tab.click("Edit Sudestada")
  tab.type(role(:field, "Words"), "2600")
  tab.click("Save")
  expect row_of(tab, "Sudestada").pages == "11 From proofs"
}

test "the pages beyond a story's estimate are drawn with text" {
  tab = open_section("Submissions")
  enter_count(tab, "El último subte", "12")
  tab.click(role(:tab, "Book"))
  tab.click(css(".plan .numbers", text: "16–17"))
  expect tab.attribute(css(".recto .prose"), "style") == "--lines: 30;"
  expect tab.count(css(".plan .lines[style='--lines: 30;']")) > 0
  expect tab.count(css(".plan .lines[style='--lines: 0;']")) == 0
}

test "counts are typed down a settled book's running order, and each is one Undo" {
  set_time_limit(120s)
  tab = open_settled("Order")
  enter_count(tab, "Jacarandá", "7")
  tab.focus("Proof count for El último subte")
  for key in ["9", "enter", "4", "enter", "0", "enter"] { tab.press(key) }
  expect tab.is_focused("Proof count for Turno noche")
    and tab.value("Proof count for Turno noche") == ""
  for key in ["1", "0", "enter"] { tab.press(key) }
  expect paged_order(tab)[..3] == ["El último subte 7–15", "Jacarandá 17–20", "Turno noche 21–30"]
  expect tab.texts(css(".order .proof-note")) == List.filled(3, "From proofs")
  tab.click("Undo")
  expect paged_order(tab)[..3] == ["El último subte 7–15", "Jacarandá 17–20", "Turno noche 21–28"]
}

// How far along the slider a type size is, allowing for the width of the knob.
fn along_slider(tab: BrowserTab, type_size: Int) -> F64 {
  8.0 + (tab.bounding_box("Type size").width - 16.0) * F64(type_size - 18) / 8.0
}

fn click_track(tab: BrowserTab, type_size: Int) {
  tab.point_at("Type size", along_slider(tab, type_size), 12.0)
  tab.pointer_down()
  tab.pointer_up()
}

fn drag_knob_by_touch(tab: BrowserTab, from: Int, to: Int) {
  tab.finger_down("Type size", along_slider(tab, from), 12.0)
  tab.finger_move("Type size", along_slider(tab, to), 12.0)
  tab.finger_up()
}

test "a count that's left for the type slider belongs to the size that it was typed at" {
  set_time_limit(120s)
  tab = open_settled(each("Order", "Submissions"))
  tab.type("Proof count for Sudestada", "13")
  if each(true, false) { click_track(tab, 21) } else { drag_knob_by_touch(tab, 22, 21) }
  expect tab.texts(css("#type-size, .proof-note")).sorted()
    == ["10½ pt", "Out of date: 13 pages at 11 pt, 14 × 20 cm, 2600 words Clear"]
  expect tab.value("Proof count for Sudestada") == ""
  expect sum(tab) == "84 of stories + 4 front matter + 8 blank = 96 pages, 6 × 16"
  click_track(tab, 22)
  expect tab.texts(css(".proof-note")) == ["From proofs"]
  expect verdict(tab)[0] == "The budget falls 4 pages short"
}

// Gives the second story a count that was entered in the default format.
fn with_count(take made: Anthology, pages: ProofPages) -> Anthology {
  second = copy made.stories[1]
  expect made.set_proof_count(second, counted(second, pages).proof_count)
  made
}

fn open_and_type_7(made: Anthology) -> BrowserTab {
  tab = open_with_saved(made)
  tab.click(role(:tab, "Order"))
  tab.type("Proof count for Story 2", "7")
  tab
}

type Exit = keys | track | knob_by_touch | tap | page_size | take_out

test "however a count's field is left, the count is stored as typed, ahead of the next change" {
  set_time_limit(120s)
  before = each(small_book(), with_count(small_book(), 5))
  tab = open_and_type_7(before)
  match each(Exit.all) {
    :keys => tab.press_in("Type size", "left")
    :track => click_track(tab, 19)
    :knob_by_touch => drag_knob_by_touch(tab, 22, 23)
    :tap => tab.tap("Start stories on the right")
    :page_size => tab.type("Page size", "11 × 17 cm")
    :take_out => place(tab, "Story 2", ["Take it out of the book"])
  }

  typed = [before.stories[0], counted(before.stories[1], 7)]
  expect saved(tab).stories == typed
  tab.click("Undo")
  expect saved(tab).stories == typed
  expect saved(tab).format == before.format and saved(tab).settled == before.settled
  tab.click("Undo")
  expect saved(tab) == before and tab.is_disabled("Undo")
}

test "whatever another tab does meanwhile, a count goes to no other story or format" {
  set_time_limit(120s)
  before = each(small_book(), with_count(small_book(), 5))
  (other, is_same_story) = each(
    (before.with_format(Format { type_size: 20 }), true),
    (before.with_format(Format { trim: :large }), true),
    (settled_on([1, 2], [story(1, "Ana", 2), story(2, "Ana", 9)]), false),
    (settled_on([1, 2], [story(1, "Ana", 2), story(2, "Zoe", 2)]), false),
    (settled_on([1], [story(1, "Ana", 2)]), false),
  )
  tab = open_and_type_7(before)
  save_elsewhere(tab, other, is_heard: each(true, false))
  tab.press(each("enter", "tab"))
  expect saved(tab) == if is_same_story { with_count(other, 7) } else { other }
}

test "she's told if a count isn't entered because another tab has replaced its story" {
  tab = open_and_type_7(small_book())
  other = settled_on([1, 2], [story(1, "Ana", 2), story(2, "Zoe", 2)])
  save_elsewhere(tab, other, is_heard: false)
  tab.press("enter")
  expect tab.is_visible("Another tab has changed “Story 2”, so its proof count was left as it is.")
}

test "typing that's rubbed out again doesn't clear a count that's out of date" {
  before = with_count(small_book(), 5).with_format(Format { type_size: 20 })
  tab = open_and_type_7(before)
  for key in ["backspace", "enter", "tab"] { tab.press(key) }
  expect saved(tab) == before
}

test "a count that's left for the Undo button is what's undone, and Redo brings it back" {
  set_time_limit(120s)
  tab = open_settled("Order")
  enter(tab, "Signatures", "7")
  tab.type("Proof count for Sudestada", "13")
  tab.click("Undo")
  expect tab.value("Proof count for Sudestada") == "" and tab.value("Signatures") == "7"
  expect sum(tab) == "87 of stories + 4 front matter + 5 blank = 96 pages, 6 × 16"
  tab.click("Redo")
  expect tab.value("Proof count for Sudestada") == "13"
  expect sum(tab) == "90 of stories + 4 front matter + 18 blank = 112 pages, 7 × 16"
}
