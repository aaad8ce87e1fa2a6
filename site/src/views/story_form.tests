import json
import test_tabs { BrowserTab, css, open_tab, role, wait }
import ../pages {
  Row, enter_count, fill_in, open_section, open_settled, open_with_saved, paged_order, paste_rows,
  row_of, save_elsewhere, stored, sum, verdict,
}
import ../rules/anthology { Anthology }
import ../rules/helpers { anthology_of, counted, settled_on, story }

with test_tabs

test "a new member gets a place, even with no votes" {
  tab = open_section("Submissions")
  tab.click("Add a story")
  fill_in(tab, "Bondi", "Zoe Paz", "1000")
  tab.click(role(:radio, "Bleak"))
  tab.type(role(:field, "Narrator"), "chorus")
  expect tab.texts(css(".estimate")) == ["About 4 pages at 11 pt."]
  expect tab.is_visible("This is a new member, who will get a place.")
  tab.click("Save")
  expect row_of(tab, "Bondi") is Row {
    title: "Bondi",
    author: "Zoe Paz",
    words: "1000",
    pages: "4",
    votes: "0",
    narrator: "Chorus",
    mood: "Bleak",
    ..,
  }

  expect tab.texts(css(".members li")).last() == "Zoe Paz 1 of 1"
}

test "several stories can be added in a row, and a half-filled one is dropped" {
  tab = open_section("Submissions")
  tab.click("Add a story")
  fill_in(tab, "Bondi", "bruno  szwarc", "300")
  expect not tab.is_visible("This is a new member, who will get a place.")
  tab.click("Save and add another")
  expect tab.is_disabled("Save and add another")
  fill_in(tab, "Never mind", "Zoe Paz", "300")
  tab.click("Cancel")
  expect verdict(tab)[1] == "10 members · 14 of 21 stories · 105 votes"
}

test "a member is suggested whichever apostrophe is typed" {
  tab = open_with_saved(anthology_of([story(1, "Pía D’Amico", 2), story(2, "Pía Damiani", 2)]))
  tab.click(role(:tab, "Submissions"))
  tab.click("Add a story")
  tab.type(role(:field, "Author"), "pia d´am")
  expect tab.texts(css("[role=option]")) == ["Pía D’Amico"]
}

test "a story can't be saved without a title, an author and a sensible length" {
  tab = open_section("Submissions")
  tab.click("Add a story")
  for (title, author, words) in [
    (" ", "Z", "9"), ("B", " ", "9"), ("B", "Z", "0"), ("B", "Z", "2.000"), ("B", "Z", "50001"),
  ] {
    fill_in(tab, title, author, words)
    expect tab.is_disabled("Save")
  }
}

test "a story that grows too long is reported, and isn't cut" {
  tab = open_section("Submissions")
  tab.click("Edit Un bandoneón prestado")
  tab.type(role(:field, "Words"), "9900")
  tab.click("Save")
  expect row_of(tab, "Un bandoneón prestado") is Row {
    author: "Osvaldo Pereyra",
    words: "9900",
    pages: "36",
    votes: "2",
    narrator: "Third person",
    mood: "Wistful",
    ..,
  }

  expect verdict(tab)[0] == "The budget falls 4 pages short"
}

// Two tabs on the same submissions. The first has the form for Beto's story open.
fn with_form_left_open() -> (BrowserTab, BrowserTab) {
  one = open_with_saved(anthology_of([story(1, "Ana", 2), story(2, "Beto", 2)]))
  two = open_tab("/")
  for tab in [one, two] { tab.click(role(:tab, "Submissions")) }
  one.click("Edit Story 2")
  one.type(role(:field, "Votes"), "20")
  (one, two)
}

test "a form that was left open doesn't overwrite a story that another tab has added" {
  set_time_limit(120s)
  (one, two) = with_form_left_open()
  two.click("Delete Story 2")
  two.click("Paste rows")
  two.paste("Rows", "Bondi,Zoe Paz,1000,3,first,comic")
  two.click("Add them")
  wait(1s)
  expect one.has_text(role(:alert), "Another tab has changed this story")
  one.click("Add as a new story")
  expect one.texts(css(".members li")) == ["Ana 1 of 1", "Beto 1 of 1", "Zoe Paz 1 of 1"]
}

test "a form that was left open doesn't undo another tab's correction" {
  set_time_limit(120s)
  (one, two) = with_form_left_open()
  two.click("Edit Story 2")
  two.type(role(:field, "Words"), "4000")
  two.click("Save")
  wait(1s)
  one.click("Add as a new story")
  expect one.texts(css("tbody td")).has("4000")
}

test "a form stays open, with what was typed, if another tab saves just before it does" {
  set_time_limit(120s)
  (one, _) = with_form_left_open()
  others = anthology_of([story(1, "Cora", 2), story(2, "Zoe Paz", 2)])
  save_elsewhere(one, others, is_heard: false)
  one.click("Save")
  expect one.is_visible("Add as a new story") and one.value(role(:field, "Votes")) == "20"
  expect stored(one) == json.encode(others)
}

const offer = "input[name=rename]"

// Opens a story's form, types another author, and leaves the form open.
fn credit(tab: BrowserTab, title: Str, author: Str) {
  tab.click(role(:tab, "Submissions"))
  tab.click("Edit {title}")
  tab.type(role(:field, "Author"), author)
}

fn authors_of(tab: BrowserTab, titles: [Str]) -> List<Text> {
  tab.click(role(:tab, "Submissions"))
  titles.map(title => row_of(tab, title).author)
}

test "a name is corrected on all a member's stories, as one change that leaves the book alone" {
  set_time_limit(120s)
  tab = open_settled("Order")
  settled = paged_order(tab)
  credit(tab, "Turno noche", "Bruno Schwarz")
  expect not tab.is_checked(css(offer))
  tab.click("Change the name on all 2 stories by Bruno Szwarc")
  tab.click("Save")
  expect authors_of(tab, ["Turno noche", "El ascensorista"]) == List.filled(2, "Bruno Schwarz")
  expect verdict(tab) == ["Every member has a place", "10 members · 14 of 20 stories · 105 votes"]
  expect paged_order(tab) == settled and tab.count(css(".notice")) == 0
  tab.click("Undo")
  expect authors_of(tab, ["Turno noche", "El ascensorista"]) == List.filled(2, "Bruno Szwarc")
}

test "without the tick, just that story passes to the other author" {
  set_time_limit(120s)
  tab = open_settled("Order")
  credit(tab, "Turno noche", "Bruno Schwarz")
  tab.click("Save")
  expect authors_of(tab, ["Turno noche", "El ascensorista"]) == ["Bruno Schwarz", "Bruno Szwarc"]
  expect verdict(tab)[1].starts_with("11 members · 15 of 20 stories")
  expect tab.texts(css(".brought-in .notice"))
    == ["“El ascensorista” has gone into the settled book, so that Bruno Szwarc has a place."]
}

test "a name that's corrected to another member's joins the two, with that member's spelling" {
  set_time_limit(120s)
  tab = open_section("Submissions")
  paste_rows(tab, ["Uno,Ines Barreiro,200,1,first,comic", "Dos,Ines Barreiro,3000,1,first,comic"])
  tab.click("Add them")
  tab.click("Settle this book")
  settled = paged_order(tab)
  expect verdict(tab)[1].starts_with("11 members · 15 of 22 stories")
  expect settled.any(it => it.starts_with("Uno ")) and tab.count(css(".notice")) == 1
  credit(tab, "Uno", "inés barreiro")
  tab.click(css(offer))
  tab.click("Save")
  expect authors_of(tab, ["Uno", "Dos", "El último subte"]) == List.filled(3, "Inés Barreiro")
  expect verdict(tab)[1].starts_with("10 members · 15 of 22 stories")
  expect paged_order(tab) == settled and tab.count(css(".notice")) == 0
}

// Ana has stories in the book and out of it, and Cora's are all left out, so one has come back.
fn pinned_book(order: [Int]) -> Anthology {
  settled_on(order, [
    story(1, "Ana", 2, pin: :opening),
    counted(story(2, "Ana", 4), 3),
    counted(story(3, "Ana", 1), 2),
    story(4, "Ana", 1, pin: :left_out),
    story(5, "Beto", 2, pin: :closing),
    story(6, "Cora", 2, pin: :left_out),
    story(7, "Cora", 4, pin: :left_out),
  ])
}

test "from any of a member's stories, a correction changes their name in what's saved, and no more" {
  set_time_limit(120s)
  before = pinned_book([1, 6, 2, 5])
  edited = before.stories[each(0, 1, 2, 3, 5, 6)]
  (typed, name) = each((" Zoe  Paz", "Zoe Paz"), ("BETO", "Beto"))
  tab = open_with_saved(before)
  credit(tab, edited.title, typed)
  tab.click(css(offer))
  tab.click("Save")

  // Once Cora is Beto, she has a story that isn't left out.
  wanted = if (edited.author, name) == ("Cora", "Beto") { pinned_book([1, 2, 5]) } else { before }
  expect stored(tab) == json.encode(wanted).replace(edited.author, name)
  expect tab.count(css(".brought-in")) == 0
  tab.click("Undo")
  expect stored(tab) == json.encode(before) and tab.is_disabled("Undo")
}

test "the offer is made just for a different author, and only if the present one has others" {
  set_time_limit(120s)
  tab = open_section("Submissions")
  for (title, author, offers) in [
    ("Un bandoneón prestado", "Osvaldo Pereira", 0),
    ("Turno noche", "bruno  SZWARC", 0),
    ("Turno noche", " ", 0),
    ("Turno noche", "Celeste Okada", 1),
  ] {
    credit(tab, title, author)
    expect tab.count(css(offer)) == offers
    tab.press("tab")
    tab.click("Cancel")
  }

  credit(tab, "Ñoquis del 29", "Lucía Ferrari")
  expect tab.is_visible("This is a new member, who will get a place.")
  tab.click("Change the name on all 3 stories by Lucía Ferraro")
  expect not tab.is_visible("This is a new member, who will get a place.")
}

test "no story is renamed if another tab has just changed the one in the form" {
  set_time_limit(120s)
  tab = open_with_saved(pinned_book([1, 6, 2, 5]))
  credit(tab, "Story 2", "Zoe Paz")
  tab.click(css(offer))
  other = settled_on([1, 2], [story(1, "Ana", 2), story(2, "Ana", 9)])
  save_elsewhere(tab, other, is_heard: false)
  tab.click("Save")
  expect stored(tab) == json.encode(other)
  expect tab.is_visible("Add as a new story") and tab.count(css(offer)) == 0
}

test "a correction of a name and the words puts just that story's count out of date, as one Undo" {
  set_time_limit(120s)
  titles: List<Str> = ["Turno noche", "El ascensorista"]
  tab = open_settled("Submissions")
  enter_count(tab, "Turno noche", "7")
  enter_count(tab, "El ascensorista", "12")
  credit(tab, "Turno noche", "Bruno Schwarz")
  tab.type(role(:field, "Words"), "2100")
  tab.click(css(offer))
  tab.click("Save")
  expect authors_of(tab, titles) == List.filled(2, "Bruno Schwarz")
  expect row_of(tab, "Turno noche").pages
    == "8 Out of date: 7 pages at 11 pt, 14 × 20 cm, 2150 words Clear"
  expect row_of(tab, "El ascensorista").pages == "12 From proofs"
  expect sum(tab) == "87 of stories + 4 front matter + 5 blank = 96 pages, 6 × 16"
  tab.click("Undo")
  expect authors_of(tab, titles) == List.filled(2, "Bruno Szwarc")
  expect row_of(tab, "Turno noche") is Row { words: "2150", pages: "7 From proofs", .. }
  expect sum(tab) == "86 of stories + 4 front matter + 6 blank = 96 pages, 6 × 16"
}
