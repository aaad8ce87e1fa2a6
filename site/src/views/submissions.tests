import json
import test_tabs { BrowserTab, css, in_row, open_tab, role, wait }
import ../pages { Row, fill_in, open_section, open_with_saved, row_of, save_elsewhere, stored, verdict }
import ../rules/helpers { anthology_of, story }

with test_tabs

test "each row gives a story's length and what became of it" {
  tab = open_section("Submissions")
  expect row_of(tab, "El último subte") is Row {
    author: "Inés Barreiro",
    words: "1950",
    pages: "8",
    votes: "11",
    narrator: "First person",
    mood: "Uncanny",
    outcome: "Page 7",
    ..,
  }

  expect row_of(tab, "El ascensorista") is Row {
    author: "Bruno Szwarc",
    words: "3400",
    pages: "13",
    votes: "8",
    narrator: "Third person",
    mood: "Wistful",
    outcome: "No room",
    ..,
  }

  expect tab.texts(css(".members li"))[..2] == ["Amparo Ledesma 2 of 2", "Bruno Szwarc 1 of 2"]
  tab.click(in_row("El último subte", "Page 7"))
  expect tab.texts(css(".recto h3")) == ["El último subte"]
}

test "a new member gets a place, even with no votes" {
  tab = open_section("Submissions")
  tab.click("Add a story")
  fill_in(tab, "Bondi", "Zoe Paz", "1000")
  tab.click(role(:radio, "Bleak"))
  tab.type(role(:field, "Narrator"), "chorus")
  expect tab.texts(css(".estimate")) == ["About 4 pages at 11 pt."]
  expect tab.is_visible("This is a new member, who will get a place.")
  tab.click("Save")
  expect row_of(tab, "Bondi") is Row {
    title: "Bondi",
    author: "Zoe Paz",
    words: "1000",
    pages: "4",
    votes: "0",
    narrator: "Chorus",
    mood: "Bleak",
    ..,
  }

  expect tab.texts(css(".members li")).last() == "Zoe Paz 1 of 1"
}

test "several stories can be added in a row, and a half-filled one is dropped" {
  tab = open_section("Submissions")
  tab.click("Add a story")
  fill_in(tab, "Bondi", "bruno  szwarc", "300")
  expect not tab.is_visible("This is a new member, who will get a place.")
  tab.click("Save and add another")
  expect tab.is_disabled("Save and add another")
  fill_in(tab, "Never mind", "Zoe Paz", "300")
  tab.click("Cancel")
  expect verdict(tab)[1] == "10 members · 14 of 21 stories · 105 votes"
}

test "a member is suggested whichever apostrophe is typed" {
  tab = open_with_saved(anthology_of([story(1, "Pía D’Amico", 2), story(2, "Pía Damiani", 2)]))
  tab.click(role(:tab, "Submissions"))
  tab.click("Add a story")
  tab.type(role(:field, "Author"), "pia d´am")
  expect tab.texts(css("[role=option]")) == ["Pía D’Amico"]
}

test "a story can't be saved without a title, an author and a sensible length" {
  tab = open_section("Submissions")
  tab.click("Add a story")
  for (title, author, words) in [
    (" ", "Z", "9"), ("B", " ", "9"), ("B", "Z", "0"), ("B", "Z", "2.000"), ("B", "Z", "50001"),
  ] {
    fill_in(tab, title, author, words)
    expect tab.is_disabled("Save")
  }
}

test "a story that grows too long is reported, and isn't cut" {
  tab = open_section("Submissions")
  tab.click("Edit Un bandoneón prestado")
  tab.type(role(:field, "Words"), "9900")
  tab.click("Save")
  expect row_of(tab, "Un bandoneón prestado") is Row {
    author: "Osvaldo Pereyra",
    words: "9900",
    pages: "36",
    votes: "2",
    narrator: "Third person",
    mood: "Wistful",
    ..,
  }

  expect verdict(tab)[0] == "The budget falls 4 pages short"
}

test "deleting a member's last story removes the member, until it's undone" {
  tab = open_section("Submissions")
  tab.click("Delete Un bandoneón prestado")
  expect tab.count(css(".members li")) == 9
  expect tab.count(css("[aria-label='Edit Un bandoneón prestado']")) == 0
  tab.click("Undo")
  expect tab.count(css(".members li")) == 10
}

// Two tabs on the same submissions. The first has the form for Beto's story open.
fn with_form_left_open() -> (BrowserTab, BrowserTab) {
  one = open_with_saved(anthology_of([story(1, "Ana", 2), story(2, "Beto", 2)]))
  two = open_tab("/")
  for tab in [one, two] { tab.click(role(:tab, "Submissions")) }
  one.click("Edit Story 2")
  one.type(role(:field, "Votes"), "20")
  (one, two)
}

test "a form that was left open doesn't overwrite a story that another tab has added" {
  set_time_limit(120s)
  (one, two) = with_form_left_open()
  two.click("Delete Story 2")
  two.click("Paste rows")
  two.paste("Rows", "Bondi,Zoe Paz,1000,3,first,comic")
  two.click("Add them")
  wait(1s)
  expect one.has_text(role(:alert), "Another tab has changed this story")
  one.click("Add as a new story")
  expect one.texts(css(".members li")) == ["Ana 1 of 1", "Beto 1 of 1", "Zoe Paz 1 of 1"]
}

test "a form that was left open doesn't undo another tab's correction" {
  set_time_limit(120s)
  (one, two) = with_form_left_open()
  two.click("Edit Story 2")
  two.type(role(:field, "Words"), "4000")
  two.click("Save")
  wait(1s)
  one.click("Add as a new story")
  expect one.texts(css("tbody td")).has("4000")
}

test "a form stays open, with what was typed, if another tab saves just before it does" {
  set_time_limit(120s)
  (one, _) = with_form_left_open()
  others = anthology_of([story(1, "Cora", 2), story(2, "Zoe Paz", 2)])
  save_elsewhere(one, others, is_heard: false)
  one.click("Save")
  expect one.is_visible("Add as a new story") and one.value(role(:field, "Votes")) == "20"
  expect stored(one) == json.encode(others)
}
