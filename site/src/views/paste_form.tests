import json
import test_tabs { BrowserTab, css, role }
import ../pages {
  Row, open_section, open_with_saved, paste_rows, row_of, row_with, save_elsewhere, stored, sum,
  verdict,
}
import ../rules/helpers { anthology_of, story }
import ../sample

with test_tabs

const bondi = "Bondi\tZoe Paz\t1.000\t3\tcoral\ttenso"

test "pasted rows are added in one step, without the repeats" {
  tab = open_section("Submissions")
  tab.click("Paste rows")
  tab.paste(
    "Rows",
    "{bondi}\n{bondi}\nSUDESTADA\tTomás Quiroga\t9\t9\tfirst\tcomic\nSudestada\tZoe Paz\t9\t9\tfirst\tcomic",
  )
  expect tab.texts(css("#pasted")) == ["2 new stories. 1 repeat will be skipped. 1 row differs."]
  tab.click("Add them")
  expect row_of(tab, "Bondi") is Row {
    author: "Zoe Paz",
    words: "1000",
    pages: "4",
    votes: "3",
    narrator: "Chorus",
    mood: "Tense",
    ..,
  }

  expect tab.count(css("tbody tr")) == 22
  tab.click("Undo")
  expect tab.count(css("tbody tr")) == 20
}

test "one bad row holds back all of them" {
  tab = open_section("Submissions")
  tab.click("Paste rows")
  expect tab.is_disabled("Add them")
  tab.paste("Rows", "{bondi}\nOtro\tZoe Paz\tmany\t3\tcoral\ttenso")
  expect tab.texts(css("#pasted")) == ["Line 2 can’t be read: “many” isn’t a whole number."]
  expect tab.is_disabled("Add them")
}

test "cells past the sixth are ignored, without a word" {
  tab = open_section("Submissions")
  paste_rows(tab, ["Bondi,Zoe Paz,1000,3,chorus,tense,llegó tarde"])
  expect tab.texts(css("#pasted")) == ["1 new story."]
  tab.click("Add them")
  expect verdict(tab)[1] == "11 members · 14 of 21 stories · 102 votes"
  expect sum(tab) == "87 of stories + 4 front matter + 5 blank = 96 pages, 6 × 16"
}

test "a fraction isn't read as thousands" {
  set_time_limit(120s)
  tab = open_section("Submissions")
  tab.click("Paste rows")
  for numbers in ["2.600;0,750", "2.600;7,333", "2.600;,750", "2.600;1.000", "0.750;7", ".750;7"] {
    tab.type("Rows", "Nuevo;Tomás Quiroga;{numbers};tercera;tenso")
    expect tab.texts(css("#pasted"))[0].starts_with("Line 1 can’t be read: ")
    expect tab.is_disabled("Add them")
  }

  tab.type("Rows", "Nuevo;Tomás Quiroga;{each("2.600", "2,600")};1000;tercera;tenso")
  tab.click("Add them")
  expect row_of(tab, "Nuevo").words == "2600" and row_of(tab, "Nuevo").votes == "1000"
}

test "a member whose apostrophe is typed in two ways gets one place" {
  tab = open_section("Submissions")
  paste_rows(tab, ["Uno,Pía D'Amico,900,3,first,comic", "Dos,Pía D’Amico,2500,0,third,tense"])
  tab.click("Add them")
  expect verdict(tab)[1].starts_with("11 members") and verdict(tab)[1].ends_with(" 102 votes")
  expect (row_of(tab, "Uno").author, row_of(tab, "Dos").author) == ("Pía D'Amico", "Pía D'Amico")
  expect row_of(tab, "Uno").outcome.starts_with("Page ") and row_of(tab, "Dos").outcome == "No room"
}

const untitled = "Sin título,Zoe Paz,900,3,first,comic"
const second_untitled = "Sin título,Zoe Paz,1400,8,third,tense"
const recounted = "el último subte,Inés Barreiro,1950,15,first,uncanny"
const unchanged = "Sudestada,Tomás Quiroga,2600,10,third,tense"

test "a member's second story with one title is new" {
  tab = open_section("Submissions")
  paste_rows(tab, [untitled, second_untitled, untitled])
  expect tab.texts(css("#pasted")) == ["2 new stories. 1 repeat will be skipped."]
  tab.click("Add them")
  expect verdict(tab)[1].ends_with(" of 22 stories · 106 votes")
}

test "a row that differs from its story is listed, and is skipped unless she says otherwise" {
  tab = open_section("Submissions")
  paste_rows(tab, [recounted, unchanged, untitled])
  expect tab.texts(css("#pasted")) == ["1 new story. 1 repeat will be skipped. 1 row differs."]
  expect tab.texts(css(".differing li > *"))
    == ["Line 1: “el último subte”, by Inés Barreiro", "Votes from 11 to 15", "It will be skipped."]
  tab.click("Add them")
  expect tab.count(css("tbody tr")) == 21 and row_of(tab, "El último subte").votes == "11"
}

fn choose(tab: BrowserTab, label: Str) { tab.click(role(:radio, label)) }

fn opener(tab: BrowserTab) -> Row { row_with(tab, "[data-tip=Opener]") }

test "an update keeps the story's spelling and its pin, and one Undo takes it back" {
  tab = open_section("Submissions")
  paste_rows(tab, [recounted, unchanged])
  expect tab.is_checked(role(:radio, "Skip them")) and tab.is_disabled("Add them")
  choose(tab, "Update the stories")
  expect tab.texts(css(".differing small")) == ["It will update the story."]
  tab.click("Update them")
  expect verdict(tab)[1].ends_with(" of 20 stories · 109 votes")
  expect opener(tab) is Row {
    title: "El último subte",
    author: "Inés Barreiro",
    words: "1950",
    pages: "8",
    votes: "15",
    ..,
  }

  tab.click("Undo")
  expect verdict(tab)[1].ends_with(" of 20 stories · 105 votes")
}

test "a row that differs can be added as a new story" {
  tab = open_section("Submissions")
  paste_rows(tab, [recounted, unchanged])
  choose(tab, "Add them as new stories")
  expect tab.texts(css(".differing small")) == ["It will be added as a new story."]
  tab.click("Add them")
  expect tab.count(css("tbody tr")) == 21 and row_of(tab, "el último subte").votes == "15"
  expect opener(tab) is Row {
    title: "El último subte",
    author: "Inés Barreiro",
    words: "1950",
    pages: "8",
    votes: "11",
    ..,
  }
}

test "one Undo takes back a paste that both adds and updates" {
  tab = open_section("Submissions")
  paste_rows(tab, [untitled, "Sudestada,Tomás Quiroga,2000,1,chorus,bleak"])
  expect tab.texts(css(".differing span")) == [
    "Words from 2600 to 2000 · Votes from 10 to 1 · Narrator from Third person to Chorus · Mood from Tense to Bleak",
  ]
  choose(tab, "Update the stories")
  tab.click("Add and update")
  expect tab.count(css("tbody tr")) == 21
  expect row_of(tab, "Sudestada")
    is Row { words: "2000", pages: "8", votes: "1", narrator: "Chorus", mood: "Bleak", .. }
  tab.click("Undo")
  expect stored(tab) == json.encode(sample.anthology())
}

test "a row that could mean either of two stories updates neither" {
  tab = open_section("Submissions")
  paste_rows(tab, [untitled, second_untitled])
  tab.click("Add them")
  before = stored(tab)
  paste_rows(tab, ["Sin título,Zoe Paz,900,5,first,comic"])
  choose(tab, "Update the stories")
  expect tab.texts(css(".differing li > *")) == [
    "Line 1: “Sin título”, by Zoe Paz",
    "Story 1 of 2: Votes from 3 to 5",
    "Story 2 of 2: Words from 1400 to 900 · Votes from 8 to 5 · Narrator from Third person to First person · Mood from Tense to Comic",
    "The page can’t tell which story is meant, since 2 entered stories have this title and author. It will be skipped.",
  ]
  expect tab.is_disabled("Add them") and stored(tab) == before
}

test "a row updates nothing if an unlike row has its title and author, even one that's a repeat" {
  tab = open_section("Submissions")
  paste_rows(tab, [unchanged, "Sudestada,Tomás Quiroga,700,1,first,comic", recounted])
  choose(tab, "Update the stories")
  expect tab.texts(css(".differing small")) == [
    "The page can’t tell which story is meant, since unlike rows have this title and author. It will be skipped.",
    "It will update the story.",
  ]
  tab.click("Update them")
  expect row_of(tab, "Sudestada").words == "2600" and opener(tab).votes == "15"
}

test "a story that another tab has only just saved isn't updated before it's been listed" {
  tab = open_section("Submissions")
  paste_rows(tab, [recounted, "Story 1,Zoe Paz,900,3,first,comic"])
  choose(tab, "Update the stories")
  var others = sample.anthology()
  others.add(story(1, "Zoe Paz", 2))
  save_elsewhere(tab, others, is_heard: false)
  tab.click("Add and update")
  expect tab.has_text(role(:alert), "nothing was pasted") and tab.count(css(".differing li")) == 2
  expect stored(tab) == json.encode(others)
  tab.click("Update them")
  expect row_of(tab, "Story 1").words == "900"
}

const like_headings = "Pan, vino, palabras sueltas, Ana Ruiz, 900, 3, first, glum"

test "a row that's taken for headings is named as skipped" {
  tab = open_section("Submissions")
  paste_rows(tab, [untitled, like_headings])
  expect tab.texts(css("#pasted"))
    == ["1 new story. Line 2 looks like headings, and will be skipped."]
}

table Line | text: Str {
  entered  | "Story 1,Ana,131,0,first,comic"
  changed  | "Story 1,Ana,131,7,first,comic"
  fresh    | "Otro,Ana,200,0,first,comic"
  headings | "Título,Autora,Palabras,Votos,Narrador,Tono"
  wordy    | "Pan, vino, palabras sueltas,Ana,900,3,first,glum"
}

test "the form counts or names every row, just once" (lines: List<Line>) {
  set_time_limit(120s)
  few = lines.first_items(5)
  var made = anthology_of([story(1, "Ana", 1)])
  made.format.signatures = 1
  tab = open_with_saved(made)
  tab.click(role(:tab, "Submissions"))
  paste_rows(tab, few.map(it => it.text))
  said = tab.texts(css("#pasted, .differing b")).join(" ")
  words = said.words().list()
  var counted = 0
  for at in 1..words.size {
    if words[at] is "new" | "repeat" | "repeats" {
      counted += words[at - 1].to_int() else panic("no count")
    }
  }

  named = List.filled_by(few.size, at => "Line {at + 1}").count(it => said.contains(it))
  expect counted + named == few.size
}
