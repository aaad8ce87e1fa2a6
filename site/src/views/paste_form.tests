import test_tabs { css }
import ../pages { open_section, paste_rows, row_of, verdict }

with test_tabs

const bondi = "Bondi\tZoe Paz\t1.000\t3\tcoral\ttenso"

test "pasted rows are added in one step, without the repeats" {
  tab = open_section("Submissions")
  tab.click("Paste rows")
  tab.paste(
    "Rows",
    "{bondi}\n{bondi}\nSUDESTADA\tTomás Quiroga\t9\t9\tfirst\tcomic\nSudestada\tZoe Paz\t9\t9\tfirst\tcomic",
  )
  expect tab.texts(css("#pasted")) == ["2 new stories. 1 repeat will be skipped. 1 row differs."]
  tab.click("Add them")
  expect row_of(tab, "Bondi")[1..7] == ["Zoe Paz", "1000", "4", "3", "Chorus", "Tense"]
  expect tab.count(css("tbody tr")) == 22
  tab.click("Undo")
  expect tab.count(css("tbody tr")) == 20
}

test "one bad row holds back all of them" {
  tab = open_section("Submissions")
  tab.click("Paste rows")
  expect tab.is_disabled("Add them")
  tab.paste("Rows", "{bondi}\nOtro\tZoe Paz\tmany\t3\tcoral\ttenso")
  expect tab.texts(css("#pasted")) == ["Line 2 can’t be read: “many” isn’t a whole number."]
  expect tab.is_disabled("Add them")
}

test "a member whose apostrophe is typed in two ways gets one place" {
  tab = open_section("Submissions")
  paste_rows(tab, ["Uno,Pía D'Amico,900,3,first,comic", "Dos,Pía D’Amico,2500,0,third,tense"])
  tab.click("Add them")
  expect verdict(tab)[1].starts_with("11 members") and verdict(tab)[1].ends_with(" 102 votes")
  expect (row_of(tab, "Uno")[1], row_of(tab, "Dos")[1]) == ("Pía D'Amico", "Pía D'Amico")
  expect row_of(tab, "Uno")[7].starts_with("Page ") and row_of(tab, "Dos")[7] == "No room"
}

const untitled = "Sin título,Zoe Paz,900,3,first,comic"
const second_untitled = "Sin título,Zoe Paz,1400,8,third,tense"
const recounted = "el último subte,Inés Barreiro,1950,15,first,uncanny"
const unchanged = "Sudestada,Tomás Quiroga,2600,10,third,tense"

test "a member's second story with one title is new" {
  tab = open_section("Submissions")
  paste_rows(tab, [untitled, second_untitled, untitled])
  expect tab.texts(css("#pasted")) == ["2 new stories. 1 repeat will be skipped."]
  tab.click("Add them")
  expect verdict(tab)[1].ends_with(" of 22 stories · 106 votes")
}

test "a row that differs from its story is listed, and is skipped unless she says otherwise" {
  tab = open_section("Submissions")
  paste_rows(tab, [recounted, unchanged, untitled])
  expect tab.texts(css("#pasted")) == ["1 new story. 1 repeat will be skipped. 1 row differs."]
  expect tab.texts(css(".differing li > *"))
    == ["Line 1: “el último subte”, by Inés Barreiro", "Votes from 11 to 15", "It will be skipped."]
  tab.click("Add them")
  expect tab.count(css("tbody tr")) == 21 and row_of(tab, "El último subte")[4] == "11"
}
