import test_tabs { css, in_row }
import ../pages { Row, open_section, row_of }

with test_tabs

test "each row gives a story's length and what became of it" {
  tab = open_section("Submissions")
  expect row_of(tab, "El último subte") is Row {
    author: "Inés Barreiro",
    words: "1950",
    pages: "8",
    votes: "11",
    narrator: "First person",
    mood: "Uncanny",
    outcome: "Page 7",
    ..,
  }

  expect row_of(tab, "El ascensorista") is Row {
    author: "Bruno Szwarc",
    words: "3400",
    pages: "13",
    votes: "8",
    narrator: "Third person",
    mood: "Wistful",
    outcome: "No room",
    ..,
  }

  expect tab.texts(css(".members li"))[..2] == ["Amparo Ledesma 2 of 2", "Bruno Szwarc 1 of 2"]
  tab.click(in_row("El último subte", "Page 7"))
  expect tab.texts(css(".recto h3")) == ["El último subte"]
}

test "deleting a member's last story removes the member, until it's undone" {
  tab = open_section("Submissions")
  tab.click("Delete Un bandoneón prestado")
  expect tab.count(css(".members li")) == 9
  expect tab.count(css("[aria-label='Edit Un bandoneón prestado']")) == 0
  tab.click("Undo")
  expect tab.count(css(".members li")) == 10
}
