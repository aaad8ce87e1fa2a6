import test_tabs { BrowserTab, css, role }
import ../pages { open_section, open_settled, paged_order, paste_rows, row_of, verdict }

with test_tabs

const offer = "input[name=rename]"

// Opens a story's form, types another author, and leaves the form open.
fn credit(tab: BrowserTab, title: Str, author: Str) {
  tab.click(role(:tab, "Submissions"))
  tab.click("Edit {title}")
  tab.type(role(:field, "Author"), author)
}

fn authors_of(tab: BrowserTab, titles: [Str]) -> List<Text> {
  tab.click(role(:tab, "Submissions"))
  titles.map(title => row_of(tab, title)[1])
}

test "a name is corrected on all a member's stories, as one change that leaves the book alone" {
  set_time_limit(120s)
  tab = open_settled("Order")
  settled = paged_order(tab)
  credit(tab, "Turno noche", "Bruno Schwarz")
  expect not tab.is_checked(css(offer))
  tab.click("Change the name on all 2 stories by Bruno Szwarc")
  tab.click("Save")
  expect authors_of(tab, ["Turno noche", "El ascensorista"]) == List.filled(2, "Bruno Schwarz")
  expect verdict(tab) == ["Every member has a place", "10 members · 14 of 20 stories · 105 votes"]
  expect paged_order(tab) == settled and tab.count(css(".notice")) == 0
  tab.click("Undo")
  expect authors_of(tab, ["Turno noche", "El ascensorista"]) == List.filled(2, "Bruno Szwarc")
}

test "without the tick, just that story passes to the other author" {
  set_time_limit(120s)
  tab = open_settled("Order")
  credit(tab, "Turno noche", "Bruno Schwarz")
  tab.click("Save")
  expect authors_of(tab, ["Turno noche", "El ascensorista"]) == ["Bruno Schwarz", "Bruno Szwarc"]
  expect verdict(tab)[1].starts_with("11 members · 15 of 20 stories")
  expect tab.texts(css(".brought-in .notice"))
    == ["“El ascensorista” has gone into the settled book, so that Bruno Szwarc has a place."]
}

test "a name that's corrected to another member's joins the two, with that member's spelling" {
  set_time_limit(120s)
  tab = open_section("Submissions")
  paste_rows(tab, ["Uno,Ines Barreiro,200,1,first,comic", "Dos,Ines Barreiro,3000,1,first,comic"])
  tab.click("Add them")
  tab.click("Settle this book")
  settled = paged_order(tab)
  expect verdict(tab)[1].starts_with("11 members · 15 of 22 stories")
  expect settled.any(it => it.starts_with("Uno ")) and tab.count(css(".notice")) == 1
  credit(tab, "Uno", "inés barreiro")
  tab.click(css(offer))
  tab.click("Save")
  expect authors_of(tab, ["Uno", "Dos", "El último subte"]) == List.filled(3, "Inés Barreiro")
  expect verdict(tab)[1].starts_with("10 members · 15 of 22 stories")
  expect paged_order(tab) == settled and tab.count(css(".notice")) == 0
}
