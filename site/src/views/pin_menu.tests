import test_tabs { css, role }
import ../pages { open_section, open_settled, pin, place, running_order, verdict }

with test_tabs

test "the opener, the closer and a sequence hold through other orders and type sizes" {
  tab = open_section("Order")
  pin(tab, "Jacarandá", "Make it the opener")
  pin(tab, "Turno noche", "Make it the closer")
  pin(tab, "Corte de luz", "Start a sequence with it")
  pin(tab, "Sudestada", "Put it after “Corte de luz”")
  for size in ["18", "22", "25"] {
    tab.type("Type size", size)
    before = running_order(tab)
    tab.click("Try another order")
    titles = running_order(tab)
    expect titles != before and titles.sorted() == before.sorted()
    expect (titles.first(), titles.last()) == ("Jacarandá", "Turno noche")
    expect titles.join("/").contains("Corte de luz/Sudestada")
  }

  expect tab.texts(css(".pin-name")) == ["Opener", "Sequence 1", "Sequence 1", "Closer"]
  expect tab.texts(css(".echo")) == ["The same mood as the story before"]
}

test "leaving a story out brings in its author's other, which then has to stay" {
  tab = open_section("Order")
  pin(tab, "Turno noche", "Leave it out")
  pin(tab, "El ascensorista", "Leave it out")
  expect tab.is_visible("“El ascensorista” has to stay, or Bruno Szwarc would have no place.")
  expect running_order(tab).has("El ascensorista") and not running_order(tab).has("Turno noche")
}

test "a story that had no room can be kept in from the table" {
  tab = open_section("Submissions")
  pin(tab, "Chacarita, martes", "Keep it in, anywhere")
  tab.click(role(:tab, "Book"))
  expect tab.texts(css(".entry-title")).has("Chacarita, martes")
}

test "a member's only story can't be left out of a settled book, and trying is no change" {
  set_time_limit(120s)
  tab = open_settled("Order")
  place(tab, "Un bandoneón prestado", ["Leave it out"])
  expect tab.is_visible(
    "“Un bandoneón prestado” has to stay, or Osvaldo Pereyra would have no place."
  )
  expect verdict(tab)[1] == "10 members · 14 of 20 stories · 105 votes"
  tab.click("Undo")
  expect tab.is_visible("Settle this book") and tab.is_disabled("Undo")
}
