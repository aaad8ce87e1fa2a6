import test_tabs { css, open_tab, role }
import ../pages {
  enter, enter_count, open_section, open_settled, open_with_saved, paged_order, paste_rows, pin,
  row_of, save_elsewhere, saved, sum, verdict,
}
import ../rules/format { Format }
import ../rules/helpers { anthology_of, settled_on, story }

with test_tabs

test "a shortfall comes with the ways out of it" {
  tab = open_tab("/")
  enter(tab, "Signatures", "4")
  expect verdict(tab)[0] == "The budget falls 8 pages short"
  expect tab.has_text(css(".notice"), "takes 72 pages, and the budget has 64.")
  expect tab.texts(css(".shortfall button")) == ["Set it in 10 pt", "Pay for 5 signatures"]
  tab.click(each("Set it in 10 pt", "Pay for 5 signatures"))
  expect verdict(tab)[0] == "Every member has a place" and tab.count(css(".notice")) == 0
}

test "pins that break the budget can be released" {
  tab = open_section("Submissions")
  enter(tab, "Signatures", "5")
  pin(tab, "El ascensorista", "Keep it in, anywhere")
  pin(tab, "Cartas desde Once", "Make it the closer")
  expect verdict(tab)[0] == "The budget falls 6 pages short"
  tab.click("Release every pin")
  expect verdict(tab)[0] == "Every member has a place"
}

test "releasing every pin doesn't bring back a story that was withdrawn" {
  tab = open_section("Submissions")
  enter(tab, "Signatures", "5")
  pin(tab, "Jacarandá", "Leave it out")
  pin(tab, "El ascensorista", "Keep it in, anywhere")
  pin(tab, "Cartas desde Once", "Make it the closer")
  expect verdict(tab)[0] == "The budget falls 8 pages short"
  tab.click("Release every pin")
  expect row_of(tab, "Jacarandá").outcome == "Left out"
  expect verdict(tab)[0] == "Every member has a place" and verdict(tab)[1].ends_with(" 80 votes")
  expect sum(tab).starts_with("71 of stories")
}

test "releasing every pin isn't offered if only stories that were left out would help" {
  tab = open_section("Submissions")
  enter(tab, "Signatures", "5")
  for title in ["Manual para perder llaves", "Sudestada", "Dos medialunas", "Penal sobre la hora"] {
    pin(tab, title, "Leave it out")
  }

  expect verdict(tab)[0] == "The budget falls 8 pages short"
  expect tab.texts(css(".shortfall button")) == ["Set it in 10 pt", "Pay for 6 signatures"]
}

test "signatures that aren't needed are pointed out, and not filled with blanks" {
  tab = open_tab("/")
  enter(tab, "Signatures", "12")
  expect sum(tab) == "148 of stories + 5 front matter + 23 blank = 176 pages, 11 × 16"
  expect tab.texts(css(".notice"))
    == ["This book needs only 11 of the 12 signatures in the budget."]
}

test "a story that was left out comes back when its author's other is deleted" {
  tab = open_section("Submissions")
  pin(tab, "Turno noche", "Leave it out")
  tab.click("Delete El ascensorista")
  expect tab.texts(css(".notice"))
    == ["You left out “Turno noche”, but it’s in the book so that Bruno Szwarc has a place."]
}

test "a member with too few votes keeps a place, and a notice names the story" {
  set_time_limit(120s)
  tab = open_section("Submissions")
  start = "In the book with too few votes, so that every member has a place:"
  enter(tab, "Fewest votes", "2")
  expect tab.texts(css(".notice")) == []
  enter(tab, "Fewest votes", "3")
  expect tab.texts(css(".notice")) == ["{start} “Un bandoneón prestado” by Osvaldo Pereyra."]
  expect row_of(tab, "Un bandoneón prestado").outcome.starts_with("Page ")

  // Leaving out Facundo's only story with enough votes lets his other in.
  enter(tab, "Fewest votes", "5")
  pin(tab, "Penal sobre la hora", "Leave it out")
  pin(tab, "Un bandoneón prestado", "Keep it in, anywhere")
  expect tab.texts(css(".notice")) == ["{start} “Chacarita, martes” by Facundo Roldán."]
  expect verdict(tab)[0] == "Every member has a place"
}

test "the fewest votes cause no shortfall, and a notice names the stories that go in instead" {
  var made = anthology_of([
    story(1, "Ana", 8, votes: 5),
    story(2, "Ana", 2, votes: 1),
    story(3, "Beto", 2, votes: 1, pin: :opening),
    story(4, "Cora", 2),
  ])
  (made.format.signatures, made.fewest_votes) = (1, 5)
  tab = open_with_saved(made)
  expect verdict(tab) == ["Every member has a place", "3 members · 3 of 4 stories · 2 votes"]
  expect tab.texts(css(".notice")) == [
    "In the book with too few votes, so that every member has a place: “Story 4” by Cora.",
    "In the book with too few votes, since there’s no room for a longer story by the same member: “Story 2” by Ana.",
  ]
  enter(tab, "Signatures", "2")
  expect verdict(tab)[1] == "3 members · 3 of 4 stories · 6 votes"
    and tab.count(css(".notice")) == 1
}

test "names that differ only by an accent are pointed out, until they're made one" {
  tab = open_section("Submissions")
  paste_rows(tab, ["Otro,Ines Barreiro,2500,0,third,tense"])
  tab.click("Add them")
  expect verdict(tab)[1].starts_with("11 members") and verdict(tab)[1].ends_with(" 92 votes")
  expect tab.texts(css(".notice")) == [
    "“Inés Barreiro” and “Ines Barreiro” differ only by accents, and each gets a place. If they’re one person, go to Submissions and correct the author of a misspelled story. If there are others, tick the offer to change the name on all of them.",
  ]
  tab.click("Edit Otro")
  tab.type(role(:field, "Author"), "Inés Barreiro")
  tab.click("Save")
  expect verdict(tab)[1] == "10 members · 14 of 21 stories · 105 votes"
  expect tab.count(css(".notice")) == 0
}

table Name        | text: Str          | bare: Str {
  munoz           | "Ana Muñoz"        | "ana munoz"
  munoz_bare      | "ANA MUNOZ"        | "ana munoz"
  munoz_acute     | "Ana Mun\u{303}óz" | "ana munoz"
  munos           | "Ana Muños"        | "ana munos"
  aguero          | "Pía D'Agüero"     | "pia d'aguero"
  aguero_grave    | "Pìa D´Aguero"     | "pia d'aguero"
  aguero_unmarked | "Pía DAgüero"      | "pia daguero"
}

test "a member is named in a notice just if another's name differs only by accents" (
  names: List<Name>,
) {
  set_time_limit(120s)
  few = names.first_items(5)
  var made = anthology_of(few.map(name => story(0, name.text, 1)))
  made.format.signatures = 1
  notices = open_with_saved(made).texts(css(".warning.notice"))
  for name in few {
    for other in few.filter(it => it != name) {
      together = notices.count(it => it.contains("“{name.text}”") and it.contains("“{other.text}”"))
      expect together == if other.bare == name.bare { 1 } else { 0 }
    }

    has_twin = few.any(other => other != name and other.bare == name.bare)
    expect notices.any(it => it.contains("“{name.text}”")) == has_twin
  }
}

test "a settled book that runs over keeps every story, and offers some to take out" {
  set_time_limit(120s)
  tab = open_settled("Submissions")
  enter_count(tab, "Sudestada", "11")
  expect paged_order(tab)[6..8] == ["Sudestada 47–57", "Dos medialunas 59–62"]
  expect verdict(tab)
    == ["The budget falls 2 pages short", "10 members · 14 of 20 stories · 105 votes"]
  expect tab.texts(css(".shortfall button")) == [
    "Set it in 10½ pt, which would put 1 proof count out of date",
    "Let stories start on the left",
    "Pay for 7 signatures",
    "Take out “Manual para perder llaves”",
    "Take out “Corte de luz”",
    "Take out “Nadie baja en Pasco Sur”",
  ]
  tab.click("Take out “Manual para perder llaves”")
  expect verdict(tab) == ["Every member has a place", "10 members · 13 of 20 stories · 99 votes"]
  expect paged_order(tab).has("Sudestada 43–53")
  expect sum(tab) == "84 of stories + 4 front matter + 8 blank = 96 pages, 6 × 16"
}

test "a story that's offered to take out stays, with the reason, if another tab has just pinned it" {
  stories = [story(1, "Ana", 6, votes: 1), story(2, "Ana", 6)]
  slim = Format { signatures: 1 }
  tab = open_with_saved(settled_on([1, 2], stories).with_format(slim))
  other = settled_on([1, 2], [stories[0], story(2, "Ana", 6, pin: :kept)]).with_format(slim)
  save_elsewhere(tab, other, is_heard: false)
  tab.click("Take out “Story 2”")
  expect tab.is_visible("“Story 2” is pinned (Kept in). Unpin it first.") and saved(tab) == other
}
