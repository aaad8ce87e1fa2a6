import test_tabs { css, role }
import ../pages {
  SizeRow, enter, enter_count, open_section, open_settled, paged_order, paste_rows, size_row,
  size_rows, verdict,
}

with test_tabs

test "each type size is compared with the present one, and can be taken" {
  tab = open_section("Type sizes")
  expect size_rows(tab).map(it => it.size)
    == ["9", "9½", "10", "10½", "11", "11½", "12", "12½", "13"].map(it => "{it} pt")
  expect size_rows(tab).map(it => it.votes)
    == ["120", "113", "110", "105", "105", "91", "86", "77", "70"]
  expect size_row(tab, "10½ pt") is SizeRow {
    words_per_page: "305",
    stories: "14",
    votes: "105",
    blanks: "8",
    difference: "The same stories",
    ..,
  }

  expect tab.texts(css("tbody tr:nth-child(2) p"))
    == ["Gains El ascensorista · Cartas desde Once", "Loses Turno noche"]
  tab.click(role(:button, "9½ pt"))
  expect size_row(tab, "9½ pt") is SizeRow {
    words_per_page: "366",
    stories: "15",
    votes: "113",
    blanks: "10",
    difference: "The book as it stands",
    ..,
  }

  expect verdict(tab)[1] == "10 members · 15 of 20 stories · 113 votes"
}

test "a size that wouldn't fit says by how much" {
  tab = open_section("Type sizes")
  enter(tab, "Signatures", "5")
  expect tab.texts(css(".difference"))[5..] == [2, 4, 14, 16].map(it => "{it} pages over budget")
}

test "a settled book is shown at each size, where a count applies only as it was entered" {
  set_time_limit(120s)
  tab = open_settled("Submissions")
  enter_count(tab, "Sudestada", "11")
  tab.click(role(:tab, "Type sizes"))
  expect size_rows(tab).map(it => it.votes) == List.filled(9, "105")
  expect tab.texts(css(".difference"))[2..6]
    == ["8 pages under budget", "Exactly full", "2 pages over budget", "18 pages over budget"]

  stale: List<Text> = ["Out of date: 11 pages at 11 pt, 14 × 20 cm, 2600 words Clear"]
  tab.click(role(:button, "10½ pt"))
  expect paged_order(tab).has("Sudestada 47–55") and tab.texts(css(".proof-note")) == stale
  tab.type("Type size", "22")
  expect paged_order(tab).has("Sudestada 47–57")
    and tab.texts(css(".proof-note")) == ["From proofs"]

  tab.click(role(:tab, "Submissions"))
  paste_rows(tab, ["Sudestada,Tomás Quiroga,2610,10,third,tense"])
  tab.click(role(:radio, "Update the stories"))
  tab.click("Update them")
  expect paged_order(tab).has("Sudestada 47–56") and tab.texts(css(".proof-note")) == stale
  expect verdict(tab)[0] == "Every member has a place"
}
