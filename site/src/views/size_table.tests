import test_tabs { BrowserTab, css, role }
import ../pages { enter, enter_count, open_section, open_settled, paged_order, paste_rows, verdict }

with test_tabs

fn cells(tab: BrowserTab, row: Int) -> List<Text> {
  tab.texts(css("tbody tr:nth-child({row}) > *"))
}

test "each type size is compared with the present one, and can be taken" {
  tab = open_section("Type sizes")
  expect tab.texts(css("tbody tr > :nth-child(4)"))
    == ["120", "113", "110", "105", "105", "91", "86", "77", "70"]
  expect cells(tab, 4) == ["10½ pt", "305", "14", "105", "8", "The same stories"]
  expect tab.texts(css("tbody tr:nth-child(2) p"))
    == ["Gains El ascensorista · Cartas desde Once", "Loses Turno noche"]
  tab.click(role(:button, "9½ pt"))
  expect cells(tab, 2) == ["9½ pt", "366", "15", "113", "10", "The book as it stands"]
  expect verdict(tab)[1] == "10 members · 15 of 20 stories · 113 votes"
}

test "a size that wouldn't fit says by how much" {
  tab = open_section("Type sizes")
  enter(tab, "Signatures", "5")
  expect tab.texts(css(".difference"))[5..] == [2, 4, 14, 16].map(it => "{it} pages over budget")
}

test "a settled book is shown at each size, where a count applies only as it was entered" {
  set_time_limit(120s)
  tab = open_settled("Submissions")
  enter_count(tab, "Sudestada", "11")
  tab.click(role(:tab, "Type sizes"))
  expect tab.texts(css("tbody tr > :nth-child(4)")) == List.filled(9, "105")
  expect tab.texts(css(".difference"))[2..6]
    == ["8 pages under budget", "Exactly full", "2 pages over budget", "18 pages over budget"]

  stale: List<Text> = ["Out of date: 11 pages at 11 pt, 14 × 20 cm, 2600 words Clear"]
  tab.click(role(:button, "10½ pt"))
  expect paged_order(tab).has("Sudestada 47–55") and tab.texts(css(".proof-note")) == stale
  tab.type("Type size", "22")
  expect paged_order(tab).has("Sudestada 47–57")
    and tab.texts(css(".proof-note")) == ["From proofs"]

  tab.click(role(:tab, "Submissions"))
  paste_rows(tab, ["Sudestada,Tomás Quiroga,2610,10,third,tense"])
  tab.click(role(:radio, "Update the stories"))
  tab.click("Update them")
  expect paged_order(tab).has("Sudestada 47–56") and tab.texts(css(".proof-note")) == stale
  expect verdict(tab)[0] == "Every member has a place"
}
