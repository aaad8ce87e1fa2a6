import test_tabs { BrowserTab, css, role }
import ../pages { enter, open_section, verdict }

with test_tabs

fn cells(tab: BrowserTab, row: Int) -> List<Text> {
  tab.texts(css("tbody tr:nth-child({row}) > *"))
}

test "each type size is compared with the present one, and can be taken" {
  tab = open_section("Type sizes")
  expect tab.texts(css("tbody tr > :nth-child(4)"))
    == ["120", "113", "110", "105", "105", "91", "86", "77", "70"]
  expect cells(tab, 4) == ["10½ pt", "305", "14", "105", "8", "The same stories"]
  expect tab.texts(css("tbody tr:nth-child(2) p"))
    == ["Gains El ascensorista · Cartas desde Once", "Loses Turno noche"]
  tab.click(role(:button, "9½ pt"))
  expect cells(tab, 2) == ["9½ pt", "366", "15", "113", "10", "The book as it stands"]
  expect verdict(tab)[1] == "10 members · 15 of 20 stories · 113 votes"
}

test "a size that wouldn't fit says by how much" {
  tab = open_section("Type sizes")
  enter(tab, "Signatures", "5")
  expect tab.texts(css(".difference"))[5..] == [2, 4, 14, 16].map(it => "{it} pages over budget")
}
