import test_tabs { css, open_tab }
import ../pages { enter, open_with_saved }
import ../rules/format { Format, Trim, type_sizes }
import ../rules/helpers { anthology_of, story }

with test_tabs

test "leafing through the book finds each story on the page that the contents give" {
  set_time_limit(120s)
  tab = open_tab("/")
  if each(true, false) { tab.click("Start stories on the right") }
  (titles, numbers) = (tab.texts(css(".entry-title")), tab.texts(css(".entry-page")))
  expect titles.size == 14 and (titles[0], numbers[0]) == ("El último subte", "7")

  var found_titles = List<Text>(), found_numbers = List<Text>()
  while not tab.is_disabled("Next pages") {
    tab.click("Next pages")
    found_titles.append(tab.texts(css("article header h3")))
    found_numbers.append(tab.texts(css("article header ~ .folio")))
  }

  expect (found_titles, found_numbers) == (titles, numbers)
  expect tab.texts(css("#open-at")) == ["Page 96 of 96"]
}

test "a line of the contents opens its story, after the foreword" {
  tab = open_tab("/")
  enter(tab, "Pages of foreword", "1")
  tab.click(css(".entry-title", text: "El último subte"))
  expect tab.texts(css("#open-at")) == ["Pages 8–9 of 96"]
  expect tab.texts(css(".verso p, .recto h3, .recto .byline"))
    == ["blank", "El último subte", "Inés Barreiro"]
}

test "the book begins on the right, with the title that was entered" {
  tab = open_tab("/")
  enter(tab, "Book title", "Sobremesa")
  tab.click("Previous pages")
  tab.click("Previous pages")
  expect tab.texts(css(".recto")) == ["Sobremesa"] and tab.count(css(".verso")) == 0
  expect tab.is_disabled("Previous pages")
}

test "a book that shrinks stays open at its last page" {
  tab = open_tab("/")
  tab.click(css(".contents li:last-child button"))
  enter(tab, "Signatures", "5")
  expect tab.texts(css("#open-at")) == ["Page 80 of 80"]
  tab.click("Previous pages")
  expect tab.texts(css("#open-at")) == ["Pages 78–79 of 80"]
}

test "the contents and the running heads credit the right author" {
  tab = open_tab("/")
  expect tab.texts(css(".contents li:first-child button > *"))
    == ["El último subte", "7", "Inés Barreiro"]
  tab.click(css(".numbers", text: "8–9"))
  expect tab.texts(css(".running-head")) == ["Inés Barreiro", "El último subte"]
}

test "contents that run to three pages give every story, at the page where it's found" {
  var made = anthology_of(List.filled_by(20, id => story(id, "Member {id}", 1)))
  made.format = Format { trim: :pocket, type_size: 26, foreword_pages: 1 }
  tab = open_with_saved(made)
  var listed = List<Text>(), found = List<Text>(), headings = List<Text>()
  while not tab.is_disabled("Next pages") {
    headings.append(tab.texts(css(".contents-heading")))
    listed.append(tab.texts(css(".entry-title, .entry-page")))
    found.append(tab.texts(css("article header h3, article header ~ .folio")))
    tab.click("Next pages")
  }

  expect headings == ["Índice", "Índice (cont.)", "Índice (cont.)"]
  expect listed.size == 40 and listed[1] == "11"
  expect found == ["Prólogo", "9"] + listed
}

test "a full page of contents stays within the text block, in every page size and type size" {
  set_time_limit(120s)
  var made = anthology_of(List.filled_by(23, id => story(id, "Member {id}", 1)))
  made.format.signatures = 20
  tab = open_with_saved(made)
  for trim in Trim.all {
    tab.type("Page size", trim.label)
    for size in type_sizes {
      tab.type("Type size", "{size}")
      block = tab.bounding_box(css(".recto .text-block"))
      last = tab.bounding_box(css(".recto .contents li:last-child"))
      spare = block.y + block.height - (last.y + last.height)

      // Half a pixel allows for the browser's rounding.
      expect -0.5 <= spare < last.height
    }
  }
}
