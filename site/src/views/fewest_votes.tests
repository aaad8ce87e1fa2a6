// What “Fewest votes” does across the page: to the book, the tables and what's saved.
import test_tabs { BrowserTab, css, open_tab, role }
import ../pages {
  SizeRow, enter, open_file, open_section, open_settled, paged_order, paste_rows, pin, row_of,
  size_row, sum, verdict,
}

with test_tabs

const rows: List<Text> = [
  "La siesta,Ana Ruiz,2600,9,first,tender",
  "Borrador,Ana Ruiz,200,0,third,comic",
  "El andén,Beto Sosa,3100,7,third,tense",
  "Apuntes,Beto Sosa,850,2,first,wistful",
  "Vidrios,Cora Vidal,2550,8,second,bleak",
  "La mudanza,Cora Vidal,2600,3,chorus,uncanny",
  "Gorriones,Cora Vidal,950,2,first,comic",
]

// A new anthology of those rows in three signatures, with its submissions showing.
fn open_workshop(fewest_votes: Str) -> BrowserTab {
  tab = open_tab("/")
  tab.click("Start your own")
  enter(tab, "Signatures", "3")
  paste_rows(tab, rows)
  tab.click("Add them")
  tab.click(role(:tab, "Submissions"))
  enter(tab, "Fewest votes", fewest_votes)
  tab
}

// What's said of each story that isn't in the book.
fn outside(tab: BrowserTab) -> List<Text> {
  titles = rows.map(row => Text(row.cut(',').0))
  titles
    .map(title => "{title}: {row_of(tab, title).outcome}")
    .filter(it => not it.contains(": Page "))
}

// The book that those rows make when no story has too few votes.
const book_with_no_minimum: List<Text> = [
  "Gorriones 7–10", "El andén 11–22", "La siesta 23–32", "Vidrios 33–42", "Borrador 43",
  "Apuntes 45–48",
]

test "the fewest votes can't be anything but a whole number from 0 to 9,999" {
  set_time_limit(120s)
  tab = open_workshop("0")
  for typed in ["-1", "2.5", "10000", ""] {
    enter(tab, "Fewest votes", typed)
    expect outside(tab) == ["La mudanza: No room"] and verdict(tab)[1].ends_with(" 28 votes")
    expect sum(tab) == "41 of stories + 4 front matter + 3 blank = 48 pages, 3 × 16"
  }

  expect paged_order(tab) == book_with_no_minimum and tab.value("Fewest votes") == "0"
  enter(tab, "Fewest votes", "9999")
  expect verdict(tab)[1].starts_with("3 members · 3 of 7 stories")
}

test "a story with just enough votes qualifies, and one that's left out says so" {
  set_time_limit(120s)
  tab = open_workshop("2")
  expect outside(tab) == ["Borrador: Too few votes", "La mudanza: No room"]
  expect sum(tab) == "40 of stories + 4 front matter + 4 blank = 48 pages, 3 × 16"
  pin(tab, "Borrador", "Leave it out")
  expect outside(tab) == ["Borrador: Left out", "La mudanza: No room"]
}

test "the pages that are freed go to the other stories, until the setting is put back" {
  set_time_limit(120s)
  tab = open_workshop("3")
  for aim in ["The most stories", "The most votes"] {
    tab.type("Once everyone is in, aim for", aim)
    expect outside(tab) == ["Borrador", "Apuntes", "Gorriones"].map(it => "{it}: Too few votes")
    expect verdict(tab)[1] == "3 members · 4 of 7 stories · 27 votes"
    expect sum(tab) == "42 of stories + 4 front matter + 2 blank = 48 pages, 3 × 16"
  }

  enter(tab, "Fewest votes", "0")
  expect paged_order(tab) == book_with_no_minimum
}

test "a story qualifies once its votes are raised, by a paste or by the form" {
  set_time_limit(120s)
  tab = open_workshop("3")
  if each(true, false) {
    paste_rows(tab, ["Apuntes,Beto Sosa,850,5,first,wistful"])
    tab.click(role(:radio, "Update the stories"))
    tab.click("Update them")
  } else {
    tab.click("Edit Apuntes")
    tab.type(role(:field, "Votes"), "5")
    tab.click("Save")
  }

  expect outside(tab)
    == ["Borrador: Too few votes", "La mudanza: No room", "Gorriones: Too few votes"]
  expect verdict(tab)[1] == "3 members · 4 of 7 stories · 29 votes"
  expect sum(tab) == "36 of stories + 4 front matter + 8 blank = 48 pages, 3 × 16"
}

test "the fewest votes can make the book slimmer, and that's one Undo" {
  set_time_limit(120s)
  tab = open_workshop("0")
  enter(tab, "Signatures", "4")
  expect outside(tab) == []
  expect sum(tab) == "51 of stories + 4 front matter + 9 blank = 64 pages, 4 × 16"
  all_seven = paged_order(tab)

  tab.click(role(:tab, "Submissions"))
  enter(tab, "Fewest votes", "4")
  expect outside(tab)
    == ["Borrador", "Apuntes", "La mudanza", "Gorriones"].map(it => "{it}: Too few votes")
  expect sum(tab) == "32 of stories + 4 front matter + 12 blank = 48 pages, 3 × 16"
  expect tab.texts(css(".notice")) == ["This book needs only 3 of the 4 signatures in the budget."]
  tab.click("Undo")
  expect paged_order(tab) == all_seven and tab.value("Fewest votes") == "0"
}

// The titles in the book, in the order of the rows.
fn inside(tab: BrowserTab) -> List<Text> {
  titles = rows.map(row => Text(row.cut(',').0))
  titles.filter(title => row_of(tab, title).outcome.starts_with("Page "))
}

test "raising the fewest votes doesn't swap a member's story for a worse one" {
  set_time_limit(120s)
  tab = open_workshop("7")
  start = "In the book with too few votes, so that every member has a place:"
  for (fewest_votes, named) in [
    ("8", "“El andén” by Beto Sosa"),
    ("10", "“Vidrios” by Cora Vidal, “La siesta” by Ana Ruiz, “El andén” by Beto Sosa"),
  ] {
    enter(tab, "Fewest votes", fewest_votes)
    expect inside(tab) == ["La siesta", "El andén", "Vidrios"]
    expect verdict(tab)[1].ends_with(" 24 votes")
    expect sum(tab) == "32 of stories + 4 front matter + 12 blank = 48 pages, 3 × 16"
    expect tab.texts(css(".notice")) == ["{start} {named}."]
  }

  pin(tab, "Vidrios", "Leave it out")
  expect inside(tab) == ["La siesta", "El andén", "La mudanza"]
}

test "on the sample, a member with too few votes keeps her better story" {
  set_time_limit(120s)
  tab = open_section("Submissions")
  enter(tab, "Fewest votes", "8")
  expect row_of(tab, "Lo que trajo el río").outcome.starts_with("Page ")
  expect row_of(tab, "Corte de luz").outcome == "Too few votes"
  expect verdict(tab)[1].ends_with(" 88 votes")
  expect sum(tab) == "76 of stories + 4 front matter + 16 blank = 96 pages, 6 × 16"
}

test "stories with too few votes are chosen together, by the aim and within the budget" {
  set_time_limit(120s)
  tab = open_workshop("10")
  enter(tab, "Signatures", "2")
  expect inside(tab) == ["La siesta", "Apuntes", "Vidrios"]
  expect verdict(tab)[1].ends_with(" 19 votes")
  expect sum(tab) == "24 of stories + 4 front matter + 4 blank = 32 pages, 2 × 16"
  tab.type("Once everyone is in, aim for", "The most pages of stories")
  expect inside(tab) == ["La siesta", "El andén", "Gorriones"]
  expect sum(tab) == "26 of stories + 4 front matter + 2 blank = 32 pages, 2 × 16"
  enter(tab, "Signatures", "1")
  expect inside(tab) == ["Borrador", "Apuntes", "Gorriones"]
  expect verdict(tab)[0] == "Every member has a place"
}

test "the table of type sizes passes over the same stories" {
  set_time_limit(120s)
  tab = open_workshop("3")
  tab.click(role(:tab, "Type sizes"))
  expect size_row(tab, "9 pt")
    is SizeRow { stories: "4", votes: "27", difference: "The same stories", .. }
  expect size_row(tab, "11½ pt")
    is SizeRow { stories: "3", votes: "24", difference: "Loses La mudanza", .. }
}

test "the fewest votes outlast a reload, and go in a saved copy" {
  set_time_limit(120s)
  (home, away) = (open_workshop("3"), open_tab("/", browser: "away"))
  order = paged_order(home)
  home.reload()
  home.click("File")
  home.click("Save a copy")
  open_file(away, home.downloads()[0].body)
  for tab in [home, away] {
    expect tab.value("Fewest votes") == "3" and paged_order(tab) == order and order.size == 4
  }
}

test "the fewest votes are 0 in the sample, a new anthology and a copy that doesn't give them" {
  set_time_limit(120s)
  without_setting = [
    `{"title":"","workshop":"","format":{"trim":"classic","type_size":22,"signature":"of_16","signatures":3,"foreword_pages":0,"starts_on_right":true},"aim":"votes","seed":0,"stories":[`,
    `{"id":1,"title":"La siesta","author":"Ana Ruiz","words":2600,"votes":9,"narrator":"first","mood":"tender","pin":"free"},`,
    `{"id":2,"title":"Borrador","author":"Ana Ruiz","words":200,"votes":0,"narrator":"third","mood":"comic","pin":"free"},`,
    `{"id":3,"title":"El andén","author":"Beto Sosa","words":3100,"votes":7,"narrator":"third","mood":"tense","pin":"free"},`,
    `{"id":4,"title":"Apuntes","author":"Beto Sosa","words":850,"votes":2,"narrator":"first","mood":"wistful","pin":"free"},`,
    `{"id":5,"title":"Vidrios","author":"Cora Vidal","words":2550,"votes":8,"narrator":"second","mood":"bleak","pin":"free"},`,
    `{"id":6,"title":"La mudanza","author":"Cora Vidal","words":2600,"votes":3,"narrator":"chorus","mood":"uncanny","pin":"free"},`,
    `{"id":7,"title":"Gorriones","author":"Cora Vidal","words":950,"votes":2,"narrator":"first","mood":"comic","pin":"free"}]}`,
  ].join("")
  tab = open_workshop("3")
  if each(true, false) {
    open_file(tab, without_setting)
    tab.click("Replace")
    expect paged_order(tab) == book_with_no_minimum
  } else {
    tab.click("File")
    tab.click(each("Open the sample", "Start a new anthology"))
    tab.click("Replace")
  }

  expect tab.value("Fewest votes") == "0"
}

test "a pinned story stays in, whatever its votes" {
  set_time_limit(120s)
  tab = open_workshop("4")
  pin(tab, "Borrador", each("Keep it in, anywhere", "Make it the opener"))
  expect outside(tab) == ["Apuntes", "La mudanza", "Gorriones"].map(it => "{it}: Too few votes")
}

test "the fewest votes don't touch a settled book, until it's reopened" {
  set_time_limit(120s)
  tab = open_settled("Order")
  settled = paged_order(tab)
  enter(tab, "Fewest votes", "9999")
  expect paged_order(tab) == settled and tab.count(css(".notice")) == 0
  tab.click(role(:tab, "Submissions"))
  expect row_of(tab, "El ascensorista").outcome == "Not in the settled book"
  tab.click("Reopen")
  tab.click("Reopen it")
  expect row_of(tab, "El ascensorista").outcome.starts_with("Page ")
  expect row_of(tab, "Turno noche").outcome == "Too few votes"
  expect verdict(tab)[1].starts_with("10 members · 10 of 20 stories")
}
