import ./format { Format }
import ./helpers { story }

test "the plan accounts for every page" {
  book = Book([story(1, "Ana", 3), story(2, "Beto", 1)], Format {})
  expect printers_plan(book, "Sobremesa").lines() == [
    "Sobremesa",
    "14 × 20 cm, set in 11 pt",
    "16 pages, in 1 signature of 16",
    "4 of stories, 4 of front matter, 8 blank",
    "Lengths are estimated from word counts.",
    "",
    "1         Half title",
    "2         (blank)",
    "3         Title page",
    "4         Credits",
    "5         Contents",
    "6         (blank)",
    "7-9       Story 1, by Ana",
    "10        (blank)",
    "11        Story 2, by Beto",
    "12-16     (blank)",
  ]
}

test "a plan that's over budget says so" {
  book = Book([story(1, "Ana", 11)], Format { signatures: 1 })
  expect printers_plan(book, "").contains("OVER BUDGET: only 16 pages are paid for.")
}
