import ./format { Format }
import ./helpers { counted, story }
import ./story as kinds { Story }

test "the plan accounts for every page" {
  book = Book([story(1, "Ana", 3), story(2, "Beto", 1)], Format {})
  expect printers_plan(book, "Sobremesa", false).lines() == [
    "Sobremesa",
    "14 × 20 cm, set in 11 pt",
    "16 pages, in 1 signature of 16",
    "4 of stories, 4 of front matter, 8 blank",
    "The book isn’t settled yet.",
    "0 of its 2 lengths are from proofs. All are estimated from word counts.",
    "",
    "1         Half title",
    "2         (blank)",
    "3         Title page",
    "4         Credits",
    "5         Contents",
    "6         (blank)",
    "7-9       Story 1, by Ana",
    "10        (blank)",
    "11        Story 2, by Beto",
    "12-16     (blank)",
  ]
}

test "a plan that's over budget says so" {
  book = Book([story(1, "Ana", 11)], Format { signatures: 1 })
  expect printers_plan(book, "", false).contains("OVER BUDGET: only 16 pages are paid for.")
}

test "the plan marks the counts that apply, and mentions estimates only while some remain" {
  (first, second) = (counted(story(1, "Ana", 3), 2), counted(story(2, "Beto", 1), 3))
  plan = printers_plan(Book([first, second], Format {}), "", true)
  expect plan.lines()[4..6] == ["The book is settled.", "2 of its 2 lengths are from proofs."]
  expect not plan.contains("estimate")

  corrected = Story { ..second, words: 100 }
  lines = printers_plan(Book([first, corrected], Format {}), "", true).lines()
  expect lines[5] == "1 of its 2 lengths is from proofs. The rest are estimated from word counts."
  expect lines[13..15] == ["7-8       Story 1, by Ana (from proofs)", "9         Story 2, by Beto"]
}
