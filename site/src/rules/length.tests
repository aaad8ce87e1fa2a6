import ./book { Book }
import ./helpers { counted, ids, story }
import ./selection { Goal, select }

test "a story gets exactly the pages of its count, lower or higher, and each has some text" {
  pages = each(1, 4, 5, 6, 999)
  first = counted(story(1, "Ana", 5), pages)
  book = Book([first, story(2, "Beto", 2)], Format { starts_on_right: false })
  expect book.contents.map(it => (it.first_page, it.length)) == [(7, pages), (7 + pages, 2)]
  for part in 0..pages { expect lines_on(first, book.format, part) >= 11 }
}

test "a count belongs to a page size, a type size and a word count, and to nothing else" {
  entered = counted(story(1, "Ana", 5), 20)
  expect length_of(entered, Format { trim: :pocket }) == 8
  expect length_of(entered, Format { type_size: 21 }) == 5
  expect length_of(Story { ..entered, words: entered.words + 1 }, Format {}) == 5

  other = Format { signature: :of_4, signatures: 1, foreword_pages: 3, starts_on_right: false }
  expect length_of(Story { ..entered, title: "Otro", author: "Beto", votes: 9 }, other) == 20
}

test "the stories are chosen by their counts" {
  (long, short) = (story(1, "Ana", 12, votes: 9), story(2, "Ana", 8, votes: 1))
  slim = Format { signatures: 1 }
  expect ids(select([long, short], slim, Goal { aim: :votes })) == [2]
  expect ids(select([counted(long, 10), short], slim, Goal { aim: :votes })) == [1]
  expect ids(select([counted(long, 7), short], slim, Goal { aim: :full_pages })) == [2]
}
