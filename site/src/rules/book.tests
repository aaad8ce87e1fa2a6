import ./helpers { story }

const three = [story(1, "Ana", 3), story(2, "Beto", 2), story(3, "Cora", 1)]

test "a blank follows a story that ends on the right" {
  book = Book(three, Format {})
  expect book.pages == [
    :half_title, :blank, :title, :credits, :contents(0), :blank,
    :story(0, 0), :story(0, 1), :story(0, 2), :blank,
    :story(1, 0), :story(1, 1),
    :story(2, 0), :blank, :blank, :blank,
  ]
  expect book.contents.map(entry => entry.first_page) == [7, 11, 13]
  expect book.tally() == Tally { front_matter: 4, stories: 6, blanks: 6 }
  expect (book.used_pages, book.signatures()) == (14, 1)
}

test "stories that may start on the left follow one another" {
  book = Book(three, Format { starts_on_right: false, signature: :of_4 })
  expect book.contents.map(entry => entry.first_page) == [7, 10, 12]
  expect (book.pages.size, book.signatures()) == (12, 3)
}

test "a foreword moves the stories on by whole leaves" {
  book = Book(three, Format { foreword_pages: 3 })
  expect book.pages[6..11] == [:foreword(0), :foreword(1), :foreword(2), :blank, :story(0, 0)]
  expect book.signatures() == 2
}

test "the contents grow by a page for every 14 stories" {
  expect [0, 14, 15, 28, 29].map(count => {
    front_matter(count, Format {}).count(page => page is :contents(_))
  }) == [1, 1, 2, 2, 3]

  expect front_matter(29, Format {}).size == 8
}

test "the room that's set aside for stories is what they take" (
  stories: List<Story>,
  format: Format,
) {
  room = front_matter(stories.size, format).size + stories.sum(it => room_for(it, format))
  expect Book(stories, format).used_pages == room
}

test "the pages of the contents list every story once in the default format" {
  book = Book(List.filled_by(each(0..45), id => story(id, "Ana", 1)), Format {})
  expect printed_contents(book) == book.contents
}

test "the pages of the contents list every story once in any format" (format: Format) {
  for count in 0..70 {
    book = Book(List.filled_by(count, id => story(id, "Ana", 1)), format)
    expect printed_contents(book) == book.contents
  }
}

fn printed_contents(book: Book) -> List<Entry> {
  var listed = List<Entry>()
  for page in book.pages {
    if page is :contents(part) { listed.extend(book.entries_on(part)) }
  }

  listed
}
