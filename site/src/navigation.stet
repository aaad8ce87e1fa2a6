// Where the editor is looking.
import ./desk
import ./rules/story { Story }

pub table Section | label: Str {
  book            | "Book"
  order           | "Order"
  submissions     | "Submissions"
  sizes           | "Type sizes"
}

pub type Form = closed | adding | editing(Story) | pasting

pub var section = Section.book
pub var form = Form.closed

// The book first falls open at its contents.
var wanted_spread = 2

// Spread n has pages 2n and 2n + 1, so the first and the last each have just one. The book may
// have become shorter since its pages were turned.
pub live last_spread = desk.book.pages.size / 2
pub live spread = min(@wanted_spread, @last_spread)

pub fn show(next: Section) { @section = next }

pub fn open_form(next: Form) {
  @section = :submissions
  @form = next
}

pub fn close_form() { @form = :closed }

pub fn open_at(page_number: Int) {
  @section = :book
  @wanted_spread = page_number / 2
  Window.scroll_into_view("reader")
}

pub fn turn(leaves: Int) { @wanted_spread = (@spread + leaves).clamp(0, @last_spread) }

pub fn pages_of(number: Int) -> List<Int> {
  [number * 2, number * 2 + 1].filter(it => 1 <= it <= desk.book.pages.size)
}

// A spread goes by its pages' numbers, as in "4–5".
pub fn name_of(number: Int) -> Text { pages_of(number).map(it => "{it}").join("–") }
