// The page-by-page plan that the editor hands to the printer.
import ./book { Book, Page }
import ./format { points }
import ./length { is_from_proofs }

// Neighboring pages that hold the same thing.
data Stretch { first: Int, last: Int, holds: Text }

pub fn printers_plan(book: Book, title: Str, is_settled: Bool) -> Text {
  (format, tally) = (book.format, book.tally())
  var lines: List<Text> = [
    title,
    "{format.trim.label}, set in {points(format.type_size)}",
    "{book.pages.size} pages, in {book.signatures().with_noun("signature", "signatures")} of {format.signature.pages}",
    "{tally.stories} of stories, {tally.front_matter} of front matter, {tally.blanks} blank",
  ]
  if book.pages_short() > 0 {
    lines.push("OVER BUDGET: only {format.budget()} pages are paid for.")
  }

  lines.push(if is_settled { "The book is settled." } else { "The book isn’t settled yet." })
  lines.extend([source_of_lengths(book), ""])

  for stretch in stretches(book) {
    numbers = if stretch.first == stretch.last {
      "{stretch.first}"
    } else {
      "{stretch.first}-{stretch.last}"
    }

    lines.push("{numbers.pad_end(9)} {stretch.holds}")
  }

  lines.join("\n") + "\n"
}

fn source_of_lengths(book: Book) -> Text {
  counted = book.contents.count(entry => is_from_proofs(entry.story, book.format))
  lengths = book.contents.size.with_noun("length", "lengths")
  said = "{counted} of its {lengths} {if counted == 1 { "is" } else { "are" }} from proofs."
  if counted == book.contents.size { return said }
  "{said} {if counted == 0 { "All" } else { "The rest" }} are estimated from word counts."
}

fn stretches(book: Book) -> List<Stretch> {
  var found = List<Stretch>()
  for index, page in book.pages {
    holds = describe(page, book)
    if page is not :story(_, 0) and edit found.last() is some(open) and open.holds == holds {
      open.last = index + 1
    } else {
      found.push(Stretch { first: index + 1, last: index + 1, holds })
    }
  }

  found
}

fn describe(page: Page, book: Book) -> Text {
  match page {
    :half_title => "Half title"
    :title => "Title page"
    :credits => "Credits"
    :contents(_) => "Contents"
    :foreword(_) => "Foreword"
    :story(entry, _) => {
      story = book.contents[entry].story
      mark = if is_from_proofs(story, book.format) { " (from proofs)" } else { "" }
      "{story.title}, by {story.author}{mark}"
    }
    :blank => "(blank)"
  }
}
