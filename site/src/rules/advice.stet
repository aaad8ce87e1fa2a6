// Works out what would happen if the editor chose differently.
import ./anthology { Anthology }
import ./book { Book }
import ./format { Format, SignatureCount, TypeSize, points, type_sizes }
import ./selection { select }
import ./story { Story }

// The book in another format. It isn't put in order, which takes time and changes no total.
pub fn trial(anthology: Anthology, format: Format) -> Book {
  Book(select(anthology.stories, format, anthology.aim), format)
}

pub type Remedy =
  | smaller_type(TypeSize)
  | start_anywhere
  | drop_foreword
  | release_pins
  | more_signatures(SignatureCount)

pub fn Remedy.label(self) -> Text {
  match self {
    :smaller_type(size) => "Set it in {points(size)}"
    :start_anywhere => "Let stories start on the left"
    :drop_foreword => "Drop the foreword"
    :release_pins => "Release every pin"
    :more_signatures(count) => "Pay for {count} signatures"
  }
}

pub fn Remedy.apply(self, edit anthology: Anthology) {
  // A story may have been left out because its author withdrew it.
  claim anthology.run(:left_out) == (old anthology).run(:left_out)

  match self {
    :smaller_type(size) => anthology.format.type_size = size
    :start_anywhere => anthology.format.starts_on_right = false
    :drop_foreword => anthology.format.foreword_pages = 0
    :release_pins => anthology.release_pins()
    :more_signatures(count) => anthology.format.signatures = count
  }
}

// The changes that would each, by itself, bring a book that's too long within its budget.
pub fn remedies(anthology: Anthology) -> List<Remedy> {
  var found = List<Remedy>()
  present = trial(anthology, anthology.format)
  sizes = type_sizes.filter(size => size < anthology.format.type_size)
  if sizes.last_where(size => cures(:smaller_type(size), anthology, present)) is some(largest) {
    found.push(:smaller_type(largest))
  }

  for remedy in [Remedy.start_anywhere, :drop_foreword, :release_pins] {
    if cures(remedy, anthology, present) { found.push(remedy) }
  }

  if SignatureCount.of(present.signatures()) is some(needed) {
    found.push(:more_signatures(needed))
  }

  found
}

fn cures(remedy: Remedy, anthology: Anthology, present: Book) -> Bool {
  var changed = copy anthology
  remedy.apply(edit changed)
  cured = trial(changed, changed.format)
  cured.pages_short() == 0 and brought_back(cured) == brought_back(present)
}

// The stories that are printed though left out. Which is a member's shortest depends on the format.
fn brought_back(book: Book) -> List<Story> { book.stories().filter(it => it.pin == :left_out) }
