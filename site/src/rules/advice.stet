// Works out what would happen if the editor chose differently.
import ./anthology { Anthology }
import ./book { Book }
import ./by_hand { Refusal, take_out }
import ./format { Format, SignatureCount, TypeSize, points, type_sizes }
import ./length { is_from_proofs }
import ./selection { select }
import ./settled { settled_order }
import ./story { Story }
import ./wording { title_suffix }

// The book in another format. Unless it's settled it isn't put in order, which takes time and
// changes no total.
pub fn trial(anthology: Anthology, format: Format) -> Book {
  Book(settled_order(anthology) else select(anthology.stories, format, anthology.goal()), format)
}

pub type Remedy =
  | smaller_type(TypeSize)
  | start_anywhere
  | drop_foreword
  | release_pins
  | more_signatures(SignatureCount)
  | take_out(Story)

pub fn Remedy.label(self, anthology: Anthology) -> Text {
  match self {
    :smaller_type(size) => "Set it in {points(size)}{warning_of_counts(anthology, size)}"
    :start_anywhere => "Let stories start on the left"
    :drop_foreword => "Drop the foreword"
    :release_pins => "Release every pin"
    :more_signatures(count) => "Pay for {count} signatures"
    :take_out(story) => "Take out “{story.title}”{title_suffix(story, anthology)}"
  }
}

// Of all that a remedy can change, a count only depends on the type size.
fn warning_of_counts(anthology: Anthology, type_size: TypeSize) -> Text {
  (present, next) = (anthology.format, Format { ..anthology.format, type_size })
  lost = anthology.stories.count(it => is_from_proofs(it, present) and not is_from_proofs(it, next))
  if lost == 0 { return "" }
  ", which would put {lost.with_noun("proof count", "proof counts")} out of date"
}

// Only taking a story out can be refused, as it can by hand.
pub fn Remedy.apply(self, edit anthology: Anthology) -> Refusal? {
  // A story may have been left out because its author withdrew it.
  claim anthology.run(:left_out) == (old anthology).run(:left_out)
  claim self is :take_out(_) or anthology.settled == (old anthology).settled

  match self {
    :smaller_type(size) => anthology.format.type_size = size
    :start_anywhere => anthology.format.starts_on_right = false
    :drop_foreword => anthology.format.foreword_pages = 0
    :release_pins => anthology.release_pins()
    :more_signatures(count) => anthology.format.signatures = count
    :take_out(story) => return take_out(edit anthology, story.id)
  }

  none
}

const most_to_take_out = 3

// The changes that would each, by itself, bring a book that's too long within its budget.
pub fn remedies(anthology: Anthology) -> List<Remedy> {
  var found = List<Remedy>()
  present = trial(anthology, anthology.format)
  sizes = type_sizes.filter(size => size < anthology.format.type_size)
  if sizes.last_where(size => cures(:smaller_type(size), anthology, present)) is some(largest) {
    found.push(:smaller_type(largest))
  }

  for remedy in [Remedy.start_anywhere, :drop_foreword, :release_pins] {
    if remedy == :release_pins and anthology.is_settled() { continue }
    if cures(remedy, anthology, present) { found.push(remedy) }
  }

  if SignatureCount.of(present.signatures()) is some(needed) {
    found.push(:more_signatures(needed))
  }

  if anthology.is_settled() { found.append(removals(anthology, present)) }
  found
}

// A story that may not be taken out stays in, and so cures nothing.
fn removals(anthology: Anthology, present: Book) -> List<Remedy> {
  var found = List<Remedy>()
  for story in present.stories().sorted_by(it => it.votes) {
    if cures(:take_out(story), anthology, present) { found.push(:take_out(story)) }
    if found.size == most_to_take_out { break }
  }

  found
}

fn cures(remedy: Remedy, anthology: Anthology, present: Book) -> Bool {
  var changed = copy anthology
  _ = remedy.apply(edit changed)
  cured = trial(changed, changed.format)
  cured.pages_short() == 0 and brought_back(cured) == brought_back(present)
}

// The stories that are printed though left out. Which is a member's shortest depends on the format.
fn brought_back(book: Book) -> List<Story> { book.stories().filter(it => it.pin == :left_out) }
