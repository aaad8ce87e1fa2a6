// What's being typed in a proof count's field, until it's entered in the anthology.
//
// typing.stet follows the same keystrokes, but only so that Ctrl+Z can take them back. Neither file
// reads the other. When that one puts text back in a field, it arrives here as if it were typed.
import unicode
import widgets/toasts
import ./desk
import ./rules/format { Format }
import ./rules/length { count_at, pages_in_proofs }
import ./rules/story { ProofCount, ProofPages, Story }

// The text, and the story and the format that were showing as she typed it.
data TypedCount { text: Text, story: Story, format: Format }

var typed_count: TypedCount? = none

// What the story's field shows.
pub fn text_for(story: Story) -> Text {
  if @typed_count is some(typed) and typed.story.id == story.id { return typed.text }
  entered_text(story, desk.book.format)
}

// It's empty while the count is out of date, so that the same number can be entered afresh.
fn entered_text(story: Story, format: Format) -> Text {
  if pages_in_proofs(story, format) is some(pages) { "{pages}" } else { "" }
}

pub fn type_in(story: Story, text: Str) {
  if @typed_count?.story.id != story.id { finish() }
  format = desk.book.format
  is_changed = text != entered_text(story, format)
  @typed_count = if is_changed { TypedCount { text, story, format } } else { none }
}

// Enters what was typed, if anything was. An empty field clears the count.
pub fn finish() {
  typed = @typed_count.take() else return
  if refuses(typed.text) {
    return toasts.show("Enter a whole number of pages, from 1 to 999.", kind: :warning)
  }

  set_count(typed.story, read_pages(typed.text).map(it => count_at(typed.story, typed.format, it)))
}

pub fn refuses(text: Str) -> Bool {
  read_pages(text) is none and not unicode.trim(text).is_empty()
}

fn read_pages(text: Str) -> ProofPages? { ProofPages.of(try unicode.trim(text).to_int()) }

pub fn clear(story: Story) {
  finish()
  set_count(story, none)
}

fn set_count(seen: Story, count: ProofCount?) {
  if not desk.change_without_entering_count(it => it.set_proof_count(seen, count)) {
    toasts.show(
      "Another tab has changed “{seen.title}”, so its proof count was left as it is.",
      kind: :warning,
    )
  }
}
