// Where a story's proof count is typed, and what the page says of it.
import browser
import unicode
import widgets/toasts
import ../desk
import ../rules/format { points }
import ../rules/length { count_at, is_from_proofs, pages_in_proofs }
import ../rules/story { ProofPages, Story }

// It's empty while the count is out of date, so that the same number can be entered afresh. Enter
// goes on to the field of `next`.
pub view ProofField(story: Story, next: Story? = none) {
  fn enter(typed: Str) {
    if is_refused(typed) {
      return toasts.show("Enter a whole number of pages, from 1 to 999.", kind: :warning)
    }

    count = read_pages(typed).map(it => count_at(story, desk.book.format, it))
    desk.change(it => it.set_proof_count(story.id, count))
  }

  fn go_on(typed: Str) {
    if next is some(below) and not is_refused(typed) { Window.focus("proof-count-{below.id}") }
  }

  <input
    id="proof-count-{story.id}"
    inputmode="numeric"
    autocomplete="off"
    placeholder="proof"
    aria-label="Proof count for {story.title}{desk.current.title_suffix(story)}"
    value={if pages_in_proofs(story, desk.book.format) is some(pages) { "{pages}" } else { "" }}
    on.change={enter(value)}
    on.keydown.enter={go_on(value)}
    on.focus={select_text(event.handle)}
  />
}

// What's typed then replaces the count that was there, and isn't joined to it.
fn select_text(focus: EventHandle) {
  if browser.event_of(focus)?.target?.as<HTMLInputElement>() is some(field) { field.select() }
}

// An empty field clears the count.
fn is_refused(typed: Str) -> Bool {
  read_pages(typed) is none and not unicode.trim(typed).is_empty()
}

fn read_pages(typed: Str) -> ProofPages? { ProofPages.of(try unicode.trim(typed).to_int()) }

pub view ProofNote(story: Story) {
  count = story.proof_count else return

  if is_from_proofs(story, desk.book.format) {
    <small class="proof-note success">"From proofs"</small>
  } else {
    <small class="proof-note warning">
      "Out of date: {count.pages.with_noun("page", "pages")} at {points(count.type_size)}, {count.trim.label}, {count.words} words "
      <button
        class="link"
        aria-label="Clear the proof count for {story.title}{desk.current.title_suffix(story)}"
        on.click={desk.change(it => it.set_proof_count(story.id, none))}
      >
        "Clear"
      </button>
    </small>
  }
}
