// Where a story's proof count is typed, and what the page says of it.
import browser
import ../desk
import ../rules/format { points }
import ../rules/length { count_text, is_from_proofs, is_refused }
import ../rules/story { Story }
import ../rules/wording { title_suffix }

// Enter goes on to the field of `next`.
pub view ProofField(story: Story, next: Story? = none) {
  live text = if desk.typed_count is some(typed) and typed.story.id == story.id {
    typed.text
  } else {
    count_text(story, desk.book.format)
  }

  fn enter(typed: Str) {
    desk.finish_count()
    if next is some(below) and not is_refused(typed) { Window.focus("proof-count-{below.id}") }
  }

  <input
    id="proof-count-{story.id}"
    inputmode="numeric"
    autocomplete="off"
    placeholder="proof"
    aria-label="Proof count for {story.title}{title_suffix(story, desk.current)}"
    value={@text}
    on.input={desk.type_count(story, value)}
    on.change={desk.finish_count()}
    on.blur={desk.finish_count()}
    on.keydown.enter={enter(value)}
    on.focus={select_text(event.handle)}
  />
}

// What's typed then replaces the count that was there, and isn't joined to it.
fn select_text(focus: EventHandle) {
  if browser.event_of(focus)?.target?.as<HTMLInputElement>() is some(field) { field.select() }
}

pub view ProofNote(story: Story) {
  count = story.proof_count else return

  if is_from_proofs(story, desk.book.format) {
    <small class="proof-note success">"From proofs"</small>
  } else {
    <small class="proof-note warning">
      "Out of date: {count.pages.with_noun("page", "pages")} at {points(count.type_size)}, {count.trim.label}, {count.words} words "
      <button
        class="link"
        aria-label="Clear the proof count for {story.title}{title_suffix(story, desk.current)}"
        on.click={desk.clear_count(story)}
      >
        "Clear"
      </button>
    </small>
  }
}
