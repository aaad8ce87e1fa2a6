// Where a story's proof count is typed, and what the page says of it.
import browser
import ../count_field
import ../desk
import ../rules/format { points }
import ../rules/length { is_from_proofs }
import ../rules/story { Story }
import ../rules/wording { title_suffix }

// Enter goes on to the field of `next`.
pub view ProofField(story: Story, next: Story? = none) {
  live text = count_field.text_for(story)

  fn enter(typed: Str) {
    count_field.finish()
    if next is some(below) and not count_field.refuses(typed) {
      Window.focus("proof-count-{below.id}")
    }
  }

  <input
    id="proof-count-{story.id}"
    inputmode="numeric"
    autocomplete="off"
    placeholder="proof"
    aria-label="Proof count for {story.title}{title_suffix(story, desk.current)}"
    value={@text}
    on.input={count_field.type_in(story, value)}
    on.change={count_field.finish()}
    on.blur={count_field.finish()}
    on.keydown.enter={enter(value)}
    on.focus={select_text(event.handle)}
  />
}

// What's typed then replaces the count that was there, and isn't joined to it.
fn select_text(focus: EventHandle) {
  if browser.event_of(focus)?.target?.as<HTMLInputElement>() is some(field) { field.select() }
}

pub view ProofNote(story: Story) {
  count = story.proof_count else return

  if is_from_proofs(story, desk.book.format) {
    <small class="proof-note success">"From proofs"</small>
  } else {
    <small class="proof-note warning">
      "Out of date: {count.pages.with_noun("page", "pages")} at {points(count.type_size)}, {count.trim.label}, {count.words} words "
      <button
        class="link"
        aria-label="Clear the proof count for {story.title}{title_suffix(story, desk.current)}"
        on.click={count_field.clear(story)}
      >
        "Clear"
      </button>
    </small>
  }
}
