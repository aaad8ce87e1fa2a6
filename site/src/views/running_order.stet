// The stories in the order that they're printed, with a line that follows their moods.
import icons { Icon }
import ../desk
import ../place
import ../rules/book { Entry }
import ../rules/order { Echo }
import ../rules/story { Story }
import ./labels { MoodLabel }
import ./pin_menu { PinMenu }
import ./proof_count { ProofNote }

pub view RunningOrder() {
  <section aria-label="Running order">
    <header>
      <h2>"Running order"</h2>
      <button disabled={desk.is_settled} on.click={desk.try_another_order()}>
        <Icon name={icons.shuffle}/>"Try another order"
      </button>
    </header>
    <p class="scale muted" aria-hidden="true"><span>"light"</span><span>"heavy"</span></p>
    <ol class="order">
      for at, entry in desk.book.contents key entry.story.id {
        <Line
          entry={entry}
          previous={desk.book.contents.get(at - 1)?.story}
          next={desk.book.contents.get(at + 1)?.story}
        />
      }
    </ol>
  </section>
}

view Line(entry: Entry, previous: Story?, next: Story?) {
  shown = entry.story

  <li>
    <MoodLine previous={previous} story={shown} next={next}/>
    <div class="about">
      <b>{shown.title}</b>
      <small>"{shown.author} · {shown.narrator.label} · " <MoodLabel mood={shown.mood}/></small>
      <ProofNote story={shown}/>
      for echo in [Echo.author, Echo.mood] {
        if previous is some(before) and echo.is_between(before, shown) {
          <small class="echo">"The same {echo.name} as the story before"</small>
        }
      }
    </div>
    <button class="link pages" on.click={place.open_at(entry.first_page)}>
      {entry.page_range()}
    </button>
    <PinMenu story={shown} shows_name/>
  </li>
}

// One row's stretch of the line, which meets its neighbors' halfway.
view MoodLine(previous: Story?, story: Story, next: Story?) {
  x = across(story)

  <svg viewBox="0 0 120 60" preserveAspectRatio="none" aria-hidden="true">
    if previous is some(above) { <path d="M {(across(above) + x) / 2} 0 Q {x} 12 {x} 30"/> }
    if next is some(below) { <path d="M {x} 30 Q {x} 48 {(across(below) + x) / 2} 60"/> }
    <path class="dot mood-{story.mood.name}" d="M {x} 30 h 0.01"/>
  </svg>
}

fn across(story: Story) -> Int { 10 + story.mood.weight * 20 }
