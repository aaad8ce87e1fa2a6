// Every pair of facing pages at a glance, which printers call a flat plan.
import ../desk
import ../navigation
import ../rules/grid { Grid, heading_lines }
import ../rules/length { lines_on }
import ../rules/story { Mood }
import ./labels { MoodLabel }

pub view FlatPlan() {
  <section aria-label="Flat plan">
    <header>
      <h2>"The whole book"</h2>
      <p class="row muted">
        for mood in Mood.all { <MoodLabel mood={mood}/> }
      </p>
    </header>
    <ol
      class="plan"
      style.--paper-width="{desk.book.format.trim.width}"
      style.--paper-height="{desk.book.format.trim.height}"
      style.--page-lines="{Grid.of(desk.book.format).lines}"
      style.--heading-lines="{heading_lines}"
    >
      for spread in 0..=navigation.last_spread { <li><SmallSpread spread={spread}/></li> }
    </ol>
  </section>
}

view SmallSpread(spread: Int) {
  live numbers = navigation.pages_of(spread)
  live starting = desk.book.contents.filter(entry => entry.first_page / 2 == spread)

  <button
    class="plain"
    aria-current={spread == navigation.spread}
    on.click={navigation.open_at(spread * 2)}
  >
    <span class="pair">
      for number in @numbers { <SmallPage number={number}/> }
    </span>
    <small class="numbers">{navigation.name_of(spread)}</small>
    for entry in @starting key entry.story.id { <small class="starts">{entry.story.title}</small> }
  </button>
}

view SmallPage(number: Int) {
  printed = desk.book.pages.get(number - 1) else return

  <span
    class="sheet"
    class.right={number % 2 == 1}
    class.over={number > desk.book.format.budget()}
    class.blank={printed is :blank}
  >
    if printed is :story(entry, part) {
      shown = desk.book.contents[entry].story
      <span class="ink mood-{shown.mood.name}">
        if part == 0 { <span class="heading"></span> }
        <span class="lines" style.--lines="{lines_on(shown, desk.book.format, part)}"></span>
      </span>
    } else if printed.is_front_matter() {
      <span class="ink"><span class="heading"></span></span>
    }
  </span>
}
