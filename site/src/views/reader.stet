// The book, lying open at two facing pages.
import icons { Icon }
import ../desk
import ../navigation
import ../rules/format { points }
import ../rules/grid { Grid, heading_lines, leading_percent }
import ./leaf { Leaf }

pub view Reader() {
  live numbers = navigation.pages_of(navigation.spread)

  <section id="reader" class="baize" aria-label="Facing pages">
    <button
      class="icon back"
      aria-label="Previous pages"
      disabled={navigation.spread == 0}
      on.click={navigation.turn(-1)}
    >
      <Icon name={icons.chevron_left}/>
    </button>
    <Spread numbers={@numbers}/>
    <button
      class="icon forward"
      aria-label="Next pages"
      disabled={navigation.spread == navigation.last_spread}
      on.click={navigation.turn(1)}
    >
      <Icon name={icons.chevron_right}/>
    </button>
    <p class="caption">
      <span id="open-at" role="status">
        if @numbers.size == 1 { "Page " } else { "Pages " }
        "{navigation.name_of(navigation.spread)} of {desk.book.pages.size}"
      </span>
      <small>
        "The stories’ text is a stand-in, drawn to scale at {points(desk.book.format.type_size)}."
      </small>
    </p>
  </section>
}

// The style sheets draw the pages to scale, from the same measurements as the estimate uses.
view Spread(numbers: [Int]) {
  live chosen = desk.book.format

  <div
    class="spread"
    style.--paper-width="{@chosen.trim.width}"
    style.--paper-height="{@chosen.trim.height}"
    style.--text-width="{@chosen.trim.text_width}"
    style.--half-points="{@chosen.type_size}"
    style.--leading-percent="{leading_percent}"
    style.--page-lines="{Grid.of(@chosen).lines}"
    style.--heading-lines="{heading_lines}"
  >
    for number in numbers { <Leaf number={number}/> }
  </div>
}
