// The stories in the order that they're printed, with a line that follows their moods.
import icons { Icon }
import text_search
import extra/sortable
import widgets/toasts
import ../desk
import ../navigation
import ../rules/length { length_of }
import ../rules/order { Echo }
import ../rules/proposal { another_seed }
import ../rules/story { Story }
import ../rules/wording { title_suffix }
import ../settled_book
import ./labels { MoodLabel }
import ./pin_menu { PinMenu }
import ./proof_count { ProofField, ProofNote }

pub view RunningOrder() {
  fn try_another_order() {
    seed = another_seed(desk.current)
      else return toasts.show("No other order was found that’s as good as this one.")
    desk.change(it => it.seed = seed)
  }

  <section aria-label="Running order">
    <header>
      <h2>"Running order"</h2>
      <button disabled={desk.is_settled} on.click={try_another_order()}>
        <Icon name={icons.shuffle}/>"Try another order"
      </button>
    </header>
    if desk.is_settled {
      <p class="hint muted">
        "Type the pages that each story took in the proofs. Enter goes on to the next."
      </p>
    }
    <p class="scale muted" aria-hidden="true"><span>"light"</span><span>"heavy"</span></p>
    if desk.is_settled {
      <SettledOrder/>
    } else {
      <ol class="order">
        for story in desk.book.stories() { <li><Line story={story}/></li> }
      </ol>
    }
  </section>
}

// The book and the other submissions, which stories can be dragged within and between.
view SettledOrder() {
  live printed = desk.book.stories()
  live others = desk.current.stories
    .filter(it => not @printed.has(it))
    .sorted_by(it => text_search.fold(it.title))
  live board = sortable.board(
    [@printed, @others],
    it => it.id,
    it => it.title + title_suffix(it, desk.current),
    on.move: move(value),
  )

  fn move(made: sortable.Move<Int>) {
    if made.to.list == 0 {
      settled_book.put(made.id, made.before)
    } else if made.from.list == 0 {
      settled_book.take_out(made.id)
    }
  }

  <sortable.Column board={@board} index={0} label="The settled book" by_handle_only class="order">
    view row(story) { <Line story={story}/> }
  </sortable.Column>
  <h3>"Not in the settled book"</h3>
  <p class="hint muted">"Drag a story between these lists by its handle, or use its menu."</p>
  <sortable.Column
    board={@board}
    index={1}
    label="Not in the settled book"
    by_handle_only
    class="others"
  >
    view row(story) { <Line story={story}/> }
  </sortable.Column>
}

// A story that isn't in the book has no pages and no neighbors.
view Line(story: Story) {
  live at = desk.book.contents.find_where(it => it.story.id == story.id)
  live previous = @at.map(it => desk.book.contents.get(it - 1)?.story) else none
  live next = @at.map(it => desk.book.contents.get(it + 1)?.story) else none

  <div class="line" class.settled={desk.is_settled}>
    if @at is not none {
      <MoodLine previous={@previous} story={story} next={@next}/>
    }
    <div class="about">
      <b>{story.title}</b>
      <small>"{story.author} · {story.narrator.label} · " <MoodLabel mood={story.mood}/></small>
      <ProofNote story={story}/>
      for echo in [Echo.author, Echo.mood] {
        if @previous is some(before) and echo.is_between(before, story) {
          <small class="echo">"The same {echo.name} as the story before"</small>
        }
      }
    </div>
    if @at is some(at) {
      entry = desk.book.contents[at]
      <button class="link pages" on.click={navigation.open_at(entry.first_page)}>
        {entry.page_range()}
      </button>
    } else {
      <small class="pages">{length_of(story, desk.book.format).with_noun("page", "pages")}</small>
    }
    if desk.is_settled { <ProofField story={story} next={@next}/> }
    <PinMenu story={story} shows_name={not desk.is_settled}/>
  </div>
}

// One row's stretch of the line, which meets its neighbors' halfway.
view MoodLine(previous: Story?, story: Story, next: Story?) {
  x = across(story)

  <svg viewBox="0 0 120 60" preserveAspectRatio="none" aria-hidden="true">
    if previous is some(above) { <path d="M {(across(above) + x) / 2} 0 Q {x} 12 {x} 30"/> }
    if next is some(below) { <path d="M {x} 30 Q {x} 48 {(across(below) + x) / 2} 60"/> }
    <path class="dot mood-{story.mood.name}" d="M {x} 30 h 0.01"/>
  </svg>
}

fn across(story: Story) -> Int { 10 + story.mood.weight * 20 }
