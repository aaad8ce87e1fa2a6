// Whether everyone fits, and how the pages add up.
import icons { Icon }
import ../desk
import ../navigation
import ../rules/story { members }

pub view Summary() {
  <section aria-label="Summary">
    <div class="headline">
      <Verdict/>
      <Sum/>
    </div>
    <Signatures/>
  </section>
}

view Verdict() {
  live member_count = members(desk.book.stories()).size
  live submitted = desk.current.stories.size.with_noun("story", "stories")

  <div role="status" id="verdict">
    if desk.pages_short > 0 {
      <h2 class="short">
        <Icon name={icons.triangle_alert}/>
        "The budget falls {desk.pages_short.with_noun("page", "pages")} short"
      </h2>
    } else {
      <h2><Icon name={icons.circle_check} class="success"/>"Every member has a place"</h2>
    }
    <p class="muted">
      "{@member_count.with_noun("member", "members")} · {desk.book.contents.size} of {@submitted} · "
      {desk.book.votes().with_noun("vote", "votes")}
    </p>
  </div>
}

view Sum() {
  live tally = desk.book.tally()

  <p class="sum">
    <span><b>"{@tally.stories}"</b> " of stories"</span>
    " + "
    <span><b>"{@tally.front_matter}"</b> " front matter"</span>
    " + "
    <span><b>"{@tally.blanks}"</b> " blank"</span>
    " = "
    <span>
      <b>"{desk.book.pages.size}"</b>
      " pages, {desk.book.signatures()} × {desk.book.format.signature.pages}"
    </span>
  </p>
}

// The book seen from above, with a sliver for each page. A click opens the book there, which the
// flat plan also does for the keyboard.
view Signatures() {
  live size = desk.book.format.signature.pages

  <ol class="signatures" aria-label="Signatures" style.--pages="{@size}">
    for index in 0..desk.book.signatures() {
      is_over = index >= desk.book.format.signatures
      (first, last) = (index * @size + 1, (index + 1) * @size)
      <li class.over={is_over}>
        <div class="bundle" aria-hidden="true">
          for number in first..=last {
            <span
              role="presentation"
              class.open={number / 2 == navigation.spread}
              on.click={navigation.open_at(number)}
            >
              <Sliver number={number}/>
            </span>
          }
        </div>
        <small>
          if is_over { "over budget" } else { "{first}–{last}" }
        </small>
      </li>
    }
  </ol>
}

view Sliver(number: Int) {
  leaf = desk.book.pages.get(number - 1) else return

  match leaf {
    :story(entry, part) => {
      printed = desk.book.contents[entry].story
      <i
        class="mood-{printed.mood.name}"
        class.opens={part == 0}
        data-tip="{number} · {printed.title}"
      ></i>
    }
    :blank => <i class="blank" data-tip="{number} · Blank"></i>
    else => <i class="front" data-tip="{number} · Front matter"></i>
  }
}
