// One page of the book, as it would be printed.
import ../desk
import ../navigation
import ../rules/book { Entry }
import ../rules/grid { Grid, heading_lines }
import ../rules/length { lines_on }
import ../stand_in

pub view Leaf(number: Int) {
  printed = desk.book.pages.get(number - 1) else return

  <article
    class={if number % 2 == 0 { "verso" } else { "recto" }}
    aria-label="Page {number}"
    lang="es"
  >
    <div class="text-block">
      match printed {
        :half_title => <p class="half-title">{desk.title}</p>
        :title => <TitlePage/>
        :credits => <Credits/>
        :contents(part) => <Contents part={part}/>
        :foreword(part) => <Foreword part={part}/>
        :story(entry, part) => <StoryPage entry={desk.book.contents[entry]} part={part}/>
        :blank => <p class="blank" lang="en">"blank"</p>
      }
      if printed is :story(_, _) | :foreword(_) { <p class="folio">"{number}"</p> }
    </div>
  </article>
}

view TitlePage() {
  <h3 class="book-title">{desk.title}</h3>
  <p class="byline">"Antología de cuentos"</p>
  <p class="imprint">{desk.current.workshop}</p>
}

view Credits() {
  <div class="credits">
    <p><i>{desk.title}</i></p>
    <p>{desk.current.workshop}</p>
    <p>"© de cada cuento, su autor o autora."</p>
    <p>"Impreso en Buenos Aires, Argentina."</p>
  </div>
}

view Contents(part: Size) {
  <h3 class="contents-heading">
    if part == 0 { "Índice" } else { "Índice (cont.)" }
  </h3>
  <ol class="contents">
    for entry in desk.book.entries_on(part) key entry.story.id {
      <li>
        <button class="plain" on.click={navigation.open_at(entry.first_page)}>
          <span class="entry-title">{entry.story.title}</span>
          <span class="entry-page">"{entry.first_page}"</span>
          <i>{entry.story.author}</i>
        </button>
      </li>
    }
  </ol>
}

view Foreword(part: Size) {
  if part == 0 { <header><h3>"Prólogo"</h3></header> }
  <Prose
    lines={Grid.of(desk.book.format).lines - (if part == 0 { heading_lines } else { 0 })}
    start={part}
  />
}

view StoryPage(entry: Entry, part: Size) {
  if part == 0 {
    <header class="mood-{entry.story.mood.name}">
      <h3>{entry.story.title}</h3>
      <p class="byline">{entry.story.author}</p>
    </header>
  } else {
    is_verso = (entry.first_page + part) % 2 == 0
    <p class="running-head">
      if is_verso { {entry.story.author} } else { {entry.story.title} }
    </p>
  }
  <Prose
    lines={lines_on(entry.story, desk.book.format, part)}
    start={entry.first_page + part}
    is_ending={part > 0 and part == entry.length - 1}
  />
}

view Prose(lines: Int, start: Int, is_ending: Bool = false) {
  <div class="prose" class.ending={is_ending} style.--lines="{lines}" aria-hidden="true">
    for at, paragraph in stand_in.paragraphs(start) key at { <p>{paragraph}</p> }
  </div>
}
