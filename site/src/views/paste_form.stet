// The dialog that takes a whole year's submissions at once.
import widgets/dialog { AlertDialog }
import ../desk
import ../rules/paste { Choice, SortedRow, paste, sort_rows }
import ../rules/spreadsheet { read_sheet }
import ../rules/story { Story }

type Reading = found(rows: List<SortedRow>, headings: List<Int>) | refused(Text)

fn read(text: Str) -> Reading {
  sheet = read_sheet(text) catch e { return :refused("Line {e.line} can’t be read: {e.reason}.") }
  :found(sort_rows(sheet.rows, desk.current.stories), sheet.headings)
}

pub view PasteForm(on.close) {
  var text = ""
  var choice = Choice.skip
  var was_overtaken = false
  live reading = read(@text)
  live rows = if @reading is :found(sorted, _) { sorted } else { [] }
  live differing = @rows.filter(it => it.kind is :differs(_, _))
  live adds = @rows.any(it => it.fate(@choice) == :added)
  live updates = @rows.any(it => it.fate(@choice) is :updates(_))

  fn confirm() {
    (shown, chosen) = (@rows, @choice)
    is_done = desk.change(it => paste(edit it, shown, chosen))
    if is_done { on.close() } else { @was_overtaken = true }
  }

  <AlertDialog class="paste" aria-label="Paste from a spreadsheet" on.close={on.close()}>
    <form on.submit={confirm()}>
      <h2>"Paste from a spreadsheet"</h2>
      <label>
        "Title, author, words, votes, narrator and mood, in that order"
        <textarea
          aria-label="Rows"
          autofocus
          placeholder="La siesta, Ana Ruiz, 1800, 5, first, tender"
          value={edit @text}
        ></textarea>
        <small>"Narrators: first, second, third, chorus (primera, segunda, tercera, coral)."</small>
        <small>
          "Moods: comic, tender, wistful, uncanny, tense, bleak (cómico, tierno, nostálgico, inquietante, tenso, sombrío)."
        </small>
      </label>
      <Tally reading={@reading}/>
      if not @differing.is_empty() {
        <ChoiceField choice={edit @choice}/>
        <ul class="differing" aria-label="Rows that differ">
          for sorted in @differing key sorted.row.line {
            <Difference sorted={sorted} choice={@choice}/>
          }
        </ul>
      }
      if @was_overtaken {
        <p class="alert warning" role="alert">
          "Another tab has just changed the stories, so nothing was pasted. Check the rows, and try again."
        </p>
      }
      <footer>
        <button type="button" class="ghost" on.click={on.close()}>"Cancel"</button>
        <button class="primary" disabled={not @adds and not @updates}>
          if not @updates { "Add them" } else if @adds { "Add and update" } else { "Update them" }
        </button>
      </footer>
    </form>
  </AlertDialog>
}

view Tally(reading: Reading) {
  <p role="status" id="pasted">
    match reading {
      :refused(reason) => <span class="danger">{reason}</span>
      :found(rows, headings) => {
        fresh = rows.count(it => it.kind == :new)
        repeats = rows.count(it => it.kind == :repeat)
        differing = rows.size - fresh - repeats
        "{fresh.with_noun("new story", "new stories")}."
        if repeats > 0 { " {repeats.with_noun("repeat", "repeats")} will be skipped." }
        if differing > 0 { " {differing.with_noun("row differs", "rows differ")}." }
        for line in headings { " Line {line} looks like headings, and will be skipped." }
      }
    }
  </p>
}

view ChoiceField(edit choice: Choice) {
  <fieldset>
    <legend>"For the rows that differ"</legend>
    for option in Choice.all {
      <label>
        <input
          type="radio"
          name="differing"
          checked={@choice == option}
          on.change={@choice = option}
        />
        {option.label}
      </label>
    }
  </fieldset>
}

view Difference(sorted: SortedRow, choice: Choice) {
  :differs(namesakes, _) = sorted.kind else return
  pasted = sorted.row.story

  <li>
    <b>"Line {sorted.row.line}: “{pasted.title}”, by {pasted.author}"</b>
    for at, entered in namesakes {
      <span>
        if namesakes.size > 1 { "Story {at + 1} of {namesakes.size}: " }
        {changes(entered, pasted)}
      </span>
    }
    match sorted.fate(choice) {
      :added => <small>"It will be added as a new story."</small>
      :updates(_) => <small>"It will update the story."</small>
      :skipped if choice == :update => <small class="danger">
        "The page can’t tell which story is meant, since "
        if namesakes.size > 1 { "{namesakes.size} entered stories" } else { "unlike rows" }
        " have this title and author. It will be skipped."
      </small>
      :skipped | :counted => <small>"It will be skipped."</small>
    }
  </li>
}

fn changes(entered: Story, pasted: Story) -> Text {
  columns: List<(Text, Text, Text)> = [
    ("Words", "{entered.words}", "{pasted.words}"),
    ("Votes", "{entered.votes}", "{pasted.votes}"),
    ("Narrator", entered.narrator.label, pasted.narrator.label),
    ("Mood", entered.mood.label, pasted.mood.label),
  ]
  changed = columns.filter(((_, was, now)) => was != now)
  changed.map(((name, was, now)) => "{name} from {was} to {now}").join(" · ")
}
