// The dialog that takes a whole year's submissions at once.
import widgets/dialog { AlertDialog }
import ../desk
import ../rules/paste { SortedRow, sort_rows }
import ../rules/spreadsheet { read_rows }
import ../rules/story { Story }

type Reading = found(List<SortedRow>) | refused(Text)

fn read(text: Str) -> Reading {
  rows = read_rows(text) catch e { return :refused("Line {e.line} can’t be read: {e.reason}.") }
  :found(sort_rows(rows, desk.current.stories))
}

pub view PasteForm(on.close) {
  var text = ""
  live reading = read(@text)
  live rows = if @reading is :found(sorted) { sorted } else { [] }
  live fresh = @rows.filter(it => it.kind == :new)
  live repeats = @rows.count(it => it.kind == :repeat)
  live differing = @rows.filter(it => it.kind is :differs(_))

  fn add_all() {
    added = @fresh
    desk.change(it => for sorted in added { it.add(sorted.row.story) })
    on.close()
  }

  <AlertDialog aria-label="Paste from a spreadsheet" on.close={on.close()}>
    <form on.submit={add_all()}>
      <h2>"Paste from a spreadsheet"</h2>
      <label>
        "Title, author, words, votes, narrator and mood, in that order"
        <textarea
          aria-label="Rows"
          autofocus
          placeholder="La siesta, Ana Ruiz, 1800, 5, first, tender"
          value={edit @text}
        ></textarea>
        <small>"Narrators: first, second, third, chorus (primera, segunda, tercera, coral)."</small>
        <small>
          "Moods: comic, tender, wistful, uncanny, tense, bleak (cómico, tierno, nostálgico, inquietante, tenso, sombrío)."
        </small>
      </label>
      <p role="status" id="pasted">
        if @reading is :refused(reason) {
          <span class="danger">{reason}</span>
        } else {
          "{@fresh.size.with_noun("new story", "new stories")}."
          if @repeats > 0 {
            " {@repeats.with_noun("repeat", "repeats")} will be skipped."
          }
          if not @differing.is_empty() {
            " {@differing.size.with_noun("row differs", "rows differ")}."
          }
        }
      </p>
      if not @differing.is_empty() {
        <ul class="differing" aria-label="Rows that differ" tabindex="0">
          for sorted in @differing key sorted.row.line { <Difference sorted={sorted}/> }
        </ul>
      }
      <footer>
        <button type="button" class="ghost" on.click={on.close()}>"Cancel"</button>
        <button class="primary" disabled={@fresh.is_empty()}>"Add them"</button>
      </footer>
    </form>
  </AlertDialog>
}

view Difference(sorted: SortedRow) {
  :differs(namesakes) = sorted.kind else return
  pasted = sorted.row.story

  <li>
    <b>"Line {sorted.row.line}: “{pasted.title}”, by {pasted.author}"</b>
    for entered in namesakes { <span>{changes(entered, pasted)}</span> }
    <small>"It will be skipped."</small>
  </li>
}

fn changes(entered: Story, pasted: Story) -> Text {
  columns: List<(Text, Text, Text)> = [
    ("Words", "{entered.words}", "{pasted.words}"),
    ("Votes", "{entered.votes}", "{pasted.votes}"),
    ("Narrator", entered.narrator.label, pasted.narrator.label),
    ("Mood", entered.mood.label, pasted.mood.label),
  ]
  changed = columns.filter(((_, was, now)) => was != now)
  changed.map(((name, was, now)) => "{name} from {was} to {now}").join(" · ")
}
