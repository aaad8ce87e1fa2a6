// The dialog that takes a whole year's submissions at once.
import widgets/dialog { AlertDialog }
import ../desk
import ../rules/spreadsheet { read_stories }
import ../rules/story { Story }

type Reading = found(fresh: List<Story>, repeats: Int) | refused(Text)

fn read(text: Str) -> Reading {
  stories = read_stories(text) catch e {
    return :refused("Line {e.line} can’t be read: {e.reason}.")
  }

  fresh = desk.current.without_repeats(stories)
  repeats = stories.size - fresh.size
  :found(fresh, repeats)
}

pub view PasteForm(on.close) {
  var text = ""
  live reading = read(@text)

  fn add_all() {
    :found(fresh, _) = read(@text) else return
    desk.change(it => for pasted in fresh { it.add(pasted) })
    on.close()
  }

  <AlertDialog aria-label="Paste from a spreadsheet" on.close={on.close()}>
    <form on.submit={add_all()}>
      <h2>"Paste from a spreadsheet"</h2>
      <label>
        "Title, author, words, votes, narrator and mood, in that order"
        <textarea
          aria-label="Rows"
          autofocus
          placeholder="La siesta, Ana Ruiz, 1800, 5, first, tender"
          value={edit @text}
        ></textarea>
        <small>"Narrators: first, second, third, chorus (primera, segunda, tercera, coral)."</small>
        <small>
          "Moods: comic, tender, wistful, uncanny, tense, bleak (cómico, tierno, nostálgico, inquietante, tenso, sombrío)."
        </small>
      </label>
      <p role="status" id="pasted">
        match @reading {
          :refused(reason) => <span class="danger">{reason}</span>
          :found(fresh, repeats) => {
            "{fresh.size.with_noun("new story", "new stories")}."
            if repeats > 0 { " {repeats.with_noun("repeat", "repeats")} will be skipped." }
          }
        }
      </p>
      <footer>
        <button type="button" class="ghost" on.click={on.close()}>"Cancel"</button>
        <button class="primary" disabled={@reading is not :found([_, ..], _)}>"Add them"</button>
      </footer>
    </form>
  </AlertDialog>
}
