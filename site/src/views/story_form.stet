// The dialog in which a submission is entered or corrected.
import text_search
import unicode
import widgets/combobox { Combobox }
import widgets/dialog { AlertDialog }
import widgets/toasts
import ../desk
import ../rules/format { points }
import ../rules/grid { Grid }
import ../rules/length { pages_in_proofs }
import ../rules/names { is_same_name, name_key }
import ../rules/story { Mood, Narrator, Story, Votes, Words, members }
import ./labels { MoodLabel }

// `original` is none for a new story. A stray click outside doesn't close a half-filled form.
pub view StoryForm(original: Story?, on.close) {
  var title = original?.title else ""
  var author = original?.author else ""
  var words: Words? = original?.words
  var votes: Votes? = original?.votes else 0
  var narrator = original?.narrator else Narrator.first
  var mood = original?.mood else Mood.comic

  var wants_rename = false

  live heading = if original is none { "Add a story" } else { "Edit the story" }

  // Another tab has changed the story since the form was opened.
  live is_overtaken = original is some(seen) and desk.current.has_changed_since(seen)

  live others = original.map(seen => desk.current.others_to_rename(seen, @author)) else 0
  live renames = @wants_rename and @others > 0

  fn entered() -> Story? {
    if unicode.trim(@title).is_empty() or unicode.trim(@author).is_empty() { return none }
    Story {
      id: 0,
      title: @title,
      author: @author,
      words: try @words,
      votes: try @votes,
      narrator: @narrator,
      mood: @mood,
    }
  }

  fn save() {
    made = entered() else return
    if original is some(seen) and not @is_overtaken {
      // This is refused if another tab has only just saved, and the form then says so.
      is_saved = desk.change(it => if @renames {
        it.revise_and_rename(seen, made)
      } else {
        it.revise(seen, made)
      })

      if not is_saved { return }
    } else {
      desk.change(it => it.add(made))
    }

    on.close()
  }

  fn save_and_go_on() {
    made = entered() else return
    desk.change(it => it.add(made))
    toasts.show("Added “{made.title.trim()}”.", kind: :success)
    (@title, @author, @words, @votes) = ("", "", none, 0)
    Window.focus("story-title")
  }

  <AlertDialog aria-label={@heading} on.close={on.close()}>
    <form on.submit={save()}>
      <h2>{@heading}</h2>
      <label>
        "Title" <input id="story-title" autofocus autocomplete="off" value={edit @title}/>
      </label>
      <AuthorField author={edit @author} renames={@renames}/>
      <div class="three">
        <label>"Words" <input inputmode="numeric" value={edit @words}/></label>
        <label>"Votes" <input inputmode="numeric" value={edit @votes}/></label>
        <label>
          "Narrator"
          <select value={edit @narrator}>
            for choice in Narrator.all { <option value={choice.name}>{choice.label}</option> }
          </select>
        </label>
      </div>
      <MoodField mood={edit @mood}/>
      <Estimate words={@words} votes={@votes} original={original}/>
      // Just under the author, this would be hidden by the suggested names.
      if original is some(seen) and @others > 0 {
        <label>
          <input type="checkbox" name="rename" checked={edit @wants_rename}/>
          "Change the name on all {@others + 1} stories by {seen.author}"
        </label>
      }
      if @is_overtaken {
        <p class="alert warning" role="alert">
          "Another tab has changed this story, or put a different one in its place. "
          "Cancel to see what’s there now, or add yours beside it."
        </p>
      }
      <footer>
        <button type="button" class="ghost" on.click={on.close()}>"Cancel"</button>
        if original is none {
          <button type="button" disabled={entered() is none} on.click={save_and_go_on()}>
            "Save and add another"
          </button>
        }
        <button class="primary" disabled={entered() is none}>
          if @is_overtaken { "Add as a new story" } else { "Save" }
        </button>
      </footer>
    </form>
  </AlertDialog>
}

view AuthorField(edit author: Text, renames: Bool) {
  live known = members(desk.current.stories)

  <label>
    "Author"
    <Combobox
      aria-label="Author"
      text={@author}
      options={@known.filter(name => text_search.contains(name_key(name), name_key(@author)))}
      on.input={@author = value}
      on.pick={@author = value}
    >
      view row(name) { {name} }
    </Combobox>
    if not @author.is_blank() and not @known.any(name => is_same_name(name, @author)) {
      <small>
        if renames {
          "This is the same member, under a new name."
        } else {
          "This is a new member, who will get a place."
        }
      </small>
    }
  </label>
}

view MoodField(edit mood: Mood) {
  <fieldset>
    <legend>"Mood"</legend>
    <div class="three">
      for choice in Mood.all {
        <label>
          <input type="radio" name="mood" checked={@mood == choice} on.change={@mood = choice}/>
          <MoodLabel mood={choice}/>
        </label>
      }
    </div>
  </fieldset>
}

// Gives the printed length, or says which number is still needed.
view Estimate(words: Words?, votes: Votes?, original: Story?) {
  live chosen = desk.current.format

  <p class="estimate" role="status">
    if votes is none {
      "Enter the votes in digits, from 0 to 9999."
    } else if words is some(count) {
      size = points(@chosen.type_size)
      if original is some(seen)
          and pages_in_proofs(Story { ..seen, words: count }, @chosen) is some(pages) {
        "{pages.with_noun("page", "pages")} at {size}, from proofs."
      } else {
        "About {Grid.of(@chosen).pages_for(count).with_noun("page", "pages")} at {size}."
        if original?.proof_count is not none { " Its proof count is out of date." }
      }
    } else {
      "Enter the words in digits, from 1 to 50000, to see the printed length."
    }
  </p>
}
