// The table of everything that was submitted, and of what became of it.
import fields
import icons { Icon }
import extra/data_table { DataTable, actions_column, column }
import widgets/toasts
import ../desk
import ../navigation
import ../rules/length { length_of }
import ../rules/story { Mood, Narrator, Story, members }
import ./labels { MoodLabel }
import ./pin_menu { PinMenu }
import ./proof_count { ProofField, ProofNote }

data Row { story: Story, pages: Int, first_page: Int? }

pub Row is fields.Fields

const columns = [
  column("story.title", "Title", cell_class: "wrap"),
  column("story.author", "Author", filter: true, cell_class: "wrap"),
  column("story.words", "Words"),
  column("pages", "Pages", width: 120),
  column("story.votes", "Votes"),
  column("story.narrator", "Narrator"),
  column("story.mood", "Mood", filter: true),
  column("first_page", "In the book"),
  actions_column("Actions", width: 124),
]

fn row_for(story: Story) -> Row {
  Row {
    story,
    pages: length_of(story, desk.book.format),
    first_page: desk.book.contents.first_where(entry => entry.story.id == story.id)?.first_page,
  }
}

pub view Submissions() {
  live rows = desk.current.stories.map(it => row_for(it))
  live table = data_table.table(
    @rows,
    row => "{row.story.id}",
    columns,
    default_sort: "story.author,story.title",
  )

  <Members/>
  <DataTable table={@table} label="Submissions" class="submissions">
    view buttons() { <AddButtons/> }
    view cell(row, field) {
      match field {
        "story.title" => <b class="title">{row.story.title}</b>
        "pages" => <Length row={row}/>
        "story.narrator" => "{row.story.narrator.label}"
        "story.mood" => <MoodLabel mood={row.story.mood}/>
        "first_page" => <Outcome row={row}/>
        "actions" => <Actions story={row.story}/>
        else => "{@table.cell_text(row, field)}"
      }
    }
  </DataTable>
}

pub view AddButtons() {
  <button on.click={navigation.open_form(:pasting)}>
    <Icon name={icons.clipboard_paste}/>"Paste rows"
  </button>
  <button class="primary" on.click={navigation.open_form(:adding)}>
    <Icon name={icons.plus}/>"Add a story"
  </button>
}

view Members() {
  <ul class="members" aria-label="Each member’s stories in the book">
    for name in members(desk.current.stories).sorted() {
      printed = desk.book.contents.count(entry => entry.story.author == name)
      submitted = desk.current.stories.count(it => it.author == name)
      <li>"{name} " <b>"{printed} of {submitted}"</b></li>
    }
  </ul>
}

view Length(row: Row) {
  <div class="length">"{row.pages}" <ProofField story={row.story}/></div>
  <ProofNote story={row.story}/>
}

view Outcome(row: Row) {
  if row.first_page is some(number) {
    <button class="link" on.click={navigation.open_at(number)}>"Page {number}"</button>
  } else if desk.is_settled {
    <span class="muted outside">"Not in the settled book"</span>
    if row.story.pin == :left_out { <small class="muted outside">"Left out"</small> }
  } else {
    <span class="muted">
      if row.story.pin == :left_out {
        "Left out"
      } else if row.story.lacks_votes(desk.current.fewest_votes) {
        "Too few votes"
      } else {
        "No room"
      }
    </span>
  }
}

view Actions(story: Story) {
  fn delete() {
    toasts.show("Deleted “{story.title}”. Undo brings it back.")
    desk.change(it => it.remove(story.id))
  }

  <div class="actions">
    <PinMenu story={story}/>
    <button
      class="ghost icon small"
      aria-label="Edit {story.title}"
      data-tip="Edit"
      on.click={navigation.open_form(:editing(story))}
    >
      <Icon name={icons.pencil}/>
    </button>
    <button
      class="ghost icon small"
      aria-label="Delete {story.title}"
      data-tip="Delete"
      on.click={delete()}
    >
      <Icon name={icons.trash_2}/>
    </button>
  </div>
}
