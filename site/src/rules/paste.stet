// What becomes of each row that's pasted.
import ./anthology { Anthology, is_same_name, work_key }
import ./spreadsheet { Row }
import ./story { Mood, Narrator, Story, Votes, Words }

// A row that differs has the `namesakes`, which are the entered stories with its title and author.
// It's clear what it would update if there's just one, and no unlike row has those too.
pub type Kind = repeat | new | differs(namesakes: List<Story>, is_clear: Bool)

pub data SortedRow { row: Row, kind: Kind }

// What the editor wants done with the rows that differ.
pub table Choice | label: Str {
  skip           | "Skip them"
  update         | "Update the stories"
  add            | "Add them as new stories"
}

pub type Fate = counted | added | updates(id: Int) | skipped

pub fn SortedRow.fate(self, choice: Choice) -> Fate {
  match (@kind, choice) {
    (:repeat, _) => :counted
    (:new, _) | (:differs(_, _), :add) => :added
    (:differs([story], true), :update) => :updates(story.id)
    (:differs(_, _), :skip | :update) => :skipped
  }
}

// A story's six columns, as they're compared.
data Columns { work: (Text, Text), details: (Words, Votes, Narrator, Mood) }

fn columns_of(story: Story) -> Columns {
  Columns { work: work_key(story), details: (story.words, story.votes, story.narrator, story.mood) }
}

pub fn sort_rows(rows: [Row], entered: [Story]) -> List<SortedRow> {
  claim result.map(it => it.row) == rows

  // A row is only a repeat if it says nothing new, in any of its six columns.
  claim every at, sorted in result {
    (sorted.kind == :repeat)
      == (entered.any(it => is_alike(it, sorted.row.story))
        or rows[..at].any(it => is_alike(it.story, sorted.row.story)))
  }

  claim every sorted in result {
    if sorted.kind != :repeat {
      (sorted.kind == :new) == entered.all(it => not is_namesake(it, sorted.row.story))
    }
  }

  claim every sorted in result {
    if sorted.kind is :differs(namesakes, is_clear) {
      namesakes == entered.filter(it => is_namesake(it, sorted.row.story))
        and is_clear == (namesakes.size == 1 and is_undisputed(sorted.row, rows))
    }
  }

  known = entered.map(it => (columns_of(it), it))
  pasted = rows.map(it => columns_of(it.story))
  List.filled_by(rows.size, at => SortedRow { row: rows[at], kind: kind_of(at, pasted, known) })
}

fn kind_of(at: Size, pasted: [Columns], known: [(Columns, Story)]) -> Kind {
  row = pasted[at]
  if known.any(it => it.0 == row) or pasted[..at].has(row) { return :repeat }
  namesakes = known.filter(it => it.0.work == row.work).map(it => it.1)
  if namesakes.is_empty() { return :new }
  :differs(namesakes, namesakes.size == 1 and pasted.all(it => it.work != row.work or it == row))
}

// Gives each row its fate. `shown` is the rows as the editor saw them sorted. Returns false, and
// changes nothing, if they would no longer be sorted that way.
pub fn paste(edit anthology: Anthology, shown: [SortedRow], choice: Choice) -> Bool {
  if sort_rows(shown.map(it => it.row), anthology.stories) != shown { return false }
  for sorted in shown {
    match sorted.fate(choice) {
      :added => anthology.add(sorted.row.story)
      :updates(id) => anthology.update(id, sorted.row.story)
      :counted | :skipped => {}
    }
  }

  true
}

spec fn is_namesake(a: Story, b: Story) -> Bool {
  is_same_name(a.title, b.title) and is_same_name(a.author, b.author)
}

spec fn is_alike(a: Story, b: Story) -> Bool {
  is_namesake(a, b)
    and (a.words, a.votes, a.narrator, a.mood) == (b.words, b.votes, b.narrator, b.mood)
}

// No other row says something else of a story with its title and author.
spec fn is_undisputed(row: Row, rows: [Row]) -> Bool {
  every other in rows {
    if is_namesake(other.story, row.story) { is_alike(other.story, row.story) }
  }
}
