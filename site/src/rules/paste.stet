// What becomes of each row that's pasted.
import ./anthology { is_same_name, work_key }
import ./spreadsheet { Row }
import ./story { Mood, Narrator, Story, Votes, Words }

// A row that differs holds the entered stories that have its title and author.
pub type Kind = repeat | new | differs(List<Story>)

pub data SortedRow { row: Row, kind: Kind }

// A story's six columns, as they're compared.
data Columns { work: (Text, Text), details: (Words, Votes, Narrator, Mood) }

fn columns_of(story: Story) -> Columns {
  Columns { work: work_key(story), details: (story.words, story.votes, story.narrator, story.mood) }
}

pub fn sort_rows(rows: [Row], entered: [Story]) -> List<SortedRow> {
  claim result.map(it => it.row) == rows

  // A row is only a repeat if it says nothing new, in any of its six columns.
  claim every at, sorted in result {
    (sorted.kind == :repeat)
      == (entered.any(it => is_alike(it, sorted.row.story))
        or rows[..at].any(it => is_alike(it.story, sorted.row.story)))
  }

  claim every sorted in result {
    if sorted.kind != :repeat {
      (sorted.kind == :new) == entered.all(it => not is_namesake(it, sorted.row.story))
    }
  }

  known = entered.map(it => (columns_of(it), it))
  pasted = rows.map(it => columns_of(it.story))
  List.filled_by(rows.size, at => SortedRow { row: rows[at], kind: kind_of(at, pasted, known) })
}

fn kind_of(at: Size, pasted: [Columns], known: [(Columns, Story)]) -> Kind {
  row = pasted[at]
  if known.any(it => it.0 == row) or pasted[..at].has(row) { return :repeat }
  namesakes = known.filter(it => it.0.work == row.work).map(it => it.1)
  if namesakes.is_empty() { :new } else { :differs(namesakes) }
}

spec fn is_namesake(a: Story, b: Story) -> Bool {
  is_same_name(a.title, b.title) and is_same_name(a.author, b.author)
}

spec fn is_alike(a: Story, b: Story) -> Bool {
  is_namesake(a, b)
    and (a.words, a.votes, a.narrator, a.mood) == (b.words, b.votes, b.narrator, b.mood)
}
