// What becomes of each row that's pasted.
import ./anthology { Anthology, is_as_entered }
import ./names { is_same_name, work_key }
import ./spreadsheet { Row }
import ./story { Mood, Narrator, Story, Votes, Words }

// A row that differs has the `namesakes`, which are the entered stories with its title and author.
// It's clear what it would update if there's just one, and no unlike row has those too.
pub type Kind = repeat | new | differs(namesakes: List<Story>, is_clear: Bool)

pub data SortedRow { row: Row, kind: Kind }

// What the editor wants done with the rows that differ.
pub table Choice | label: Str {
  skip           | "Skip them"
  update         | "Update the stories"
  add            | "Add them as new stories"
}

pub type Fate = counted | added | updates(id: Int) | skipped

pub fn SortedRow.fate(self, choice: Choice) -> Fate {
  // The form counts the repeats and lists the rows that differ, so no other row may be dropped.
  claim (result == :counted) == (@kind == :repeat)
  claim if result == :skipped { @kind is :differs(_, _) }

  match (@kind, choice) {
    (:repeat, _) => :counted
    (:new, _) | (:differs(_, _), :add) => :added
    (:differs([story], true), :update) => :updates(story.id)
    (:differs(_, _), :skip | :update) => :skipped
  }
}

// A story's six columns, as they're compared.
data Columns { work: (Text, Text), details: (Words, Votes, Narrator, Mood) }

fn columns_of(story: Story) -> Columns {
  Columns { work: work_key(story), details: (story.words, story.votes, story.narrator, story.mood) }
}

pub fn sort_rows(rows: [Row], entered: [Story]) -> List<SortedRow> {
  claim result.map(it => it.row) == rows

  // A row is only a repeat if it says nothing new, in any of its six columns.
  claim every at, sorted in result {
    (sorted.kind == :repeat)
      == (entered.any(it => is_alike(it, sorted.row.story))
        or rows[..at].any(it => is_alike(it.story, sorted.row.story)))
  }

  claim every sorted in result {
    if sorted.kind != :repeat {
      (sorted.kind == :new) == entered.all(it => not is_namesake(it, sorted.row.story))
    }
  }

  claim every sorted in result { has_its_namesakes(sorted, rows, entered) }

  known = entered.map(it => (columns_of(it), it))
  pasted = rows.map(it => columns_of(it.story))
  List.filled_by(rows.size, at => {
    sorted = SortedRow { row: rows[at], kind: kind_of(at, pasted, known) }
    prove pasted.all(it => it.work != pasted[at].work or it == pasted[at])
      == is_undisputed(rows[at], rows)
    prove has_its_namesakes(sorted, rows, entered)
    sorted
  })
}

fn kind_of(at: Size, pasted: [Columns], known: [(Columns, Story)]) -> Kind {
  row = pasted[at]
  if known.any(it => it.0 == row) or pasted[..at].has(row) { return :repeat }
  namesakes = known.filter(it => it.0.work == row.work).map(it => it.1)
  if namesakes.is_empty() { return :new }
  :differs(namesakes, namesakes.size == 1 and pasted.all(it => it.work != row.work or it == row))
}

// Gives each row its fate. `shown` is the rows as the editor saw them sorted. Returns false, and
// changes nothing, if they would no longer be sorted that way.
pub fn paste(edit anthology: Anthology, shown: [SortedRow], choice: Choice) -> Bool {
  spec entered = (old anthology).stories
  spec rows = shown.map(it => it.row)
  claim result == (sort_rows(rows, entered) == shown)
  claim if not result { identical(anthology, old anthology) }
  claim anthology.settled == (old anthology).settled

  // An entered story keeps its place. It only changes if she chose to update, and then takes the
  // details of a row that could mean no other story, and that no other row disputes.
  claim every at, was in entered {
    anthology.stories.get(at) is some(now) and is_fair_update(was, now, entered, rows, choice)
  }

  claim every sorted in shown {
    every at, was in entered {
      if result and sorted.fate(choice) == :updates(was.id) {
        anthology.stories[at] == updated(was, sorted.row.story)
      }
    }
  }

  // The rows that are to be added come after those, and nothing else does.
  spec fresh = shown.filter(it => it.fate(choice) == :added)
  claim if result {
    anthology.stories.size == entered.size + fresh.size and every at, sorted in fresh {
      is_as_entered(anthology.stories[entered.size + at], sorted.row.story, sorted.row.story)
    }
  }

  if sort_rows(shown.map(it => it.row), anthology.stories) != shown { return false }
  prove every sorted in shown { has_its_namesakes(sorted, rows, entered) }
  update_all(edit anthology, shown, choice)
  add_all(edit anthology, shown.filter(it => it.fate(choice) == :added))
  true
}

fn update_all(edit anthology: Anthology, shown: [SortedRow], choice: Choice) {
  spec entered = (old anthology).stories
  spec rows = shown.map(it => it.row)
  proved require every sorted in shown {
    has_its_namesakes(sorted, shown.map(it => it.row), anthology.stories)
  }

  claim anthology.settled == (old anthology).settled
  claim anthology.stories.size == entered.size
  claim every at, was in entered {
    is_fair_update(was, anthology.stories[at], entered, rows, choice)
  }

  claim every sorted in shown {
    every at, was in entered {
      if sorted.fate(choice) == :updates(was.id) {
        anthology.stories[at] == updated(was, sorted.row.story)
      }
    }
  }

  prove every sorted in shown {
    every was in entered {
      if sorted.fate(choice) == :updates(was.id) {
        choice == :update
          and is_only_namesake(was, sorted.row, entered)
          and is_namesake(was, sorted.row.story)
          and is_undisputed(sorted.row, rows)
      }
    }
  }

  anthology.take_pasted_details(
    id => shown.first_where(it => it.fate(choice) == :updates(id))?.row.story
  )
}

fn add_all(edit anthology: Anthology, fresh: [SortedRow]) {
  spec entered = (old anthology).stories
  claim anthology.stories.size == entered.size + fresh.size
  claim anthology.settled == (old anthology).settled
  claim entered.is_prefix_of(anthology.stories)
  claim every at, sorted in fresh {
    is_as_entered(anthology.stories[entered.size + at], sorted.row.story, sorted.row.story)
  }

  for sorted in fresh { anthology.add(sorted.row.story) }
}

spec fn is_namesake(a: Story, b: Story) -> Bool {
  is_same_name(a.title, b.title) and is_same_name(a.author, b.author)
}

spec fn is_alike(a: Story, b: Story) -> Bool {
  is_namesake(a, b)
    and (a.words, a.votes, a.narrator, a.mood) == (b.words, b.votes, b.narrator, b.mood)
}

// No other row says something else of a story with its title and author.
spec fn is_undisputed(row: Row, rows: [Row]) -> Bool {
  every other in rows {
    if is_namesake(other.story, row.story) { is_alike(other.story, row.story) }
  }
}

spec fn updated(story: Story, row: Story) -> Story {
  Story { ..story, words: row.words, votes: row.votes, narrator: row.narrator, mood: row.mood }
}

spec fn is_only_namesake(story: Story, row: Row, entered: [Story]) -> Bool {
  every other in entered { is_namesake(other, row.story) == (other == story) }
}

spec fn has_its_namesakes(sorted: SortedRow, rows: [Row], entered: [Story]) -> Bool {
  :differs(namesakes, is_clear) = sorted.kind else return true
  (every story in namesakes { entered.has(story) })
    and (every story in entered { namesakes.has(story) == is_namesake(story, sorted.row.story) })
    and is_clear == (namesakes.size == 1 and is_undisputed(sorted.row, rows))
}

spec fn is_fair_update(
  was: Story,
  now: Story,
  entered: [Story],
  rows: [Row],
  choice: Choice,
) -> Bool {
  now == was
    or (choice == :update and any row in rows {
      now == updated(was, row.story)
        and is_only_namesake(was, row, entered)
        and is_undisputed(row, rows)
    })
}
