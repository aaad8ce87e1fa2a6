import ./helpers { anthology_of }
import ./story { Pin }

// Names with the same number count as the same.
table Spelling | text: Str | number: Int {
  plain        | "D'Ana"   | 1
  careless     | "d´ANA"   | 1
  accented     | "D'Aná"   | 2
}

table Details | words: Words | votes: Votes | narrator: Narrator | mood: Mood {
  usual       | 900          | 3            | :first             | :comic
  longer      | 950          | 3            | :first             | :comic
  recounted   | 900          | 4            | :first             | :comic
  retold      | 900          | 3            | :third             | :comic
  darker      | 900          | 3            | :first             | :bleak
}

data Line { title: Spelling, author: Spelling, details: Details }

fn Line.story(self) -> Story {
  Story {
    id: 0,
    title: @title.text,
    author: @author.text,
    words: @details.words,
    votes: @details.votes,
    narrator: @details.narrator,
    mood: @details.mood,
  }
}

fn Line.shares_names(self, other: Line) -> Bool {
  (@title.number, @author.number) == (other.title.number, other.author.number)
}

fn Line.repeats(self, other: Line) -> Bool { @shares_names(other) and @details == other.details }

// What should become of the line at `at`. The entered stories have ids from 1.
fn expected_fate(at: Int, pasted: [Line], entered: [Line], choice: Choice) -> Fate {
  line = pasted[at]
  if (entered + pasted[..at]).any(it => it.repeats(line)) { return :counted }
  first = entered.find_where(it => it.shares_names(line)) else return :added
  has_rival = entered.count(it => it.shares_names(line)) > 1
    or pasted.any(it => it.shares_names(line) and not it.repeats(line))
  match choice {
    :skip => :skipped
    :update => if has_rival { :skipped } else { :updates(first + 1) }
    :add => :added
  }
}

test "a paste agrees with a plain model" (stories: List<(Line, Pin)>, lines: List<Line>) {
  choice = each(Choice.all)
  (entered, pasted) = (stories.first_items(4), lines.first_items(5))
  var made = anthology_of(entered.map(((line, pin)) => Story { ..line.story(), pin }))
  var expected = copy made.stories
  rows = List.filled_by(pasted.size, at => Row { line: at + 1, story: pasted[at].story() })
  shown = sort_rows(rows, made.stories)
  for at, line in pasted {
    fate = expected_fate(at, pasted, entered.map(it => it.0), choice)
    expect shown[at].fate(choice) == fate
    if fate == :added { expected.push(line.story()) }
    if fate is :updates(id) {
      was = copy expected[id - 1]
      expected[id - 1] = Story {
        ..line.story(),
        title: was.title,
        author: was.author,
        pin: was.pin,
      }
    }
  }

  expect paste(edit made, shown, choice)
  expect made == anthology_of(expected)
}

test "an update keeps a story's place among the pins" {
  first = Line { title: :plain, author: :plain, details: :usual }
  var made = anthology_of([first.story(), Line { ..first, title: :accented }.story()])
  made.pin(1, :sequence(1))
  made.pin(2, :sequence(1), before: 1)
  row = Row { line: 1, story: Line { ..first, title: :accented, details: :recounted }.story() }
  expect paste(edit made, sort_rows([row], made.stories), :update)
  expect made.run(:sequence(1)).map(it => (it.id, it.votes)) == [(2, 4), (1, 3)]
}
