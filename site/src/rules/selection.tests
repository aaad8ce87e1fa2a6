import ./book { Book }
import ./grid { Grid }
import ./helpers { Few, Sketch, ids, stories_from, story }

// After the front matter, this has ten pages for stories.
const slim = Format { signatures: 1 }

test "a member with no votes gets a place ahead of another's second story" {
  stories = [story(1, "Ana", 4, votes: 9), story(2, "Ana", 4, votes: 8), story(3, "Beto", 4)]
  expect ids(select(stories, slim, Goal { aim: :votes })) == [1, 3]
}

test "each aim picks its own stories" {
  stories = [
    story(1, "Ana", 7, votes: 9),
    story(2, "Ana", 10, votes: 1),
    story(3, "Ana", 3, votes: 2),
    story(4, "Ana", 4, votes: 2),
  ]
  expect ids(select(stories, slim, Goal { aim: :votes })) == [1]
  expect ids(select(stories, slim, Goal { aim: :full_pages })) == [2]
  expect ids(select(stories, slim, Goal { aim: :stories })) == [3, 4]
}

test "a story that's left out is printed only if its author has no other" {
  stories = [
    story(1, "Ana", 2, votes: 9, pin: :left_out),
    story(2, "Ana", 2),
    story(3, "Beto", 2, pin: :left_out),
    story(4, "Beto", 4, pin: :left_out),
  ]
  expect ids(select(stories, slim, Goal { aim: :votes })) == [2, 3]
}

test "a story isn't added if its line would spill the contents over the budget" {
  // A 29th story would take the last two of 64 pages, and leave none for its line in the contents.
  stories = List.filled_by(32, id => story(id, "Ana", 2, votes: 1))
  expect select(stories, Format { signature: :of_4, signatures: 16 }, Goal { aim: :votes }).size
    == 28
  expect select(stories, Format { signature: :of_4, signatures: 17 }, Goal { aim: :votes }).size
    == 30
}

fn with_fewest(fewest_votes: Votes, stories: [Story]) -> List<Int> {
  ids(select(stories, slim, Goal { aim: each(Aim.all), fewest_votes }))
}

test "a story with too few votes is passed over though there's room, unless it's pinned" {
  stories = [
    story(1, "Ana", 2, votes: 3),
    story(2, "Ana", 2, votes: 2),
    story(3, "Ana", 2, pin: each(Pin.kept, :opening, :sequence(1), :closing)),
  ]
  expect with_fewest(2, stories) == [1, 2, 3]
  expect with_fewest(3, stories) == [1, 3]
  expect with_fewest(9_999, stories) == [3]
}

test "a member who has no story with enough votes gets their best that isn't left out" {
  stories = [
    story(1, "Ana", 6, votes: 4),
    story(2, "Ana", 4, votes: 1),
    story(3, "Ana", 3, votes: 2),
    story(4, "Ana", 2, votes: 9, pin: :left_out),
  ]
  expect with_fewest(5, stories) == [1]
}

test "if the budget falls short, a member with too few votes gets their shortest" {
  stories = [story(1, "Ana", 4, votes: 4), story(2, "Ana", 2, votes: 1), story(3, "Beto", 12)]
  expect with_fewest(5, stories) == [2, 3]
}

test "a story with too few votes goes in if there's no room for its author's others" {
  ana: List<Story> = [story(1, "Ana", 6, votes: 5), story(2, "Ana", 2, votes: 4)]
  beto = [story(3, "Beto", 4, votes: 5), story(4, "Beto", 4, votes: 9)]
  expect with_fewest(5, ana + beto) == [1, 4]
  expect with_fewest(5, ana + beto + [story(5, "Cora", 2, votes: 5)]) == [2, 4, 5]
}

type Budget = Int where 2 <= it <= 12

test "no selection is better than the one that's made" (
  sketches: List<Sketch>,
  signatures: Budget,
  starts_on_right: Bool,
  aim: Aim,
  fewest_votes: Few,
) {
  stories = stories_from(sketches.first_items(8))
  format = Format { signature: :of_4, signatures, starts_on_right }
  expect_the_best([], stories, format, Goal { aim, fewest_votes: each(0, fewest_votes) })
}

type Spare = Int where 0 <= it <= 40
type Gap = Int where 0 <= it <= 6

// The contents' second page takes the place of a blank, so it's the third that costs the stories a
// leaf. Short stories are kept in until that's `gap` lines away, and `spare` pages are left to
// fill.
test "no selection is better in any format, where the contents are about to need another leaf" (
  sketches: List<Sketch>,
  drawn: Format,
  gap: Gap,
  spare: Spare,
  aim: Aim,
  fewest_votes: Few,
) {
  count = 2 * Grid.of(drawn).entries_per_page() - gap
  kept = List.filled_by(count, at => story(100 + at, "Ana", 1, pin: :kept))
  signatures = (Book(kept, drawn).used_pages + spare).ceil_div(drawn.signature.pages)
  stories = stories_from(sketches.first_items(7))
  goal = Goal { aim, fewest_votes: each(0, fewest_votes) }
  expect_the_best(kept, stories, Format { ..drawn, signatures }, goal)
}

// Compares the selection with every subset of `stories`. All of those have the ones in `kept`.
fn expect_the_best(kept: [Story], stories: [Story], format: Format, goal: Goal) {
  chosen = select(kept + stories, format, goal)
  expect is_allowed(chosen, kept + stories, format)

  made = Book(chosen, format)
  for it in too_few(made, goal) { expect chosen.count(other => other.author == it.author) == 1 }

  books = subsets(stories)
    .filter(it => is_allowed(it, stories, format))
    .map(it => Book(kept + it, format))
  affordable = books.filter(it => it.signatures() <= format.signatures)
  if affordable.is_empty() {
    expect made.used_pages == books.map(it => it.used_pages).min()
  } else {
    expect made.signatures() <= format.signatures
    fewest = too_few(made, goal).size
    expect fewest == affordable.map(it => too_few(it, goal).size).min()
    rivals = affordable.filter(book => too_few(book, goal).size == fewest)
    expect worth(made, goal.aim) == rivals.map(it => worth(it, goal.aim)).max()
  }
}

fn too_few(made: Book, goal: Goal) -> List<Story> {
  made.stories().filter(it => it.pin == :free and not (it.votes >= goal.fewest_votes))
}

fn subsets(stories: [Story]) -> List<List<Story>> {
  var found: List<List<Story>> = [[]]
  for next in stories { found.append(found.map(subset => subset + [next])) }
  found
}

fn is_allowed(chosen: [Story], stories: [Story], format: Format) -> Bool {
  stories.all(it => {
    written = stories.filter(other => other.author == it.author)
    is_their_shortest = written.all(other => other.pin == :left_out)
      and written.sorted_by(other => (room_for(other, format), -other.votes))[0] == it
    written.any(other => chosen.has(other)) and match it.pin {
      :free => true
      :left_out => chosen.has(it) == is_their_shortest
      else => chosen.has(it)
    }
  })
}

fn worth(made: Book, aim: Aim) -> (Int, Int) {
  match aim {
    :votes => (made.votes(), made.tally().stories)
    :stories => (made.contents.size, made.votes())
    :full_pages => (made.tally().stories, made.votes())
  }
}
