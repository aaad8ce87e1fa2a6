import ./helpers { Few, Sketch, anthology_of, counted, settled_on, stories_from, story }
import ./proposal { book_of, propose, settle }
import ./selection { Aim }

test "every remedy that's offered ends the shortfall" (sketches: List<Sketch>) {
  var made = anthology_of(stories_from(sketches.first_items(8)))
  made.format = Format { signatures: 1, foreword_pages: 2 }
  expect_remedies_work(made)
}

test "a remedy isn't offered if it would bring back a different story from those left out" {
  // Starting on the right, both of Ana's take four pages, so the one with the votes comes back.
  var made = anthology_of([
    story(1, "Ana", 3, pin: :left_out),
    story(2, "Ana", 4, votes: 9, pin: :left_out),
    story(3, "Beto", 3),
    story(4, "Cora", 3),
  ])
  made.format.signatures = 1
  expect not remedies(made).has(:start_anywhere)
  made.remove(2)
  expect remedies(made).has(:start_anywhere)
}

type Slim = Int where 1 <= it <= 3

test "every remedy ends the shortfall in any format" (
  sketches: List<Sketch>,
  format: Format,
  signatures: Slim,
  aim: Aim,
  fewest_votes: Few,
) {
  var made = anthology_of(stories_from(sketches.first_items(8)))
  (made.format, made.aim) = (Format { ..format, signatures }, aim)
  made.fewest_votes = each(0, fewest_votes)
  expect_remedies_work(made)
}

type Length = Int where 1 <= it <= 6

test "every remedy is sound when all of a member's stories are left out" (
  withdrawn: List<Length>,
  other: Length,
) {
  set_time_limit(120s)
  var made = anthology_of(
    withdrawn.map(pages => story(0, "Ana", pages, votes: pages, pin: :left_out))
      + [story(0, "Beto", other), story(0, "Cora", 3)]
  )
  made.format.signatures = 1
  expect_remedies_work(made)
}

fn expect_remedies_work(made: Anthology) {
  if propose(made).pages_short() == 0 { return }

  expect not remedies(made).is_empty()
  for remedy in remedies(made) {
    var changed = copy made
    expect remedy.apply(edit changed) is none
    expect propose(changed).pages_short() == 0
    for withdrawn in made.run(:left_out) {
      expect propose(changed).stories().has(withdrawn) == propose(made).stories().has(withdrawn)
    }

    // The workshop isn't asked to pay for a signature more than it needs.
    if remedy is :more_signatures(count) {
      changed.format.signatures = count - 1
      expect propose(changed).pages_short() > 0
    }
  }
}

test "a trial has the stories and the totals that the book would have" (
  sketches: List<Sketch>,
  format: Format,
  signatures: Slim,
  aim: Aim,
  fewest_votes: Few,
) {
  var made = anthology_of(stories_from(sketches.first_items(8)))
  (made.aim, made.fewest_votes) = (aim, each(0, fewest_votes))
  tried = trial(made, Format { ..format, signatures })
  made.format = tried.format
  proposed = propose(made)
  expect tried.stories() == proposed.stories().sorted_by(it => it.id)
  expect (tried.tally(), tried.pages_short()) == (proposed.tally(), proposed.pages_short())
}

type Over = Int where 1 <= it <= 3

test "a settled book is offered just the stories whose going would end its shortfall" (
  sketches: List<Sketch>,
  over: Over,
  starts_on_right: Bool,
) {
  var made = anthology_of(stories_from(sketches.first_items(8)))
  made.format = Format { signature: :of_4, signatures: 30, foreword_pages: 2, starts_on_right }
  if not settle(edit made, book_of(made)) { return }

  made.format.signatures = max(1, book_of(made).signatures() - over)
  printed = book_of(made).stories()
  spare = printed.filter(story => {
    rest = printed.filter(it => it != story)
    story.pin == :free
      and rest.any(it => it.author == story.author)
      and Book(rest, made.format).pages_short() == 0
  })

  by_votes = [0, 1, 2, 3].flat_map(votes => spare.filter(it => it.votes == votes))
  expect remedies(made).filter(it => it is :take_out(_))
    == by_votes.first_items(3).map(it => Remedy.take_out(it))

  expect not remedies(made).has(:release_pins)
  for remedy in remedies(made) {
    var changed = copy made
    expect remedy.apply(edit changed) is none
    expect book_of(changed).pages_short() == 0
    expect book_of(changed).stories() == printed.filter(it => remedy != :take_out(it))
  }
}

test "a smaller type says how many counts it would put out of date, settled or not" {
  stories = [counted(story(1, "Ana", 2), 8), counted(story(2, "Beto", 2), 8), story(3, "Cora", 2)]
  var made = each(anthology_of(stories), settled_on([1, 2, 3], stories))
  made.format.signatures = 1
  expect remedies(made).map(it => it.label(made))
    == ["Set it in 10½ pt, which would put 2 proof counts out of date", "Pay for 2 signatures"]
}
