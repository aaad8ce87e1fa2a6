import ./helpers { Sketch, anthology_of, stories_from, story }
import ./proposal { propose }
import ./selection { Aim }

test "every remedy that's offered ends the shortfall" (sketches: List<Sketch>) {
  var made = anthology_of(stories_from(sketches[..min(sketches.size, 8)]))
  made.format = Format { signatures: 1, foreword_pages: 2 }
  expect_remedies_work(made)
}

test "a remedy isn't offered if it would bring back a different story from those left out" {
  // Starting on the right, both of Ana's take four pages, so the one with the votes comes back.
  var made = anthology_of([
    story(1, "Ana", 3, pin: :left_out),
    story(2, "Ana", 4, votes: 9, pin: :left_out),
    story(3, "Beto", 3),
    story(4, "Cora", 3),
  ])
  made.format.signatures = 1
  expect not remedies(made).has(:start_anywhere)
  made.remove(2)
  expect remedies(made).has(:start_anywhere)
}

type Slim = Int where 1 <= it <= 3

test "every remedy ends the shortfall in any format" (
  sketches: List<Sketch>,
  format: Format,
  signatures: Slim,
  aim: Aim,
) {
  var made = anthology_of(stories_from(sketches[..min(sketches.size, 8)]))
  (made.format, made.aim) = (Format { ..format, signatures }, aim)
  expect_remedies_work(made)
}

type Length = Int where 1 <= it <= 6

test "every remedy is sound when all of a member's stories are left out" (
  withdrawn: List<Length>,
  other: Length,
) {
  var made = anthology_of(
    withdrawn.map(pages => story(0, "Ana", pages, votes: pages, pin: :left_out))
      + [story(0, "Beto", other), story(0, "Cora", 3)]
  )
  made.format.signatures = 1
  expect_remedies_work(made)
}

fn expect_remedies_work(made: Anthology) {
  if propose(made).pages_short() == 0 { return }

  expect not remedies(made).is_empty()
  for remedy in remedies(made) {
    var changed = copy made
    remedy.apply(edit changed)
    expect propose(changed).pages_short() == 0
    for withdrawn in made.run(:left_out) {
      expect propose(changed).stories().has(withdrawn) == propose(made).stories().has(withdrawn)
    }

    // The workshop isn't asked to pay for a signature more than it needs.
    if remedy is :more_signatures(count) {
      changed.format.signatures = count - 1
      expect propose(changed).pages_short() > 0
    }
  }
}

test "a trial has the stories and the totals that the book would have" (
  sketches: List<Sketch>,
  format: Format,
  signatures: Slim,
  aim: Aim,
) {
  var made = anthology_of(stories_from(sketches[..min(sketches.size, 8)]))
  made.aim = aim
  tried = trial(made, Format { ..format, signatures })
  made.format = tried.format
  proposed = propose(made)
  expect tried.stories() == proposed.stories().sorted_by(it => it.id)
  expect (tried.tally(), tried.pages_short()) == (proposed.tally(), proposed.pages_short())
}
