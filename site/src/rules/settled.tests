import json
import ./helpers { Sketch, anthology_of, ids, settled_on, stories_from, story }
import ./proposal { book_of, propose, settle }
import ./story as kinds { Pin }

fn printed(made: Anthology) -> List<Int> { ids(book_of(made).stories()) }

test "settling changes no page, and no format, aim or fewest votes then changes the stories" (
  sketches: List<Sketch>,
  format: Format,
) {
  var made = anthology_of(stories_from(sketches.first_items(8)))
  shown = book_of(made)
  expect settle(edit made, shown) == not made.stories.is_empty()
  expect book_of(made) == shown
  expect change(edit made, it => (it.format, it.aim, it.seed) = (format, :stories, 9)).brought_in
    == []
  expect change(edit made, it => it.fewest_votes = 2).brought_in == []
  expect book_of(made).stories() == shown.stories()
  expect json.try_decode<Anthology>(json.encode(made)) == made
}

test "a book isn't settled if it's over budget, or is no longer the one that was shown" {
  var made = anthology_of([story(1, "Ana", 11)])
  shown = book_of(made)
  made.format.signatures = 1
  expect not settle(edit made, shown) and not settle(edit made, book_of(made))
  expect not made.is_settled()
}

test "a newcomer's shortest goes in before the closing, and votes settle a tie" {
  var made = settled_on([2, 1], [story(1, "Ana", 2, pin: :closing), story(2, "Beto", 2)])
  made.fewest_votes = each(0, 5)
  changed = change(edit made, it => {
    it.add(story(3, "Zoe", 6, votes: 9))
    it.add(story(4, "Zoe", 2, votes: 1))
    it.add(story(5, "Zoe", 2, votes: 2))
    it.add(story(6, "Ana", 1, votes: 9))
  })

  expect ids(changed.brought_in) == [5] and printed(made) == [2, 5, 1]

  // It's then settled like the rest.
  expect change(edit made, it => it.add(story(7, "Zoe", 1, votes: 9))).brought_in == []
  expect printed(made) == [2, 5, 1]
}

test "a left-out story comes back only while its author has no other, and no format swaps it" {
  var made = settled_on(
    [1, 4],
    [
      story(1, "Ana", 2),
      story(2, "Ana", 3, pin: :left_out),
      story(3, "Ana", 4, votes: 9, pin: :left_out),
      story(4, "Beto", 2),
    ],
  )
  expect ids(change(edit made, it => it.remove(1)).brought_in) == [3] and printed(made) == [4, 3]
  expect change(edit made, it => it.format.starts_on_right = false).brought_in == []
  expect ids(change(edit made, it => it.pin(2, :free)).brought_in) == [2]
    and printed(made) == [4, 2]
}

test "a new story doesn't take the place of a deleted one whose id it gets" {
  var made = settled_on([2, 1], [story(1, "Ana", 2), story(2, "Ana", 2)])
  _ = change(edit made, it => it.remove(2))
  _ = change(edit made, it => it.add(story(2, "Ana", 2)))
  expect ids(made.stories) == [1, 2] and printed(made) == [1]
}

test "a released story stays put, unless it's in the way of the rest of its run" {
  (pin, released, order) = each(
    (Pin.opening, 1, [2, 3, 1]),
    (Pin.opening, 2, [1, 3, 2]),
    (Pin.opening, 3, [1, 2, 3]),
    (Pin.sequence(1), 1, [1, 2, 3]),
    (Pin.sequence(1), 2, [1, 3, 2]),
    (Pin.sequence(1), 3, [1, 2, 3]),
    (Pin.closing, 1, [1, 2, 3]),
    (Pin.closing, 2, [2, 1, 3]),
    (Pin.closing, 3, [3, 1, 2]),
  )
  var made = settled_on([1, 2, 3], [1, 2, 3].map(id => story(id, "Ana", 2, pin: pin)))
  expect change(edit made, it => it.pin(released, :free)).brought_in == []
    and printed(made) == order
}

test "no pin can be set or reordered, and reopening keeps them" {
  var made = settled_on(
    [1, 2, 3],
    [
      story(1, "Ana", 2, pin: :opening),
      story(2, "Ana", 2, pin: :opening),
      story(3, "Ana", 2, pin: :closing),
    ],
  )
  before = copy made
  made.pin(2, each(Pin.opening, :kept, :sequence(1), :closing), before: 1)
  made.open_with(3)
  made.close_with(1)
  expect made == before
  made.reopen()
  expect made.stories == before.stories and book_of(made) == propose(made)
}

test "a settled order that was edited by hand opens with every member and every pin" {
  saved = json.encode(
    settled_on(
      [2],
      [
        story(1, "Ana", 2, pin: :opening),
        story(2, "Beto", 2),
        story(3, "Beto", 2, pin: :left_out),
        story(4, "Cora", 2),
      ],
    )
  )
  opened = json.decode<Anthology>(saved.replace(`"settled":[2]`, `"settled":[3,2,9,2]`))
  expect opened.settled == [3, 2, 9, 2] and printed(opened) == [1, 2, 4]
}
