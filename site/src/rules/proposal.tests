import ./format { Format }
import ./helpers { anthology_of, story }

test "a book that just fits isn't short, and one more page is" {
  var made = anthology_of([story(1, "Ana", 6), story(2, "Beto", 4)])
  made.format = Format { signatures: 1 }
  expect (propose(made).pages_short(), propose(made).pages.size) == (0, 16)
  expect made.revise(made.stories[1], story(2, "Beto", 5))
  made.close_with(each(1, 2))
  expect (propose(made).pages_short(), propose(made).pages.size) == (2, 32)
}

test "a few stories don't take signatures that they can't fill" {
  expect propose(anthology_of([story(1, "Ana", 6)])).signatures() == 1
}

test "there's no other order once the pins leave no choice" {
  var made = anthology_of([story(1, "Ana", 2), story(2, "Beto", 2)])
  expect another_seed(made) is not none
  made.open_with(1)
  expect another_seed(made) is none
}

test "another order is looked for among the stories that have enough votes" {
  var made = anthology_of([story(1, "Ana", 2, votes: 1), story(2, "Ana", 2), story(3, "Ana", 2)])
  expect another_seed(made) is not none
  made.fewest_votes = 1
  expect another_seed(made) is none
}
