import ./helpers { anthology_of, ids, story }

fn four() -> Anthology {
  anthology_of(["Ana Ruiz", "Ana Ruiz", "Beto", "Cora"].map(name => story(0, name, 2)))
}

test "a name that's typed carelessly is still the same member" {
  var made = four()
  made.add(story(0, " ana  RUIZ ", 2))
  expect (made.stories[4].id, made.stories[4].author) == (5, "Ana Ruiz")
}

test "revising a story keeps its pin, and respells its author everywhere" {
  var made = four()
  made.pin(2, :kept)
  made.revise(story(2, "Ana RUIZ ", 3))
  expect made.stories[1] == story(2, "Ana RUIZ", 3, pin: :kept)
  expect made.stories.map(it => it.author) == ["Ana RUIZ", "Ana RUIZ", "Beto", "Cora"]
}

test "revising a story that has been deleted meanwhile brings it back" {
  var made = four()
  made.remove(3)
  made.revise(story(3, "Beto", 2))
  expect ids(made.stories) == [1, 2, 4, 5]
}

test "a new opener or closer replaces the old one, and the rest of the run stays" {
  var made = four()
  made.open_with(2)
  made.pin(1, :opening)
  expect ids(made.run(:opening)) == [2, 1]
  made.open_with(4)
  made.open_with(4)
  expect ids(made.run(:opening)) == [4, 1]
  made.close_with(3)
  made.close_with(4)
  expect (ids(made.run(:opening)), ids(made.run(:closing))) == ([1], [4])
}

test "a story joins a sequence where it's put" {
  var made = four()
  expect made.sequences() == [1]
  made.pin(3, :sequence(1))
  made.pin(1, :sequence(1))
  made.pin(4, :sequence(1), before: 1)
  expect ids(made.run(:sequence(1))) == [3, 4, 1]
  expect made.sequences() == [1, 2]
}

test "a story is its author's only chance once their others are left out" {
  var made = four()
  expect not made.is_only_chance(made.stories[0])
  made.pin(2, :left_out)
  expect made.is_only_chance(made.stories[0])
}
