import ../helpers { authors, counted, four_stories, ids, story }

test "a name that's typed carelessly is still the same member" {
  var made = four_stories()
  made.add(story(0, " ana  RUIZ ", 2))
  expect (made.stories[4].id, made.stories[4].author) == (5, "Ana Ruiz")
}

test "revising a story keeps its pin, and respells its author everywhere" {
  var made = four_stories()
  made.pin(2, :kept)
  expect made.revise(four_stories().stories[1], story(2, "Ana RUIZ ", 3))
  expect made.stories[1] == story(2, "Ana RUIZ", 3, pin: :kept)
  expect made.stories.map(it => it.author) == ["Ana RUIZ", "Ana RUIZ", "Beto", "Cora"]
}

test "a story that passes to another member takes her spelling, however it's typed" {
  var made = four_stories()
  expect made.revise(made.stories[2], story(3, "ana ruiz", 2))
  expect authors(made) == ["Ana Ruiz", "Ana Ruiz", "Ana Ruiz", "Cora"]
}

test "revising a story that has been deleted meanwhile brings it back" {
  var made = four_stories()
  made.remove(3)
  expect made.revise(four_stories().stories[2], story(3, "Beto", 2))
  expect ids(made.stories) == [1, 2, 4, 5]
}

test "a name that's corrected on all a member's stories keeps the rest of the correction" {
  var made = four_stories()
  is_deleted = each(false, true)
  if is_deleted { made.remove(2) }
  expect made.revise_and_rename(four_stories().stories[1], story(2, "Ana Ríos", 5))
  expect authors(made).sorted() == ["Ana Ríos", "Ana Ríos", "Beto", "Cora"]
  expect made.stories[0] == Story { ..four_stories().stories[0], author: "Ana Ríos" }
  expect made.stories[if is_deleted { 3 } else { 1 }].words == story(2, "", 5).words
}

test "a correction keeps a proof count, even one that was entered while its form was open" {
  var made = four_stories()
  count = counted(made.stories[2], 7).proof_count
  expect made.set_proof_count(made.stories[2], count)
  expect made.revise(four_stories().stories[2], story(3, "Beto", 4))
  expect made.stories.map(it => it.proof_count) == [none, none, count, none]
}

test "there are others to rename just for a different author, and a story that's as it was seen" {
  var made = four_stories()
  (anas, betos) = (copy made.stories[0], copy made.stories[2])
  expect ["Zoe", "Beto", "ana  RUIZ", " "].map(it => made.others_to_rename(anas, it))
    == [1, 1, 0, 0]
  expect made.others_to_rename(betos, "Zoe") == 0
  expect made.revise(anas, Story { ..anas, votes: 9 })
  expect made.others_to_rename(anas, "Zoe") == 0
}
