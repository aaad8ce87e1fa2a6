import ./helpers { Sketch, ids, stories_from, story }
import ./story as kinds { Mood }

test "pins hold even where they put like next to like" (seed: Int) {
  stories = [
    story(1, "Ana", 2, pin: :closing),
    story(2, "Ana", 2, pin: :sequence(1)),
    story(3, "Ana", 2, pin: :opening),
    story(4, "Ana", 2, pin: :sequence(1)),
    story(5, "Ana", 2, pin: :opening),
  ]
  expect ids(arrange(stories, seed)) == [3, 5, 2, 4, 1]
}

test "two moods take turns when that's the only way to keep them apart" (seed: Int) {
  stories =
    List.filled_by(9, id => story(id, "Member {id}", 2, mood: if id < 5 { :bleak } else { :comic }))
  for at, placed in arrange(stories, seed) { expect (placed.mood == :bleak) == (at % 2 == 0) }
}

test "an author's stories are kept apart" (seed: Int) {
  stories = [story(1, "Ana", 2), story(2, "Ana", 2, mood: :bleak), story(3, "Beto", 2)]
  expect arrange(stories, seed)[1].author == "Beto"
}

test "a book too long for brute force has no author or mood twice in a row" (seed: Int) {
  // As submitted, each author's two stories are together, and so are each mood's three.
  stories = List.filled_by(18, id => story(id, "Member {id / 2}", 2, mood: Mood.all[id / 3]))
  arranged = arrange(stories, seed)
  for at in 1..arranged.size {
    (a, b) = (arranged[at - 1], arranged[at])
    expect a.author != b.author and a.mood != b.mood
  }
}

test "a long book that's half bleak has no author or mood twice in a row" {
  // Only an order in which every other story is bleak will do. As submitted, those come first.
  stories = List.filled_by(31, id => {
    mood = if id < 16 { Mood.bleak } else { Mood.all[id % 5] }
    story(id, "Member {id % 11}", 2, mood: mood)
  })

  arranged = arrange(stories, each(0..10))
  for at in 1..arranged.size {
    (a, b) = (arranged[at - 1], arranged[at])
    expect a.author != b.author and a.mood != b.mood
  }
}

test "another seed gives another order" {
  stories = List.filled_by(8, id => story(id, "Member {id}", 2))
  expect arrange(stories, 1) != arrange(stories, 2)
}

test "no order of a few stories has fewer echoes" (sketches: List<Sketch>, seed: Int) {
  stories = stories_from(sketches.first_items(5)).map(it => Story { ..it, pin: :free })
  expect echoes(arrange(stories, seed)) == orders(stories).map(it => echoes(it)).min()
}

test "no order that keeps the pins has fewer echoes" (sketches: List<Sketch>, seed: Int) {
  stories = stories_from(sketches.first_items(6))
  allowed = orders(stories).filter(it => keeps_pins(it, stories))
  arranged = arrange(stories, seed)
  expect allowed.has(arranged)
  expect echoes(arranged) == allowed.map(it => echoes(it)).min()
}

// Each run is in one piece and in its first order, and the opening and the closing are at the ends.
fn keeps_pins(order: [Story], stories: [Story]) -> Bool {
  stories.all(story => {
    run = stories.filter(it => it.pin == story.pin)
    start = match story.pin {
      :opening => 0
      :closing => order.size - run.size
      :sequence(_) => order.find_where(it => it.pin == story.pin) else return false
      else => return true
    }

    order[start..start + run.size] == run
  })
}

fn orders(stories: [Story]) -> List<List<Story>> {
  first = stories.first() else return [[]]
  orders(stories[1..])
    .flat_map(rest => List.filled_by(stories.size, at => rest[..at] + [first] + rest[at..]))
}

fn echoes(stories: [Story]) -> Int {
  var total = 0
  for at in 1..stories.size {
    (a, b) = (stories[at - 1], stories[at])
    if a.author == b.author { total += 16 }
    if a.narrator == b.narrator { total += 1 }
    total += [12, 2, 0, 0, 0, 0][(Int(a.mood) - Int(b.mood)).abs()]
  }

  total
}

test "the search gets past an order in which any one exchange joins an author's stories" {
  stories = [
    story(0, "Beto", 1, mood: :uncanny),
    story(1, "Ana", 1, mood: :wistful),
    story(2, "Beto", 1, mood: :tender),
    story(3, "Beto", 1, mood: :bleak),
    story(4, "Ana", 1, mood: :tender),
  ]

  // One pair has similar moods, and all four pairs share their narrator.
  expect echoes(arrange(stories, each(0..50))) == 2 + 4
}

test "narrators take turns when nothing else decides" (seed: Int) {
  stories = [story(1, "Ana", 2), story(2, "Beto", 2), story(3, "Cora", 2, narrator: :third)]
  expect arrange(stories, seed)[1].author == "Cora"
}
