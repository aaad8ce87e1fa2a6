import ../helpers { four_stories, ids }

test "a new opener or closer replaces the old one, and the rest of the run stays" {
  var made = four_stories()
  made.open_with(2)
  made.pin(1, :opening)
  expect ids(made.run(:opening)) == [2, 1]
  made.open_with(4)
  made.open_with(4)
  expect ids(made.run(:opening)) == [4, 1]
  made.close_with(3)
  made.close_with(4)
  expect (ids(made.run(:opening)), ids(made.run(:closing))) == ([1], [4])
}

test "a story joins a sequence where it's put" {
  var made = four_stories()
  expect made.sequences() == [1]
  made.pin(3, :sequence(1))
  made.pin(1, :sequence(1))
  made.pin(4, :sequence(1), before: 1)
  expect ids(made.run(:sequence(1))) == [3, 4, 1]
  expect made.sequences() == [1, 2]
}

test "a story goes at the end of a sequence if the one it was put before has left it" {
  var made = four_stories()
  made.pin(2, :sequence(1))
  made.pin(1, :sequence(1), before: 3)
  expect ids(made.run(:sequence(1))) == [2, 1]
}

test "a story is its author's only chance once their others are left out" {
  var made = four_stories()
  expect not made.is_only_chance(made.stories[0])
  made.pin(2, :left_out)
  expect made.is_only_chance(made.stories[0])
}

type Id = Int where 1 <= it <= 4
type Tray = Int where 0 <= it <= 5
type Step = drop(Id, Tray, Id?) | open_with(Id) | close_with(Id) | release

const trays: List<Pin> = [:opening, :closing, :sequence(1), :sequence(2), :kept, :left_out]

test "the pins agree with plain trays of ids" (steps: List<Step>) {
  var made = four_stories(), model = trays.map(_ => List<Int>())
  for step in steps {
    match step {
      :drop(id, tray, before) => {
        made.pin(id, trays[tray], before: before)
        unpin(edit model, id)
        model[tray].insert(model[tray].find_where(it => it == before) else model[tray].size, id)
      }
      :open_with(id) => {
        made.open_with(id)
        if not model[0].is_empty() { _ = model[0].remove(0) }
        unpin(edit model, id)
        model[0].insert(0, id)
      }
      :close_with(id) => {
        made.close_with(id)
        _ = model[1].pop()
        unpin(edit model, id)
        model[1].push(id)
      }
      :release => {
        made.release_pins()
        for tray, pin in trays {
          if pin != :left_out { model[tray].clear() }
        }
      }
    }

    for tray, pin in trays {
      pinned = ids(made.run(pin))
      if pin.is_run() { expect pinned == model[tray] }
      expect pinned.sorted() == model[tray].sorted()
    }
  }
}

fn unpin(edit model: List<List<Int>>, id: Int) {
  for edit tray in model { tray.retain(it => it != id) }
}
