import ./helpers { Sketch, anthology_of, stories_from }
import ./proposal { propose }

test "every remedy that's offered ends the shortfall" (sketches: List<Sketch>) {
  var made = anthology_of(stories_from(sketches[..min(sketches.size, 8)]))
  made.format = Format { signatures: 1, foreword_pages: 2 }
  if propose(made).pages_short() == 0 { return }

  expect not remedies(made).is_empty()
  for remedy in remedies(made) {
    var changed = copy made
    remedy.apply(edit changed)
    expect propose(changed).pages_short() == 0
  }
}
