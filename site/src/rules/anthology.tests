import json
import ./helpers { anthology_of, counted, ids, story }

fn four() -> Anthology {
  anthology_of(["Ana Ruiz", "Ana Ruiz", "Beto", "Cora"].map(name => story(0, name, 2)))
}

fn authors(made: Anthology) -> List<Text> { made.stories.map(it => it.author) }

test "a name that's typed carelessly is still the same member" {
  var made = four()
  made.add(story(0, " ana  RUIZ ", 2))
  expect (made.stories[4].id, made.stories[4].author) == (5, "Ana Ruiz")
}

test "a name is one member whatever its capitals, its spaces or the way an accent was typed" {
  var made = anthology_of([story(0, "Inés Paz", 2)])
  typed = each("INÉS PAZ", "Inés\u{a0}Paz", "\tInés \u{2003}Paz\u{a0}", "Ine\u{301}s Paz")
  made.add(story(0, typed, 2))
  expect authors(made) == ["Inés Paz", "Inés Paz"]
}

test "a name is one member whatever invisible marks were copied with it" {
  var made = anthology_of([story(0, "Inés Paz", 2)])
  typed = each(
    "\u{202a}Inés Paz\u{202c}",
    "\u{200e}Inés Paz",
    "Inés \u{200b} Paz",
    "I\u{ad}nés Paz",
    "Inés\u{feff}Paz\u{2060}",
  )
  made.add(story(0, typed, 2))
  expect authors(made) == ["Inés Paz", "Inés Paz"]
}

test "a name with nothing visible in it is no name" {
  expect authors(anthology_of([story(0, "\u{200b} \u{200e}", 2)])) == ["Anónimo 1"]
}

test "names that differ by an accent or a letter are different members" {
  names: List<Text> = ["Inés Paz", "Ines Paz", "Inés Páez", "InésPaz"]
  expect authors(anthology_of(names.map(name => story(0, name, 2)))) == names
}

type Sign = letter | accented | apostrophe | quotation | hyphen
type Way = Int where 0 <= it <= 4

table ways_to_type(sign: Sign) -> List<Text> {
  :letter     => ["a", "A", "\u{200e}a"]
  :accented   => ["á", "Á", "a\u{301}"]
  :apostrophe => ["'", "’", "‘", "´", "`"]
  :quotation  => ["\""]
  :hyphen     => ["-"]
}

fn type_name(signs: [(Sign, Way)]) -> Text {
  "D" + signs.map(((sign, way)) => ways_to_type(sign)[way % ways_to_type(sign).size]).join("")
}

test "a copy's names become one member just if they have the same signs, however they're typed" (
  typed: List<(Sign, Way, Way)>,
  other: List<(Sign, Way)>,
) {
  signs = [typed.map(it => (it.0, it.1)), typed.map(it => (it.0, it.2)), other]
  names = signs.map(it => type_name(it))
  stories = List.filled_by(3, at => story(at + 1, names[at], 2))
  opened = json.decode<Anthology>(json.encode(Saved { stories }))
  third = if other.map(it => it.0) == typed.map(it => it.0) { names[0] } else { names[2] }
  expect opened.stories == [story(1, names[0], 2), story(2, names[0], 2), story(3, third, 2)]
}

test "a saved copy opens with one spelling for each member, and a name on every story" {
  names: List<Text> = ["Ana Ruiz", "ana ruiz", "", " Beto ", "\u{a0}"]
  stories = List.filled_by(names.size, at => story(at + 1, names[at], 2, pin: :kept))
  opened = json.decode<Anthology>(json.encode(Saved { stories }))
  expect authors(opened) == ["Ana Ruiz", "Ana Ruiz", "Anónimo 3", "Beto", "Anónimo 5"]
}

test "a copy that was saved with two members who look alike opens with one, and all her stories" {
  names: List<Text> = ["Ana Ruiz", "\u{200e}Ana Ruiz"]
  stories = List.filled_by(names.size, at => story(at + 1, names[at], 2))
  opened = json.decode<Anthology>(json.encode(Saved { stories }))
  expect opened.stories == [story(1, "Ana Ruiz", 2), story(2, "Ana Ruiz", 2)]
}

test "a saved copy that gives two stories one id is refused" {
  stories = [story(1, "Ana", 2), story(2, "Beto", 2), story(1, "Cora", 2)]
  expect json.try_decode<Anthology>(json.encode(Saved { stories })) is none
}

test "a saved copy with a number out of range is refused" {
  saved = json.encode(anthology_of([story(1, "Ana", 2)]))
  (good, bad) = each(
    (`"words":412`, `"words":0`),
    (`"type_size":22`, `"type_size":27`),
    (`"signatures":6`, `"signatures":0`),
  )
  expect json.try_decode<Anthology>(saved) is not none
  expect json.try_decode<Anthology>(saved.replace(good, bad)) is none
}

fn with_the_largest_numbers() -> Anthology {
  largest = Int.max_value()
  stories = [
    Story { ..story(0, "Ana", 2), id: largest, pin: :sequence(largest) },
    story(1, "Beto", 2, pin: :sequence(1)),
  ]
  json.decode<Anthology>(json.encode(Saved { stories }))
}

test "a story can be added to a saved copy that has the largest id" {
  var made = with_the_largest_numbers()
  made.add(story(0, "Cora", 2))
  expect ids(made.stories) == [Int.max_value(), 1, 2]
}

test "a sequence can be started in a saved copy that has the largest number for one" {
  expect with_the_largest_numbers().sequences() == [1, Int.max_value(), 2]
}

test "a copy that leaves out the optional fields opens with their defaults" {
  opened = json.decode<Anthology>(
    `{"title":"Sobremesa","workshop":"Taller","format":{"signatures":2},"aim":"stories","seed":3,"stories":[{"id":7,"title":"Story 7","author":"Ana Ruiz","words":412,"votes":0,"narrator":"first","mood":"comic","pin":{"sequence":2}}]}`
  )
  expect (opened.title, opened.workshop, opened.aim, opened.seed)
    == ("Sobremesa", "Taller", :stories, 3)
  expect opened.format == Format { signatures: 2 } and not opened.is_settled()
  expect opened.fewest_votes == 0
  expect opened.stories == [story(7, "Ana Ruiz", 2, pin: :sequence(2))]
}

test "what's saved reads back the same" (
  stories: List<Story>,
  title: Text,
  workshop: Text,
  format: Format,
  aim: Aim,
  fewest_votes: Votes,
  seed: Int,
) {
  var made = anthology_of(stories)
  (made.title, made.workshop, made.format, made.aim, made.fewest_votes, made.seed) =
    (title, workshop, format, aim, fewest_votes, seed)
  expect json.try_decode<Anthology>(json.encode(made)) == made
}

test "revising a story keeps its pin, and respells its author everywhere" {
  var made = four()
  made.pin(2, :kept)
  expect made.revise(four().stories[1], story(2, "Ana RUIZ ", 3))
  expect made.stories[1] == story(2, "Ana RUIZ", 3, pin: :kept)
  expect made.stories.map(it => it.author) == ["Ana RUIZ", "Ana RUIZ", "Beto", "Cora"]
}

test "a story that passes to another member takes her spelling, however it's typed" {
  var made = four()
  expect made.revise(made.stories[2], story(3, "ana ruiz", 2))
  expect authors(made) == ["Ana Ruiz", "Ana Ruiz", "Ana Ruiz", "Cora"]
}

test "revising a story that has been deleted meanwhile brings it back" {
  var made = four()
  made.remove(3)
  expect made.revise(four().stories[2], story(3, "Beto", 2))
  expect ids(made.stories) == [1, 2, 4, 5]
}

test "a name that's corrected on all a member's stories keeps the rest of the correction" {
  var made = four()
  is_deleted = each(false, true)
  if is_deleted { made.remove(2) }
  expect made.revise_and_rename(four().stories[1], story(2, "Ana Ríos", 5))
  expect authors(made).sorted() == ["Ana Ríos", "Ana Ríos", "Beto", "Cora"]
  expect made.stories[0] == Story { ..four().stories[0], author: "Ana Ríos" }
  expect made.stories[if is_deleted { 3 } else { 1 }].words == story(2, "", 5).words
}

test "a new opener or closer replaces the old one, and the rest of the run stays" {
  var made = four()
  made.open_with(2)
  made.pin(1, :opening)
  expect ids(made.run(:opening)) == [2, 1]
  made.open_with(4)
  made.open_with(4)
  expect ids(made.run(:opening)) == [4, 1]
  made.close_with(3)
  made.close_with(4)
  expect (ids(made.run(:opening)), ids(made.run(:closing))) == ([1], [4])
}

test "a story joins a sequence where it's put" {
  var made = four()
  expect made.sequences() == [1]
  made.pin(3, :sequence(1))
  made.pin(1, :sequence(1))
  made.pin(4, :sequence(1), before: 1)
  expect ids(made.run(:sequence(1))) == [3, 4, 1]
  expect made.sequences() == [1, 2]
}

test "a story goes at the end of a sequence if the one it was put before has left it" {
  var made = four()
  made.pin(2, :sequence(1))
  made.pin(1, :sequence(1), before: 3)
  expect ids(made.run(:sequence(1))) == [2, 1]
}

test "a story is its author's only chance once their others are left out" {
  var made = four()
  expect not made.is_only_chance(made.stories[0])
  made.pin(2, :left_out)
  expect made.is_only_chance(made.stories[0])
}

type Id = Int where 1 <= it <= 4
type Tray = Int where 0 <= it <= 5
type Step = drop(Id, Tray, Id?) | open_with(Id) | close_with(Id) | release

const trays: List<Pin> = [:opening, :closing, :sequence(1), :sequence(2), :kept, :left_out]

test "the pins agree with plain trays of ids" (steps: List<Step>) {
  var made = four(), model = trays.map(_ => List<Int>())
  for step in steps {
    match step {
      :drop(id, tray, before) => {
        made.pin(id, trays[tray], before: before)
        unpin(edit model, id)
        model[tray].insert(model[tray].find_where(it => it == before) else model[tray].size, id)
      }
      :open_with(id) => {
        made.open_with(id)
        if not model[0].is_empty() { _ = model[0].remove(0) }
        unpin(edit model, id)
        model[0].insert(0, id)
      }
      :close_with(id) => {
        made.close_with(id)
        _ = model[1].pop()
        unpin(edit model, id)
        model[1].push(id)
      }
      :release => {
        made.release_pins()
        for tray, pin in trays {
          if pin != :left_out { model[tray].clear() }
        }
      }
    }

    for tray, pin in trays {
      pinned = ids(made.run(pin))
      if pin.is_run() { expect pinned == model[tray] }
      expect pinned.sorted() == model[tray].sorted()
    }
  }
}

fn unpin(edit model: List<List<Int>>, id: Int) {
  for edit tray in model { tray.retain(it => it != id) }
}

test "a correction keeps a proof count, even one that was entered while its form was open" {
  var made = four()
  count = counted(made.stories[2], 7).proof_count
  expect made.set_proof_count(made.stories[2], count)
  expect made.revise(four().stories[2], story(3, "Beto", 4))
  expect made.stories.map(it => it.proof_count) == [none, none, count, none]
}

test "a saved copy with a proof count out of range is refused" {
  saved = json.encode(anthology_of([counted(story(1, "Ana", 2), 7)]))
  expect json.try_decode<Anthology>(saved) is not none
  expect json.try_decode<Anthology>(saved.replace(`"pages":7`, each(`"pages":0`, `"pages":1000`)))
    is none
}
