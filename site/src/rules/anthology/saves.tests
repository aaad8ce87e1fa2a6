import json
import ../helpers { anthology_of, authors, counted, ids, story }

type Sign = letter | accented | apostrophe | quotation | hyphen
type Way = Int where 0 <= it <= 4

table ways_to_type(sign: Sign) -> List<Text> {
  :letter     => ["a", "A", "\u{200e}a"]
  :accented   => ["á", "Á", "a\u{301}"]
  :apostrophe => ["'", "’", "‘", "´", "`"]
  :quotation  => ["\""]
  :hyphen     => ["-"]
}

fn type_name(signs: [(Sign, Way)]) -> Text {
  "D" + signs.map(((sign, way)) => ways_to_type(sign)[way % ways_to_type(sign).size]).join("")
}

test "a copy's names become one member just if they have the same signs, however they're typed" (
  typed: List<(Sign, Way, Way)>,
  other: List<(Sign, Way)>,
) {
  signs = [typed.map(it => (it.0, it.1)), typed.map(it => (it.0, it.2)), other]
  names = signs.map(it => type_name(it))
  stories = List.filled_by(3, at => story(at + 1, names[at], 2))
  opened = json.decode<Anthology>(json.encode(Saved { stories }))
  third = if other.map(it => it.0) == typed.map(it => it.0) { names[0] } else { names[2] }
  expect opened.stories == [story(1, names[0], 2), story(2, names[0], 2), story(3, third, 2)]
}

test "a saved copy opens with one spelling for each member, and a name on every story" {
  names: List<Text> = ["Ana Ruiz", "ana ruiz", "", " Beto ", "\u{a0}"]
  stories = List.filled_by(names.size, at => story(at + 1, names[at], 2, pin: :kept))
  opened = json.decode<Anthology>(json.encode(Saved { stories }))
  expect authors(opened) == ["Ana Ruiz", "Ana Ruiz", "Anónimo 3", "Beto", "Anónimo 5"]
}

test "a copy that was saved with two members who look alike opens with one, and all her stories" {
  names: List<Text> = ["Ana Ruiz", "\u{200e}Ana Ruiz"]
  stories = List.filled_by(names.size, at => story(at + 1, names[at], 2))
  opened = json.decode<Anthology>(json.encode(Saved { stories }))
  expect opened.stories == [story(1, "Ana Ruiz", 2), story(2, "Ana Ruiz", 2)]
}

test "a saved copy that gives two stories one id is refused" {
  stories = [story(1, "Ana", 2), story(2, "Beto", 2), story(1, "Cora", 2)]
  expect json.try_decode<Anthology>(json.encode(Saved { stories })) is none
}

test "a saved copy with a number out of range is refused" {
  saved = json.encode(anthology_of([story(1, "Ana", 2)]))
  (good, bad) = each(
    (`"words":412`, `"words":0`),
    (`"type_size":22`, `"type_size":27`),
    (`"signatures":6`, `"signatures":0`),
  )
  expect json.try_decode<Anthology>(saved) is not none
  expect json.try_decode<Anthology>(saved.replace(good, bad)) is none
}

test "a saved copy with a proof count out of range is refused" {
  saved = json.encode(anthology_of([counted(story(1, "Ana", 2), 7)]))
  expect json.try_decode<Anthology>(saved) is not none
  expect json.try_decode<Anthology>(saved.replace(`"pages":7`, each(`"pages":0`, `"pages":1000`)))
    is none
}

fn with_the_largest_numbers() -> Anthology {
  largest = Int.max_value()
  stories = [
    Story { ..story(0, "Ana", 2), id: largest, pin: :sequence(largest) },
    story(1, "Beto", 2, pin: :sequence(1)),
  ]
  json.decode<Anthology>(json.encode(Saved { stories }))
}

test "a story can be added to a saved copy that has the largest id" {
  var made = with_the_largest_numbers()
  made.add(story(0, "Cora", 2))
  expect ids(made.stories) == [Int.max_value(), 1, 2]
}

test "a sequence can be started in a saved copy that has the largest number for one" {
  expect with_the_largest_numbers().sequences() == [1, Int.max_value(), 2]
}

test "a copy that leaves out the optional fields opens with their defaults" {
  opened = json.decode<Anthology>(
    `{"title":"Sobremesa","workshop":"Taller","format":{"signatures":2},"aim":"stories","seed":3,"stories":[{"id":7,"title":"Story 7","author":"Ana Ruiz","words":412,"votes":0,"narrator":"first","mood":"comic","pin":{"sequence":2}}]}`
  )
  expect (opened.title, opened.workshop, opened.aim, opened.seed)
    == ("Sobremesa", "Taller", :stories, 3)
  expect opened.format == Format { signatures: 2 } and not opened.is_settled()
  expect opened.fewest_votes == 0
  expect opened.stories == [story(7, "Ana Ruiz", 2, pin: :sequence(2))]
}

test "what's saved reads back the same" (
  stories: List<Story>,
  title: Text,
  workshop: Text,
  format: Format,
  aim: Aim,
  fewest_votes: Votes,
  seed: Int,
) {
  var made = anthology_of(stories)
  (made.title, made.workshop, made.format, made.aim, made.fewest_votes, made.seed) =
    (title, workshop, format, aim, fewest_votes, seed)
  expect json.try_decode<Anthology>(json.encode(made)) == made
}
