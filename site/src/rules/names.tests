import ./helpers { anthology_of, authors, story }

test "a name is one member whatever its capitals, its spaces or the way an accent was typed" {
  var made = anthology_of([story(0, "Inés Paz", 2)])
  typed = each("INÉS PAZ", "Inés\u{a0}Paz", "\tInés \u{2003}Paz\u{a0}", "Ine\u{301}s Paz")
  made.add(story(0, typed, 2))
  expect authors(made) == ["Inés Paz", "Inés Paz"]
}

test "a name is one member whatever invisible marks were copied with it" {
  var made = anthology_of([story(0, "Inés Paz", 2)])
  typed = each(
    "\u{202a}Inés Paz\u{202c}",
    "\u{200e}Inés Paz",
    "Inés \u{200b} Paz",
    "I\u{ad}nés Paz",
    "Inés\u{feff}Paz\u{2060}",
  )
  made.add(story(0, typed, 2))
  expect authors(made) == ["Inés Paz", "Inés Paz"]
}

test "a name with nothing visible in it is no name" {
  expect authors(anthology_of([story(0, "\u{200b} \u{200e}", 2)])) == ["Anónimo 1"]
}

test "names that differ by an accent or a letter are different members" {
  names: List<Text> = ["Inés Paz", "Ines Paz", "Inés Páez", "InésPaz"]
  expect authors(anthology_of(names.map(name => story(0, name, 2)))) == names
}
