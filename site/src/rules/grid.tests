import ./format { Format, TypeSize }

const classic = Grid.of(Format {})

expect classic == Grid { characters: 60, lines: 30 }
expect classic.words_per_page() == 281
expect Grid.of(Format { trim: :pocket, type_size: 26 }) == Grid { characters: 40, lines: 21 }

test "one word too many for a page takes another" {
  // The 22 lines below the heading hold 1,320 characters, which is 206 words.
  expect classic.pages_for(1) == 1
  expect classic.pages_for(206) == 1
  expect classic.pages_for(207) == 2
  expect (classic.lines_on(207, 0), classic.lines_on(207, 1)) == (22, 1)
}

test "a story's pages hold all of its lines, and each holds some" (format: Format, words: Words) {
  grid = Grid.of(format)
  lines = List.filled_by(grid.pages_for(words), part => grid.lines_on(words, part))
  expect lines.sum() == grid.lines_for(words)
  expect lines.all(count => count >= 1)
}

test "larger type never makes a story shorter" (format: Format, other: TypeSize, words: Words) {
  larger = Format { ..format, type_size: max(format.type_size, other) }
  expect Grid.of(larger).pages_for(words) >= Grid.of(format).pages_for(words)
}
