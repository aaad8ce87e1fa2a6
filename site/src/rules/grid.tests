import ./format { Format, Trim, TypeSize, type_sizes }

const classic = Grid.of(Format {})

expect classic == Grid { characters: 60, lines: 30 }
expect classic.words_per_page() == 281
expect Grid.of(Format { trim: :pocket, type_size: 26 }) == Grid { characters: 40, lines: 21 }

fn grids(trim: Trim) -> List<Grid> {
  type_sizes.map(type_size => Grid.of(Format { trim, type_size }))
}

// Worked out apart from the code, at 0.45 em to a character and 1.35 em to a line, rounded down.
test "the characters to a line and the lines to a page, from 9 to 13 pt" {
  expect grids(:pocket).map(it => it.characters) == [58, 55, 52, 50, 48, 45, 44, 42, 40]
  expect grids(:pocket).map(it => it.lines) == [31, 29, 28, 26, 25, 24, 23, 22, 21]
  expect grids(:classic).map(it => it.characters) == [73, 69, 66, 63, 60, 57, 55, 52, 50]
  expect grids(:classic).map(it => it.lines) == [36, 34, 33, 31, 30, 28, 27, 26, 25]
  expect grids(:large).map(it => it.characters) == [79, 74, 71, 67, 64, 61, 59, 56, 54]
  expect grids(:large).map(it => it.lines) == [42, 40, 38, 36, 35, 33, 32, 30, 29]
}

test "one word too many for a page takes another" {
  // The 22 lines below the heading hold 1,320 characters, which is 206 words.
  expect classic.pages_for(1) == 1
  expect classic.pages_for(206) == 1
  expect classic.pages_for(207) == 2
  expect (classic.lines_on(207, 0), classic.lines_on(207, 1)) == (22, 1)
}

test "a story's pages hold all of its lines, and each holds some" (format: Format, words: Words) {
  grid = Grid.of(format)
  lines = List.filled_by(grid.pages_for(words), part => grid.lines_on(words, part))
  expect lines.sum() == grid.lines_for(words)
  expect lines.all(count => count >= 1)
}

test "larger type never makes a story shorter" (format: Format, other: TypeSize, words: Words) {
  larger = Format { ..format, type_size: max(format.type_size, other) }
  expect Grid.of(larger).pages_for(words) >= Grid.of(format).pages_for(words)
}
