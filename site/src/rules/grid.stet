// Estimates a story's printed length from its word count, as a printer casts off a manuscript.
import ./format { Format }
import ./story { Words }

// A story's title and author take the place of this many lines on its first page.
pub const heading_lines = 8

// Book faces average 0.45 em to a character, and are set with lines 1.35 em apart.
const character_width_percent = 45
pub const leading_percent = 135

// A Spanish word and its space take about 5.7 characters. The rest allows for the short lines of
// dialogue and at the ends of paragraphs.
const characters_in_ten_words = 64

type Count = Int where 16 <= it <= 99

// How many characters fit on a line, and how many lines on a page.
pub data Grid { characters: Count, lines: Count }

pub fn Grid.of(format: Format) -> Grid {
  Grid {
    characters: format.trim.text_width * 200 / (format.type_size * character_width_percent),
    lines: format.trim.text_height * 200 / (format.type_size * leading_percent),
  }
}

pub fn Grid.words_per_page(self) -> Int { @characters * @lines * 10 / characters_in_ten_words }

pub fn Grid.lines_for(self, words: Words) -> Size {
  (words * characters_in_ten_words).ceil_div(@characters * 10)
}

pub fn Grid.pages_for(self, words: Words) -> Size {
  // The pages have room for the heading and for every word, and the last of them isn't empty.
  claim (result * @lines - heading_lines) * @characters * 10 >= words * characters_in_ten_words
  claim (result - 1) * @lines < heading_lines + @lines_for(words)
  claim result >= 1

  (heading_lines + @lines_for(words)).ceil_div(@lines)
}

// How many lines of text are on one page of a story, whose first is part 0.
pub fn Grid.lines_on(self, words: Words, part: Size) -> Int {
  claim 0 <= result <= @lines - (if part == 0 { heading_lines } else { 0 })

  @lines_before(words, part + 1) - @lines_before(words, part)
}

fn Grid.lines_before(self, words: Words, part: Int) -> Int {
  (part * @lines - heading_lines).clamp(0, @lines_for(words))
}

// An entry takes a line for its title and three quarters of one for its author. The heading takes
// four.
pub fn Grid.entries_per_page(self) -> Size {
  // That many fit on the page, and one more wouldn't.
  claim result >= 1
  claim 4 * 4 + result * 7 <= @lines * 4 < 4 * 4 + (result + 1) * 7

  (@lines - 4) * 4 / 7
}
