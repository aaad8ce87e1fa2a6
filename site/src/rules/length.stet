// A story's printed length, which is its proof count while that applies, and otherwise an estimate.
import ./format { Format }
import ./grid { Grid, heading_lines }
import ./story { ProofCount, ProofPages, Story }

// A count that's entered for the story as it stands, in this format.
pub fn count_at(story: Story, format: Format, pages: ProofPages) -> ProofCount {
  claim length_of(Story { ..story, proof_count: result }, format) == pages

  ProofCount { pages, trim: format.trim, type_size: format.type_size, words: story.words }
}

// This is none if the story has no count, or one that's out of date.
pub fn pages_in_proofs(story: Story, format: Format) -> ProofPages? {
  count = try story.proof_count
  applies =
    count.trim == format.trim and count.type_size == format.type_size and count.words == story.words
  if applies { count.pages } else { none }
}

pub fn is_from_proofs(story: Story, format: Format) -> Bool {
  pages_in_proofs(story, format) is not none
}

pub fn length_of(story: Story, format: Format) -> Size {
  claim result >= 1
  claim if story.proof_count is some(count)
      and (count.trim, count.type_size) == (format.trim, format.type_size)
      and count.words == story.words {
    result == count.pages
  } else {
    result == Grid.of(format).pages_for(story.words)
  }

  if pages_in_proofs(story, format) is some(pages) { return pages }
  Grid.of(format).pages_for(story.words)
}

// How many lines of text to draw on one page of a story, whose first is part 0. A count doesn't say
// where the last page ends, so that's drawn half full.
pub fn lines_on(story: Story, format: Format, part: Size) -> Int {
  // None of its pages looks blank, and none overflows.
  claim if part < length_of(story, format) { result >= 1 }
  claim result <= Grid.of(format).lines - (if part == 0 { heading_lines } else { 0 })

  grid = Grid.of(format)
  pages = pages_in_proofs(story, format) else return grid.lines_on(story.words, part)
  room = if part == 0 { grid.lines - heading_lines } else { Int(grid.lines) }
  if part == pages - 1 { room / 2 } else { room }
}
