// Reads submissions from rows that were copied out of a spreadsheet.
import csv
import text_search
import unicode
import ./story { Mood, Narrator, Story, Votes, Words }

pub data Row { line: Int, story: Story }

// `headings` has the line of each row that was taken for the columns' headings.
pub data Sheet { rows: List<Row> = [], headings: List<Int> = [] }

pub data BadRow { line: Int, reason: Text }

const stray_quote = "its quotation marks don’t pair up"

// The workshop's own sheet is likely to be in Spanish. These are written without their accents.
table mood_in_spanish(word: Str) -> Mood? {
  "comico"      => :comic
  "tierno"      => :tender
  "nostalgico"  => :wistful
  "inquietante" => :uncanny
  "tenso"       => :tense
  "sombrio"     => :bleak
  else          => none
}

table narrator_in_spanish(word: Str) -> Narrator? {
  "primera" => :first
  "segunda" => :second
  "tercera" => :third
  "coral"   => :chorus
  else      => none
}

// The columns are title, author, words, votes, narrator and mood.
pub fn read_sheet(text: Str) -> Sheet fails BadRow {
  separator = if text.has('\t') { '\t' } else { csv.guess_separator(text) }
  leniency = csv.Leniency { quotes: :allow_stray, trim_around_quotes: true }
  repaired = csv.repair(text, separator, leniency)
  var rows = csv.reader(repaired, separator), sheet = Sheet {}
  loop {
    has_row = rows.next() catch e { fail BadRow { line: e.line, reason: stray_quote } }
    if not has_row { return sheet }
    if has_run_together(rows.row, separator) {
      fail BadRow { line: rows.line, reason: stray_quote }
    }

    cells = rows.row.map(cell => Text(unicode.trim(cell)))
    if is_heading(cells) {
      sheet.headings.push(rows.line)
    } else if cells.any(cell => not cell.is_empty()) {
      sheet.rows.push(Row { line: rows.line, story: read_story(cells, rows.line) })
    }
  }
}

// A quoted cell may have line breaks, so two stray marks can hide whole stories in one cell.
fn has_run_together(row: [Text], separator: csv.Separator) -> Bool {
  lines = row.join("{Char(separator)}").lines()
  lines.count(line => looks_like_story(line, separator)) > if is_heading(row) { 0 } else { 1 }
}

fn looks_like_story(line: Str, separator: csv.Separator) -> Bool {
  words = line.split(separator).list().map(cell => first_word(cell))
  for at in 1..words.size {
    if read_narrator(words[at - 1]) is not none and read_mood(words[at]) is not none { return true }
  }

  false
}

fn is_heading(cells: [Text]) -> Bool { first_word(cells.get(2) else "") is "words" | "palabras" }

fn read_story(cells: [Text], line: Int) -> Story {
  [title, author, words, votes, narrator, mood, ..] = cells
    else fail BadRow { line, reason: "it needs six columns" }
  if title.is_empty() or author.is_empty() {
    fail BadRow { line, reason: "it needs a title and an author" }
  }

  Story {
    id: 0,
    title,
    author,
    words: Words.of(read_words(words, line))
      else fail BadRow { line, reason: "a story has from 1 to 50000 words" },
    votes: Votes.of(read_votes(votes, line))
      else fail BadRow { line, reason: "a story has from 0 to 9999 votes" },
    narrator: read_narrator(first_word(narrator))
      else fail BadRow { line, reason: "“{narrator}” isn’t one of the narrators" },
    mood: read_mood(first_word(mood))
      else fail BadRow { line, reason: "“{mood}” isn’t one of the moods" },
  }
}

// Thousands may be marked by a point, as they are in Argentina, or by a comma.
fn read_words(cell: Str, line: Int) -> Int {
  marked = cell.replace(",", ".")
  groups = marked.split('.').list()
  is_whole = groups.size == 1
    or (can_lead_thousands(groups[0]) and groups[1..].all(group => group.size == 3))
  if is_whole and groups.join("").to_int() is some(number) { return number }
  fail BadRow { line, reason: "“{cell}” isn’t a whole number" }
}

fn can_lead_thousands(digits: Str) -> Bool { 1 <= digits.size <= 3 and digits[0] is '1'..='9' }

// A sheet may average its votes, and then 7,333 can't be told from thousands.
fn read_votes(cell: Str, line: Int) -> Int {
  if cell.has('.') or cell.has(',') {
    fail BadRow { line, reason: "votes can’t have a point or a comma, as “{cell}” does" }
  }

  cell.to_int() else fail BadRow { line, reason: "“{cell}” isn’t a whole number" }
}

fn read_narrator(word: Str) -> Narrator? { Narrator.from_name(word) else narrator_in_spanish(word) }

fn read_mood(word: Str) -> Mood? { Mood.from_name(word) else mood_in_spanish(word) }

fn first_word(cell: Str) -> Text { text_search.fold(unicode.words(cell).first() else "") }
