const bondi = Story {
  id: 0,
  title: "Bondi, 3 a.m.",
  author: "Zoe Paz",
  words: 1500,
  votes: 4,
  narrator: :third,
  mood: :bleak,
}

fn read_stories(text: Str) -> List<Story> { read_sheet(text).rows.map(it => it.story) }

test "rows are read in English or Spanish, whatever separates their cells" {
  expect read_stories("Bondi, 3 a.m.\t Zoe Paz \t1,500\t4\tThird person\tBleak\n\t\t\n") == [bondi]
  expect read_stories(`"Bondi, 3 a.m.",Zoe Paz,1500,4,third,bleak`) == [bondi]
  headings = "Título;Autora;Palabras;Votos;Narrador;Tono"
  expect read_stories("{headings}\r\nBondi, 3 a.m.;Zoe Paz;1.500;4;Tercera persona;Sombrío")
    == [bondi]
  expect read_stories("") == []
}

test "a title may begin with a quotation" {
  expect read_stories("\"Che\" y otros\tZoe Paz\t1500\t4\tthird\tbleak")
    == [Story { ..bondi, title: "\"Che\" y otros" }]
}

test "a quoted cell may follow a space, as the cells do in the form's own example" {
  expect read_stories(`"Bondi, 3 a.m.", "Paz, Zoe", 1500, 4, third, bleak`)
    == [Story { ..bondi, author: "Paz, Zoe" }]
}

test "an empty cell beside a quoted one keeps its column" {
  expect read_stories("\"Bondi\"\t\t\"Zoe Paz\"\t1500\t4\tthird\tbleak") fails BadRow { .. }
}

test "a narrator may have a no-break space" {
  expect read_stories("Bondi, 3 a.m.\tZoe Paz\t1500\t4\tTercera\u{a0}persona\tbleak") == [bondi]
}

fn complaint(row: Str) -> Text {
  _ = read_stories("A,B,1,0,first,comic\n{row}") catch e { return "{e.line}: {e.reason}" }
  "none"
}

test "a row that can't be read is named, with the reason" {
  expect complaint("A,B,1") == "2: it needs six columns"
  expect complaint("A, ,1,0,first,comic") == "2: it needs a title and an author"
  expect complaint("A,B,1.5,0,first,comic") == "2: “1.5” isn’t a whole number"
  expect complaint("A,B,1,1.000,first,comic")
    == "2: votes can’t have a point or a comma, as “1.000” does"
  expect complaint("A,B,1,many,first,comic") == "2: “many” isn’t a whole number"
  expect complaint("A,B,,0,first,comic") == "2: “” isn’t a whole number"
  expect complaint("A,B,0,0,first,comic") == "2: a story has from 1 to 50000 words"
  expect complaint("A,B,1,-1,first,comic") == "2: a story has from 0 to 9999 votes"
  expect complaint("A,B,1,0,fourth,comic") == "2: “fourth” isn’t one of the narrators"
  expect complaint("A,B,1,0,first,glum") == "2: “glum” isn’t one of the moods"
  expect complaint(`"A,B,1,0,first,comic`) == "2: its quotation marks don’t pair up"
}

test "a stray quotation mark doesn't make one story of two rows" {
  expect complaint("\"Che y otros,Ana,100,1,first,comic\nDisco de 12\",Beto,100,1,first,comic")
    == "2: its quotation marks don’t pair up"
}

table Scribble | text: Str {
  plain        | "Bondi"
  opening      | "\"Che y otros"
  closing      | "Disco de 12\""
  quoted       | "\"Ella\""
  led_by_quote | "\"Che\" y otros"
}

// A spreadsheet copies such titles and notes as they are, and a person types them so too.
test "every row's author is read, or else the rows are refused" (rows: List<(Scribble, Scribble)>) {
  separator = each("\t", ",", ";")
  few = rows.first_items(4)
  authors = List.filled_by(few.size, at => "Member {at}")
  lines = List.filled_by(few.size, at => {
    (title, note) = few[at]
    [title.text, authors[at], "100", "1", "first", "comic", note.text].join(separator)
  })

  read = read_stories(lines.join("\n")) catch _ {
    expect few.any(row => row != (:plain, :plain))
    return
  }

  expect read.map(it => it.author) == authors
}

test "a quoted title or note may still run over two lines" {
  expect read_stories("\"Uno,\ndos\",Ana,100,1,first,comic,\"Leído,\nvotado\"").map(it => it.title)
    == ["Uno,\ndos"]
}

test "a row has the number of the line that it starts on" {
  text = "A,B,Words,C,D,E\n\"Uno,\ndos\",Ana,100,1,first,comic\n\n,,\nTres,Ana,100,1,first,comic"
  expect read_sheet(text).rows.map(it => it.line) == [2, 6] and read_sheet(text).headings == [1]
}

test "any text is either read or refused" (row: Text) { expect not complaint(row).is_empty() }

// Every run of up to five of these digits, which are enough to tell a leading 0 from the rest.
fn runs_of_digits() -> List<Text> {
  var runs: List<Text> = [""]
  for size in 0..5 {
    runs.append(runs.filter(it => it.size == size).flat_map(it => ["{it}0", "{it}1"]))
  }

  runs
}

fn read_numbers(words: Str, votes: Str) -> (Int, Int)? {
  read = read_stories("A\tB\t1\t0\tfirst\tcomic\nA\tB\t{words}\t{votes}\tfirst\tcomic") catch e {
    expect e.line == 2
    return none
  }

  (read[1].words, read[1].votes)
}

test "a cell with a mark is never votes, and is words just if that's how their number is written" {
  (sign, mark) = (each("", "+"), each(".", ","))
  thousands = List.filled_by(49_001, at => 1_000 + at)
  written = Map.of(thousands, it => (it.with_commas().replace(",", mark), it))
  for whole in runs_of_digits() {
    for rest in runs_of_digits() + ["000{mark}000", "001{mark}000"] {
      cell = "{sign}{whole}{mark}{rest}"
      expect read_numbers("1", cell) is none
      expect read_numbers(cell, "0")?.0 == written.get(cell)
    }
  }
}
