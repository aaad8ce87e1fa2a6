// The book at every type size, so that they can be compared without trying each in turn.
import fields
import extra/data_table { column }
import ../desk
import ../rules/advice { trial }
import ../rules/book { Book }
import ../rules/format { Format, TypeSize, points, type_sizes }
import ../rules/grid { Grid }

data Row {
  size: TypeSize,
  words_per_page: Int,
  stories: Int,
  votes: Int,
  blanks: Int,
  pages_short: Int,
  pages_spare: Int,
  gained: List<Text>,
  lost: List<Text>,
}

pub Row is fields.Fields

live columns = [
  column("size", "Type size", width: 120),
  column("words_per_page", "Words a page", width: 130),
  column("stories", "Stories", width: 90),
  column("votes", "Votes", width: 80),
  column("blanks", "Blanks", width: 90),
  column(
    "difference",
    if desk.is_settled { "The settled book" } else { "Compared with now" },
    cell_class: "wrap",
    has_data: false,
  ),
]

fn row_for(size: TypeSize) -> Row {
  tried = trial(desk.current, Format { ..desk.current.format, type_size: size })
  Row {
    size,
    words_per_page: Grid.of(tried.format).words_per_page(),
    stories: tried.contents.size,
    votes: tried.votes(),
    blanks: tried.tally().blanks,
    pages_short: tried.pages_short(),
    pages_spare: tried.format.budget() - tried.used_pages,
    gained: titles_only_in(tried, desk.book),
    lost: titles_only_in(desk.book, tried),
  }
}

fn titles_only_in(one: Book, other: Book) -> List<Text> {
  others = other.stories()
  one.stories().filter(it => not others.has(it)).map(it => it.title)
}

pub view SizeTable() {
  live rows = type_sizes.map(size => row_for(size))
  live table = data_table.table(@rows, row => "{row.size}", @columns)

  <data_table.Table table={@table} label="The book at each type size" class="sizes">
    view cell(row, field) {
      match field {
        "size" => <SizeButton size={row.size}/>
        "difference" => <Difference row={row}/>
        else => "{@table.cell_text(row, field)}"
      }
    }
  </data_table.Table>
}

view SizeButton(size: TypeSize) {
  <button
    class="specimen"
    style.font-size="{F64(size) / 2.0}pt"
    aria-pressed={size == desk.current.format.type_size}
    on.click={desk.change(it => it.format.type_size = size)}
  >
    {points(size)}
  </button>
}

view Difference(row: Row) {
  <div class="difference">
    if row.pages_short > 0 {
      <p><b class="danger">"{row.pages_short.with_noun("page", "pages")} over budget"</b></p>
    } else if desk.is_settled {
      <p>
        if row.pages_spare == 0 {
          "Exactly full"
        } else {
          "{row.pages_spare.with_noun("page", "pages")} under budget"
        }
      </p>
    } else if row.size == desk.current.format.type_size {
      <p><b>"The book as it stands"</b></p>
    } else if row.gained.is_empty() and row.lost.is_empty() {
      <p class="muted">"The same stories"</p>
    } else {
      if not row.gained.is_empty() {
        <p><b class="success">"Gains "</b>{row.gained.join(" · ")}</p>
      }
      if not row.lost.is_empty() {
        <p><b class="danger">"Loses "</b>{row.lost.join(" · ")}</p>
      }
    }
  </div>
}
