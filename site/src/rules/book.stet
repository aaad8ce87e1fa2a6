// Lays stories out on numbered pages. Only this file can make a Book, so every Book keeps the rules
// that are claimed here.
import ./format { Format }
import ./grid { Grid }
import ./length { length_of }
import ./story { Story }

// A story's `entry` is its position in the contents, and its first page is `part` 0.
pub type Page =
  | half_title
  | title
  | credits
  | contents(part: Size)
  | foreword(part: Size)
  | story(entry: Size, part: Size)
  | blank

pub fn Page.is_front_matter(self) -> Bool {
  self is :half_title | :title | :credits | :contents(_) | :foreword(_)
}

// A line of the table of contents. Pages are numbered from 1, starting with the half title.
pub data Entry { story: Story, first_page: Size, length: Size }

pub fn Entry.page_range(self) -> Text {
  if @length == 1 { "{@first_page}" } else { "{@first_page}–{@first_page + @length - 1}" }
}

// `used_pages` leaves out the blanks at the end, which are only there to complete a signature.
pub type Book {
  pub readonly format: Format,
  pub readonly pages: List<Page>,
  pub readonly contents: List<Entry>,
  pub readonly used_pages: Size,
}
  // The book is made of whole signatures, and has none that it could do without.
  claim @pages.size % @format.signature.pages == 0
  claim @used_pages <= @pages.size < @used_pages + @format.signature.pages
  // Its length depends only on which stories it has, and no blank is there without need.
  claim @used_pages == pages_needed(@contents.map(entry => entry.story), @format)
  claim every page in @pages[@used_pages..] { page is :blank }
  // The contents match the pages, and the pages match the contents.
  claim is_printed_as_listed(@contents, @pages)
  claim is_listed_as_printed(@contents, @pages)
  // The stories are printed in the contents' order, which is the one that the pins are held to.
  claim every at in 1..@contents.size { @contents[at - 1].first_page < @contents[at].first_page }
  // The contents have a page for all of their lines, just after the credits, and no others.
  claim has_contents_pages(@pages, contents_pages(@contents.size, @format))
  // No story is cut to fit.
  claim every entry in @contents { entry.length == length_of(entry.story, @format) }

// The front matter, and then each story, with a blank if the next would otherwise start on the
// left.
pub spec fn pages_needed(stories: [Story], format: Format) -> Int {
  front_pages(stories.size, format) + stories.sum(story => story_pages(story, format))
}

// Two leaves for the titles and the credits, and whole leaves for the contents and for the
// foreword.
pub spec fn front_pages(story_count: Int, format: Format) -> Int {
  contents = max(1, story_count.ceil_div(Grid.of(format).entries_per_page()))
  4 + whole_leaves(contents) + whole_leaves(format.foreword_pages)
}

pub spec fn story_pages(story: Story, format: Format) -> Int {
  length = length_of(story, format)
  if format.starts_on_right { whole_leaves(length) } else { length }
}

spec fn whole_leaves(pages: Int) -> Int {
  if pages % 2 == 0 { pages } else { pages + 1 }
}

// Each story runs unbroken from the page that the contents give for it.
spec fn is_printed_as_listed(contents: [Entry], pages: [Page]) -> Bool {
  every at, entry in contents {
    entry.first_page >= 1
      and entry.first_page - 1 + entry.length <= pages.size
      and every part in 0..entry.length { pages[entry.first_page - 1 + part] == :story(at, part) }
  }
}

// No page of a story is anywhere else.
spec fn is_listed_as_printed(contents: [Entry], pages: [Page]) -> Bool {
  every index, page in pages {
    if page is :story(at, part) {
      at < contents.size
        and part < contents[at].length
        and contents[at].first_page + part == index + 1
    }
  }
}

spec fn has_contents_pages(pages: [Page], count: Int) -> Bool {
  4 + count <= pages.size and every index, page in pages {
    if page is :contents(part) {
      part == index - 4 and part < count
    } else {
      not (4 <= index < 4 + count)
    }
  }
}

pub fn Book.new(stories: [Story], format: Format) -> Book {
  claim result.stories() == stories
  claim result.format == format
  claim result.pages[..front_pages(stories.size, format)] == front_matter(stories.size, format)
  claim if format.starts_on_right {
    every entry in result.contents { entry.first_page % 2 == 1 }
  }

  var pages = front_matter(stories.size, format), contents = List<Entry>()
  for at, story in stories {
    invariant if format.starts_on_right { pages.size % 2 == 0 }
    invariant contents.map(entry => entry.story) == stories[..at]
    invariant has_contents_pages(pages, contents_pages(stories.size, format))
    invariant pages.size
      == front_pages(stories.size, format) + stories[..at].sum(it => story_pages(it, format))

    length = length_of(story, format)
    contents.push(Entry { story, first_page: pages.size + 1, length })
    pages.append(List.filled_by(length, part => Page.story(at, part)))
    if format.starts_on_right { pad(edit pages, 2) }
  }

  used_pages = pages.size
  pad(edit pages, format.signature.pages)
  Book { format, pages, contents, used_pages }
}

// The pages before the first story. The contents, the foreword and that story each start on the
// right, whatever the other stories do.
pub fn front_matter(story_count: Size, format: Format) -> List<Page> {
  claim result.size == front_pages(story_count, format)
  claim result[..4] == [:half_title, :blank, :title, :credits]
  claim result.count(page => page is :foreword(_)) == format.foreword_pages
  claim every page in result { page is not :story(_, _) }
  claim has_contents_pages(result, contents_pages(story_count, format))

  var pages: List<Page> = [:half_title, :blank, :title, :credits]
  pages.append(List.filled_by(contents_pages(story_count, format), part => Page.contents(part)))
  pad(edit pages, 2)
  pages.append(List.filled_by(format.foreword_pages, part => Page.foreword(part)))
  pad(edit pages, 2)
  pages
}

fn contents_pages(story_count: Size, format: Format) -> Size {
  claim result >= 1 and result * Grid.of(format).entries_per_page() >= story_count
  claim result == 1 or (result - 1) * Grid.of(format).entries_per_page() < story_count

  max(1, story_count.ceil_div(Grid.of(format).entries_per_page()))
}

fn pad(edit pages: List<Page>, multiple: Int) {
  require 1 <= multiple <= 32

  pages.grow_by((multiple - pages.size % multiple) % multiple, :blank)
}

// The pages that a story takes from the budget wherever it goes, with any blank that follows it.
pub fn room_for(story: Story, format: Format) -> Int {
  claim result == story_pages(story, format)

  length = length_of(story, format)
  if format.starts_on_right { length + length % 2 } else { length }
}

pub fn Book.stories(self) -> List<Story> { @contents.map(entry => entry.story) }

// The lines of the contents that are printed on one of its pages.
pub fn Book.entries_on(self, part: Size) -> [Entry] {
  claim result.size <= Grid.of(@format).entries_per_page()

  per_page = Grid.of(@format).entries_per_page()
  @contents[min(part * per_page, @contents.size)..min((part + 1) * per_page, @contents.size)]
}

// Reading the contents from page to page gives every story's line once, and in order.
pub proof fn contents_list_every_story(book: Book) {
  claim listed_on(book.pages, book) == book.contents

  listed_so_far(book, book.pages.size)
}

spec fn listed_on(pages: [Page], book: Book) -> [Entry] {
  pages.flat_map(page => if page is :contents(part) { book.entries_on(part) } else { [] })
}

proof fn listed_so_far(book: Book, count: Int) {
  require 0 <= count <= book.pages.size

  spec lines = max(0, count - 4) * Grid.of(book.format).entries_per_page()
  claim listed_on(book.pages[..count], book) == book.contents[..min(lines, book.contents.size)]

  if count > 0 { listed_so_far(book, count - 1) }
}

pub fn Book.signatures(self) -> Int { @pages.size / @format.signature.pages }

// How many more pages the budget would need for this book.
pub fn Book.pages_short(self) -> Size {
  // The workshop is never offered more paper than it can afford without being told.
  claim (result > 0) == (@pages.size > @format.signatures * @format.signature.pages)
  claim if result > 0 {
    @used_pages == @format.signatures * @format.signature.pages + result
  }

  max(0, @used_pages - @format.budget())
}

pub fn Book.votes(self) -> Int { @contents.sum(entry => Int(entry.story.votes)) }

pub data Tally { front_matter: Size, stories: Size, blanks: Size }

// Counts the pages of each kind.
pub fn Book.tally(self) -> Tally {
  claim result.front_matter + result.stories + result.blanks
    == @signatures() * @format.signature.pages

  Tally {
    front_matter: @pages.count(page => page.is_front_matter()),
    stories: @pages.count(page => page is :story(_, _)),
    blanks: @pages.count(page => page is :blank),
  }
}
