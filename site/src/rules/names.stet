// When two names, or two titles, count as the same.
must only panic explicitly

import text_search
import unicode
import ./story { Story, members }

pub fn is_same_name(a: Str, b: Str) -> Bool { name_key(a) == name_key(b) }

// It's the same for stories that have the same title and author.
pub fn work_key(story: Story) -> (Text, Text) { (name_key(story.title), name_key(story.author)) }

// What a name or a title is compared by. One that's copied from a chat or a web page can have marks
// in it that don't show, and its apostrophes depend on the keyboard.
pub fn name_key(name: Str) -> Text {
  visible = unicode.split_where(tidy(name), unicode.is_default_ignorable).join("")
  key = unicode.name_key(tidy(visible))
  unicode.split_where(key, mark => mark is '’' | '‘' | '´' | '`').join("'")
}

// Text from a spreadsheet or a word processor often has no-break spaces.
internal fn tidy(text: Str) -> Text { unicode.words(text).join(" ") }

// Nothing says that two unsigned stories are by one person, so each keeps a place of its own.
internal fn signed_name(story: Story) -> Text {
  claim not result.is_blank()

  name = tidy(story.author)
  if name.is_blank() or name_key(name).is_empty() { "Anónimo {story.id}" } else { name }
}

// Groups of members whose names differ only by accents. Each may be one person or several.
pub fn look_alikes(stories: [Story]) -> List<List<Text>> {
  var groups = Map<Text, List<Text>>()
  for name in members(stories) {
    groups.get_or_insert(text_search.fold(name_key(name)), []).push(name)
  }

  groups.values().filter(names => names.size > 1)
}
