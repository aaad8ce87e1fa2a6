// How labels and messages refer to a story.
must only panic explicitly

import ./anthology { Anthology }
import ./names { is_same_name, name_key }
import ./story { Story }

pub fn pin_name(story: Story, anthology: Anthology) -> Text {
  if anthology.run(:opening).first() == story { return "Opener" }
  if anthology.run(:closing).last() == story { return "Closer" }
  story.pin.label()
}

// The story's author, and its words too if they have another with its title.
pub fn byline(story: Story, anthology: Anthology) -> Text {
  has_twin = anthology.stories.any(
    it => it.id != story.id and it.author == story.author and is_same_name(it.title, story.title)
  )
  if has_twin { "{story.author}, {story.words} words" } else { story.author }
}

// What has to follow the story's title in a label, which is nothing unless another has that title.
pub fn title_suffix(story: Story, anthology: Anthology) -> Text {
  title = name_key(story.title)
  is_shared = anthology.stories.any(it => it.id != story.id and name_key(it.title) == title)
  if is_shared { " ({byline(story, anthology)})" } else { "" }
}

// Why a member's only story can't be left out, or taken out of a settled book.
pub fn has_to_stay(story: Story) -> Text {
  "“{story.title}” has to stay, or {story.author} would have no place."
}
