import ./story { Mood, Pin, Story, Votes }

// A story that takes this many pages in the default format, where a page holds 281 words.
pub fn story(
  id: Int,
  author: Str,
  pages: Int,
  votes: Votes = 0,
  mood: Mood = :comic,
  pin: Pin = :free,
) -> Story {
  Story {
    id,
    title: "Story {id}",
    author,
    words: pages * 281 - 150,
    votes,
    narrator: :first,
    mood,
    pin,
  }
}

pub fn ids(stories: [Story]) -> List<Int> { stories.map(it => it.id) }
