import ./anthology { Anthology }
import ./format { Format }
import ./length { count_at }
import ./story { Mood, Narrator, Pin, ProofPages, Story, Votes }

// A story that takes this many pages in the default format, where a page holds 281 words.
pub fn story(
  id: Int,
  author: Str,
  pages: Int,
  votes: Votes = 0,
  narrator: Narrator = :first,
  mood: Mood = :comic,
  pin: Pin = :free,
) -> Story {
  Story { id, title: "Story {id}", author, words: pages * 281 - 150, votes, narrator, mood, pin }
}

// The story with a proof count that was entered in the default format.
pub fn counted(story: Story, pages: ProofPages) -> Story {
  Story { ..story, proof_count: count_at(story, Format {}, pages) }
}

pub fn ids(stories: [Story]) -> List<Int> { stories.map(it => it.id) }

pub fn authors(made: Anthology) -> List<Text> { made.stories.map(it => it.author) }

// The stories get ids from 1.
pub fn anthology_of(stories: [Story]) -> Anthology {
  var made = Anthology()
  for next in stories { made.add(next) }
  made
}

// Two stories by one member, and one each by two others.
pub fn four_stories() -> Anthology {
  anthology_of(["Ana Ruiz", "Ana Ruiz", "Beto", "Cora"].map(name => story(0, name, 2)))
}

pub fn settled_on(order: [Int], stories: [Story]) -> Anthology {
  var made = anthology_of(stories)
  made.settle_on(order.map(id => made.stories[id - 1]))
  made
}

pub type Few = Int where 0 <= it <= 3
type Length = Int where 1 <= it <= 9

// A generated story. There are few authors and sequences, so that stories often share them.
pub data Sketch {
  author: Few,
  pages: Length,
  votes: Few,
  narrator: Narrator,
  mood: Mood,
  pin: Pin?,
  sequence: Few,
  proof_pages: Length?,
}

pub fn stories_from(sketches: [Sketch]) -> List<Story> {
  List.filled_by(sketches.size, id => {
    sketch = sketches[id]
    pin: Pin = if sketch.pin is some(:sequence(_)) {
      :sequence(sketch.sequence)
    } else {
      sketch.pin else :free
    }

    made = story(
      id,
      "Member {sketch.author}",
      sketch.pages,
      votes: sketch.votes,
      narrator: sketch.narrator,
      mood: sketch.mood,
      pin: pin,
    )
    if sketch.proof_pages is some(pages) { counted(made, pages) } else { made }
  })
}
