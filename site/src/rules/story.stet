// A submission, as the editor enters it.
import ./format { Trim, TypeSize }

// The upper limits are far beyond any workshop's, and are there to catch a slip of the finger.
pub type Words = Int where 1 <= it <= 50_000, "Enter from 1 to 50,000 words."
pub type Votes = Int where 0 <= it <= 9_999, "Enter from 0 to 9,999 votes."

// `weight` runs from the lightest mood to the heaviest.
pub table Mood | label: Str | weight: Int {
  comic        | "Comic"    | 0
  tender       | "Tender"   | 1
  wistful      | "Wistful"  | 2
  uncanny      | "Uncanny"  | 3
  tense        | "Tense"    | 4
  bleak        | "Bleak"    | 5
}

pub table Narrator | label: Str {
  first            | "First person"
  second           | "Second person"
  third            | "Third person"
  chorus           | "Chorus"
}

// What the editor has decided about a story. Each story has just one pin, so no two can contradict
// each other. Stories that share the opening, the closing or a sequence are a run, and are printed
// together, in the order that they have among the submissions.
pub type Pin = free | kept | opening | sequence(Int) | closing | left_out

pub fn Pin.is_run(self) -> Bool { self is :opening | :sequence(_) | :closing }

pub fn Pin.label(self) -> Text {
  match self {
    :free => "Not pinned"
    :kept => "Kept in"
    :opening => "Opening"
    :sequence(number) => "Sequence {number}"
    :closing => "Closing"
    :left_out => "Left out"
  }
}

pub type ProofPages = Int where 1 <= it <= 999

// The pages that a story took in the printer's proofs, and how it stood when they were entered.
pub data ProofCount { pages: ProofPages, trim: Trim, type_size: TypeSize, words: Words }

pub data Story {
  key id: Int,
  title: Text,
  author: Text,
  words: Words,
  votes: Votes,
  narrator: Narrator,
  mood: Mood,
  pin: Pin = :free,
  proof_count: ProofCount? = none,
}

// Whether the editor has asked for this story to be in the book.
pub fn Story.is_pinned(self) -> Bool { @pin is not (:free | :left_out) }

// Whether its votes count against it. They don't once the editor has pinned it or left it out.
pub fn Story.lacks_votes(self, fewest_votes: Votes) -> Bool {
  @pin == :free and @votes < fewest_votes
}

// Whether its author has a story that's neither left out nor passed over for its votes.
pub fn Story.has_alternative(self, stories: [Story], fewest_votes: Votes) -> Bool {
  stories.any(
    it => it.author == @author and it.pin != :left_out and not it.lacks_votes(fewest_votes)
  )
}

// The workshop's members are the people who have submitted something.
pub fn members(stories: [Story]) -> List<Text> {
  claim result.all_distinct(it => it)
  claim every story in stories { result.has(story.author) }
  claim every name in result {
    any story in stories { story.author == name }
  }

  var names = List<Text>()
  for story in stories {
    if not names.has(story.author) { names.push(story.author) }
  }

  names
}
