// Chooses the stories. A search proposes the best that fit, and `with_everyone` has the last word,
// so a member's place never depends on the search being right.
import ./book { front_matter, room_for }
import ./format { Format }
import ./grid { Grid }
import ./story { Pin, Story, members }

// What decides between two selections that both give every member a place.
pub table Aim | label: Str {
  votes       | "The most votes"
  stories     | "The most stories"
  full_pages  | "The most pages of stories"
}

// If nothing fits the budget, this returns the selection that goes over it by the least.
pub fn select(stories: [Story], format: Format, aim: Aim) -> List<Story> {
  proved require stories.all_distinct(it => it.id)
  claim result.all_distinct(it => it.id)
  claim every story in stories {
    any chosen in result { chosen.author == story.author }
  }

  claim every story in stories {
    if story.is_pinned() { result.has(story) }
  }

  claim every pin: Pin {
    if pin.is_run() {
      result.filter(it => it.pin == pin) == stories.filter(it => it.pin == pin)
    }
  }

  claim every story in result { stories.has(story) }
  claim every id: Int {
    result.count(it => it.id == id) <= stories.count(it => it.id == id)
  }

  ids = with_everyone(search(stories, format, aim), stories, format)
  stories.filter(story => story.is_pinned() or ids.has(story.id))
}

// Adds the shortest story of each member who has none, either among `ids` or pinned.
fn with_everyone(take ids: List<Int>, stories: [Story], format: Format) -> List<Int> {
  claim every story in stories { has_place(story.author, result, stories) }

  for story in stories {
    if has_place(story.author, ids, stories) { continue }
    ids.push(shortest(candidates(story.author, stories, format), format).id)
  }

  ids
}

fn has_place(author: Str, ids: [Int], stories: [Story]) -> Bool {
  stories.any(story => story.author == author and (story.is_pinned() or ids.has(story.id)))
}

// A member's place comes first, so if all that they wrote is left out, the shortest is let back in.
fn candidates(author: Str, stories: [Story], format: Format) -> List<Story> {
  written = stories.filter(story => story.author == author)
  wanted = written.filter(story => story.pin != :left_out)
  if wanted.is_empty() { [shortest(written, format)] } else { wanted }
}

fn shortest(stories: [Story], format: Format) -> Story {
  stories.min_by(it => (room_for(it, format), -it.votes)) else panic("a member has a story")
}

// Scores are compared by their first number, and the second breaks a tie.
type Score = (Int, Int)

// A selection that's still being made. `room` is the pages that its stories take.
data Shortlist { ids: List<Int> = [], room: Int = 0, score: Score = (0, 0) }

fn score_of(story: Story, format: Format, aim: Aim) -> Score {
  pages = Grid.of(format).pages_for(story.words)
  match aim {
    :votes => (story.votes, pages)
    :stories => (1, story.votes)
    :full_pages => (pages, story.votes)
  }
}

// Solves the knapsack problem exactly, one member at a time. Returns no ids if nothing fits.
fn search(stories: [Story], format: Format, aim: Aim) -> List<Int> {
  // The contents grow with the number of stories, so the room that's left depends on that number.
  limits =
    List.filled_by(stories.size + 1, count => format.budget() - front_matter(count, format).size)
  var shortlists: List<Shortlist> = [Shortlist {}]
  for author in members(stories) {
    var without_member = replace(edit shortlists, [])
    for story in candidates(author, stories, format) {
      addition = Shortlist {
        ids: [story.id],
        room: room_for(story, format),
        score: score_of(story, format, aim),
      }

      grown = grow(without_member, addition, limits) + grow(shortlists, addition, limits)
      if story.is_pinned() { (without_member, shortlists) = ([], []) }
      shortlists = unbeaten(shortlists + grown)
    }
  }

  shortlists.max_by(it => (it.score, -it.room))?.ids else []
}

// Makes the addition to each shortlist that has room for it.
fn grow(shortlists: [Shortlist], addition: Shortlist, limits: [Int]) -> List<Shortlist> {
  shortlists.filter_map(it => {
    room = it.room + addition.room
    if room > limits[it.ids.size + addition.ids.size] { return none }
    score = (it.score.0 + addition.score.0, it.score.1 + addition.score.1)
    some(Shortlist { ids: it.ids + addition.ids, room, score })
  })
}

// Drops each shortlist that scores no better than another with as many stories in no more room.
fn unbeaten(take shortlists: List<Shortlist>) -> List<Shortlist> {
  shortlists.sort_by(it => (it.ids.size, it.room, -it.score.0, -it.score.1))
  var kept = List<Shortlist>()
  for next in take shortlists {
    if kept.last() is some(last) and last.ids.size == next.ids.size and last.score >= next.score {
      continue
    }

    kept.push(next)
  }

  kept
}
