// Finds the stories that best fill the budget, with a place for every author and every pin.
import ./book { front_matter, room_for }
import ./format { Format }
import ./grid { Grid }
import ./selection { Aim }
import ./story { Story }

// Scores are compared by their first number, and the second breaks a tie.
type Score = (Int, Int)

// A selection that's still being made. `room` is the pages that its stories take.
data Shortlist { ids: List<Int> = [], room: Int = 0, score: Score = (0, 0) }

fn score_of(story: Story, format: Format, aim: Aim) -> Score {
  pages = Grid.of(format).pages_for(story.words)
  match aim {
    :votes => (story.votes, pages)
    :stories => (1, story.votes)
    :full_pages => (pages, story.votes)
  }
}

// Solves the knapsack problem exactly, one author at a time. Returns no ids if nothing fits.
pub fn search(stories: [Story], authors: [Text], format: Format, aim: Aim) -> List<Int> {
  // The contents grow with the number of stories, so the room that's left depends on that number.
  limits =
    List.filled_by(stories.size + 1, count => format.budget() - front_matter(count, format).size)
  var shortlists: List<Shortlist> = [Shortlist {}]
  for author in authors {
    var without_member = replace(edit shortlists, [])
    for story in stories {
      if story.author != author { continue }
      addition = Shortlist {
        ids: [story.id],
        room: room_for(story, format),
        score: score_of(story, format, aim),
      }

      grown = grow(without_member, addition, limits) + grow(shortlists, addition, limits)
      if story.is_pinned() { (without_member, shortlists) = ([], []) }
      shortlists = unbeaten(shortlists + grown)
    }
  }

  shortlists.max_by(it => (it.score, -it.room))?.ids else []
}

// Makes the addition to each shortlist that has room for it.
fn grow(shortlists: [Shortlist], addition: Shortlist, limits: [Int]) -> List<Shortlist> {
  shortlists.filter_map(it => {
    room = it.room + addition.room
    if room > limits[it.ids.size + addition.ids.size] { return none }
    score = (it.score.0 + addition.score.0, it.score.1 + addition.score.1)
    some(Shortlist { ids: it.ids + addition.ids, room, score })
  })
}

// Drops each shortlist that scores no better than another with as many stories in no more room.
fn unbeaten(take shortlists: List<Shortlist>) -> List<Shortlist> {
  shortlists.sort_by(it => (it.ids.size, it.room, -it.score.0, -it.score.1))
  var kept = List<Shortlist>()
  for next in take shortlists {
    if kept.last() is some(last) and last.ids.size == next.ids.size and last.score >= next.score {
      continue
    }

    kept.push(next)
  }

  kept
}
