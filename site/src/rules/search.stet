// Finds the stories that best fill the budget, with a place for every author and every pin.
import ./book { front_matter, front_pages, pages_needed, room_for, story_pages }
import ./format { Format }
import ./length { length_of }
import ./selection { Goal }
import ./story { Story }

part proofs/search

// Scores are compared by their first number, and each of the others breaks a tie.
type Score = (Int, Int, Int)

// It matters most to have few stories with too few votes. Then comes what the aim asks for the most
// of, and then what breaks a tie.
pub spec fn merit(chosen: [Story], format: Format, goal: Goal) -> (Int, Int, Int) {
  lacking = count_lacking(chosen, goal)
  votes = chosen.sum(story => Int(story.votes))
  pages = chosen.sum(story => Int(length_of(story, format)))
  match goal.aim {
    :votes => (-lacking, votes, pages)
    :stories => (-lacking, chosen.size, votes)
    :full_pages => (-lacking, pages, votes)
  }
}

// The stories that have too few votes, and are neither pinned nor left out.
pub spec fn count_lacking(chosen: [Story], goal: Goal) -> Int {
  chosen.count(story => story.pin == :free and story.votes < goal.fewest_votes)
}

// Some of `stories`, with all the pinned ones, that fit the budget and are by just these authors.
pub spec fn is_choice(chosen: [Story], stories: [Story], authors: [Text], format: Format) -> Bool {
  chosen.all_distinct(it => it.id)
    and (every story in chosen { stories.has(story) and authors.has(story.author) })
    and (every story in stories { not story.is_pinned() or chosen.has(story) })
    and (every author in authors {
      any story in chosen { story.author == author }
    })
    and pages_needed(chosen, format) <= format.budget()
}

// A selection that's still being made. `room` is the pages that its stories take.
data Shortlist {
  ids: List<Int> = [],
  room: Int = 0,
  score: Score = (0, 0, 0),
  stories: ProofOnly<List<Story>> = proof_only([]),
}

fn score_of(story: Story, format: Format, goal: Goal) -> Score {
  penalty = if story.lacks_votes(goal.fewest_votes) { -1 } else { 0 }
  pages = length_of(story, format)
  match goal.aim {
    :votes => (penalty, story.votes, pages)
    :stories => (penalty, 1, story.votes)
    :full_pages => (penalty, pages, story.votes)
  }
}

// Solves the knapsack problem exactly, one author at a time. Returns no ids if nothing fits.
pub fn search(stories: [Story], authors: [Text], format: Format, goal: Goal) -> List<Int> {
  proved require stories.all_distinct(it => it.id) and authors.all_distinct(it => it)
  proved require every story in stories { authors.has(story.author) }

  claim every other: List<Story> {
    if is_choice(other, stories, authors, format) {
      any best: List<Story> {
        best.map(it => it.id) == result
          and is_choice(best, stories, authors, format)
          and merit(other, format, goal) <= merit(best, format, goal)
      }
    }
  }

  // The contents grow with the number of stories, so the room that's left depends on that number.
  limits =
    List.filled_by(stories.size + 1, count => format.budget() - front_matter(count, format).size)
  prove are_limits(limits, format)
  var shortlists: List<Shortlist> = if limits[0] >= 0 { [Shortlist {}] } else { [] }
  spec var done = List<Story>()
  proof starts_well(shortlists, format, goal)
  for placed, author in authors {
    invariant every it in done { stories.has(it) and authors[..placed].has(it.author) }
    invariant every it in stories { done.has(it) or not authors[..placed].has(it.author) }
    invariant stand_for(shortlists, done, authors[..placed], format, goal)

    var without_member = replace(edit shortlists, [])
    prove not authors[..placed].has(author)
    for at, story in stories {
      invariant every it in done {
        stories.has(it)
          and (authors[..placed].has(it.author) or (it.author == author and stories[..at].has(it)))
      }

      invariant every it in stories { done.has(it) or not authors[..placed].has(it.author) }

      // This author's stories are done as far as `at`.
      invariant every it in stories[..at] { done.has(it) or it.author != author }

      // One list stands for the choices that lack this author, and the other for the rest.
      invariant stand_for(without_member, done, authors[..placed], format, goal)
      invariant stand_for(shortlists, done, authors[..placed] + [author], format, goal)

      if story.author != author { continue }
      consider(
        story,
        edit without_member,
        edit shortlists,
        limits,
        format,
        goal,
        proof_only(done),
        proof_only(authors[..placed]),
      )
      spec done += [story]
    }
  }

  prove stand_for(shortlists, stories, authors, format, goal)
  shortlists.max_by(it => (it.score, -it.room))?.ids else []
}

// Updates the shortlists that have nothing by this story's author, and those that have something.
fn consider(
  story: Story,
  edit without_member: List<Shortlist>,
  edit with_member: List<Shortlist>,
  limits: [Int],
  format: Format,
  goal: Goal,
  done: ProofOnly<List<Story>>,
  placed: ProofOnly<List<Text>>,
) {
  proved require are_limits(limits, format)
  proved require not placed.has(story.author) and every it in done { it.id != story.id }
  proved require stand_for(without_member, done, placed, format, goal)
  proved require stand_for(with_member, done, placed + [story.author], format, goal)
  claim stand_for(without_member, done + [story], placed, format, goal)
  claim stand_for(with_member, done + [story], placed + [story.author], format, goal)

  addition = Shortlist {
    ids: [story.id],
    room: room_for(story, format),
    score: score_of(story, format, goal),
    stories: proof_only([story]),
  }

  first = grow(without_member, addition, limits)
  further = grow(with_member, addition, limits)
  proof growing(
    first, further, without_member, with_member, addition, limits, done, placed, format, goal,
  )
  proof passing_over(without_member, story, done, placed, format, goal)
  proof passing_over(with_member, story, done, placed + [story.author], format, goal)

  if story.is_pinned() { (without_member, with_member) = ([], []) }
  all = with_member + first + further
  prove stand_for(all, done + [story], placed + [story.author], format, goal)
  spec before = all
  with_member = unbeaten(all)
  proof thinning(with_member, before, done + [story], placed + [story.author], format, goal)
}

// Makes the addition to each shortlist that has room for it.
fn grow(shortlists: [Shortlist], addition: Shortlist, limits: [Int]) -> List<Shortlist> {
  claim is_grown(result, shortlists, addition, limits)

  var grown = List<Shortlist>()
  for it in shortlists {
    room = it.room + addition.room
    if room > limits[it.ids.size + addition.ids.size] { continue }
    score =
      (it.score.0 + addition.score.0, it.score.1 + addition.score.1, it.score.2 + addition.score.2)
    spec stories = it.stories + addition.stories
    grown.push(Shortlist { ids: it.ids + addition.ids, room, score, stories: proof_only(stories) })
  }

  grown
}

// Drops each shortlist that scores no better than another with as many stories in no more room.
fn unbeaten(take shortlists: List<Shortlist>) -> List<Shortlist> {
  claim is_thinned(result, old shortlists)

  shortlists.sort_by(it => (it.ids.size, it.room, -it.score.0, -it.score.1, -it.score.2))
  spec sorted = shortlists
  var kept = List<Shortlist>()
  for at, next in take shortlists {
    invariant is_thinned(kept, sorted[..at])

    if kept.last() is some(last) and last.ids.size == next.ids.size and last.score >= next.score {
      continue
    }

    kept.push(next)
  }

  kept
}
