// Chooses the stories. A search proposes the best that fit, and `select` has the last word, so no
// rule depends on the search being right.
import ./book { front_matter, pages_needed, room_for, story_pages }
import ./format { Format }
import ./grid { Grid }
import ./story { Pin, Story, members }

// What decides between two selections that both give every member a place.
pub table Aim | label: Str {
  votes       | "The most votes"
  stories     | "The most stories"
  full_pages  | "The most pages of stories"
}

// If nothing fits the budget, this returns the selection that goes over it by the least.
pub fn select(stories: [Story], format: Format, aim: Aim) -> List<Story> {
  proved require stories.all_distinct(it => it.id)
  claim is_acceptable(result, stories)
  claim is_in_order(result, stories)
  claim every other: List<Story> {
    if is_acceptable(other, stories) {
      pages_needed(result, format) <= max(format.budget(), pages_needed(other, format))
    }
  }

  best = with_pins(search(stories, format, aim), stories, format)
  has_everyone = stories.all(story => best.any(it => it.author == story.author))
  if has_everyone and fits(best, format) { best } else { slimmest(stories, format) }
}

// What any selection has to be, whatever the budget.
pub spec fn is_acceptable(chosen: [Story], stories: [Story]) -> Bool {
  (every story in stories {
    any other in chosen { other.author == story.author }
  }) and follows_the_editor(chosen, stories)
}

// It has only what was submitted, with all that's pinned in and nothing that should stay out.
spec fn follows_the_editor(chosen: [Story], stories: [Story]) -> Bool {
  (every story in chosen { stories.has(story) })
    and (every story in stories {
      if story.pin is :kept | :opening | :sequence(_) | :closing { chosen.has(story) }
    })
    and respects_left_out(chosen, stories)
}

// No story is there twice, and each run is whole and in the order that it had.
spec fn is_in_order(chosen: [Story], stories: [Story]) -> Bool {
  chosen.all_distinct(it => it.id) and every pin: Pin {
    if pin.is_run() {
      chosen.filter(it => it.pin == pin) == stories.filter(it => it.pin == pin)
    }
  }
}

// A story that's left out stays out, unless all that its author wrote is left out. Then it's the
// only one of theirs to come back.
pub spec fn respects_left_out(chosen: [Story], stories: [Story]) -> Bool {
  every story in chosen {
    every other in stories {
      if story.pin == :left_out and other.author == story.author {
        other.pin == :left_out and (other == story or not chosen.has(other))
      }
    }
  }
}

proof fn keeps_order(stories: [Story], is_chosen: fn(Story) -> Bool) {
  require stories.all_distinct(it => it.id)
  require every story in stories { not story.is_pinned() or is_chosen(story) }
  claim is_in_order(stories.filter(is_chosen), stories)
}

fn fits(stories: [Story], format: Format) -> Bool {
  claim result == (pages_needed(stories, format) <= format.budget())

  front_matter(stories.size, format).size + stories.sum(it => room_for(it, format))
    <= format.budget()
}

// The pinned stories, and those among `ids` that are allowed in.
fn with_pins(ids: [Int], stories: [Story], format: Format) -> List<Story> {
  proved require stories.all_distinct(it => it.id)
  claim follows_the_editor(result, stories)
  claim is_in_order(result, stories)

  proof keeps_order(
    stories,
    it => it.is_pinned() or (ids.has(it.id) and is_allowed_in(it, stories, format)),
  )
  stories.filter(it => it.is_pinned() or (ids.has(it.id) and is_allowed_in(it, stories, format)))
}

// A member's place comes first, so if all that they wrote is left out, the shortest is let back in.
fn is_allowed_in(story: Story, stories: [Story], format: Format) -> Bool {
  story.pin != :left_out or story == last_resort(story.author, stories, format)
}

// The pinned stories, and one by each member who has none pinned.
fn slimmest(stories: [Story], format: Format) -> List<Story> {
  proved require stories.all_distinct(it => it.id)
  claim is_acceptable(result, stories)
  claim is_in_order(result, stories)
  claim every other: List<Story> {
    if is_acceptable(other, stories) { pages_needed(result, format) <= pages_needed(other, format) }
  } by {
    nothing_is_slimmer(result, other, stories, format)
  }

  proof keeps_order(stories, it => it.is_pinned() or is_only_place(it, stories, format))
  needed = stories.filter(it => it.is_pinned() or is_only_place(it, stories, format))
  prove every story in stories {
    if last_resort(story.author, stories, format) is some(resort) {
      needed.has(resort) or stories.any(it => it.author == story.author and it.is_pinned())
    }
  }

  needed
}

fn is_only_place(story: Story, stories: [Story], format: Format) -> Bool {
  not stories.any(it => it.author == story.author and it.is_pinned())
    and story == last_resort(story.author, stories, format)
}

// Each story that's needed has a stand-in of its own in any acceptable selection. So that has as
// many lines of contents, and as many pages of stories.
proof fn nothing_is_slimmer(needed: [Story], other: [Story], stories: [Story], format: Format) {
  require is_acceptable(other, stories) and needed.all_distinct(it => it.id)
  require every story in needed {
    stories.has(story) and (story.is_pinned() or is_only_place(story, stories, format))
  }

  claim pages_needed(needed, format) <= pages_needed(other, format)

  prove every story in needed {
    any it in other { stands_in_for(it, story, format) }
  }

  adds_up_to_no_more(needed, other, format)
}

spec fn stands_in_for(other: Story, story: Story, format: Format) -> Bool {
  if story.is_pinned() { return other == story }
  other.author == story.author and story_pages(story, format) <= story_pages(other, format)
}

proof fn adds_up_to_no_more(needed: [Story], other: [Story], format: Format) {
  require every story in needed {
    any it in other { stands_in_for(it, story, format) }
  }

  // No two of them can share a stand-in.
  require every later in 0..needed.size {
    every earlier in 0..later {
      (a, b) = (needed[earlier], needed[later])
      a.author != b.author or (a != b and a.is_pinned() and b.is_pinned())
    }
  }

  claim needed.size <= other.size
  claim needed.sum(it => story_pages(it, format)) <= other.sum(it => story_pages(it, format))

  if needed.last() is some(last)
      and other.find_where(it => stands_in_for(it, last, format)) is some(at) {
    adds_up_to_no_more(needed[..needed.size - 1], other.without(at), format)
  }
}

// A member's shortest story, which is one that's left out only if all of theirs are.
fn last_resort(author: Str, stories: [Story], format: Format) -> Story? {
  claim (result is none) == stories.all(it => it.author != author)
  claim if result is some(story) { stories.has(story) and story.author == author }
  claim every other in stories {
    if result is some(story) and other.author == author {
      (story.pin != :left_out or other.pin == :left_out)
        and if (story.pin == :left_out) == (other.pin == :left_out) {
          room_for(story, format) <= room_for(other, format)
        }
    }
  }

  written = stories.filter(it => it.author == author)
  written.min_by(it => (it.pin == :left_out, room_for(it, format), -it.votes))
}

// Scores are compared by their first number, and the second breaks a tie.
type Score = (Int, Int)

// A selection that's still being made. `room` is the pages that its stories take.
data Shortlist { ids: List<Int> = [], room: Int = 0, score: Score = (0, 0) }

fn score_of(story: Story, format: Format, aim: Aim) -> Score {
  pages = Grid.of(format).pages_for(story.words)
  match aim {
    :votes => (story.votes, pages)
    :stories => (1, story.votes)
    :full_pages => (pages, story.votes)
  }
}

// Solves the knapsack problem exactly, one member at a time. Returns no ids if nothing fits.
fn search(stories: [Story], format: Format, aim: Aim) -> List<Int> {
  // The contents grow with the number of stories, so the room that's left depends on that number.
  limits =
    List.filled_by(stories.size + 1, count => format.budget() - front_matter(count, format).size)
  var shortlists: List<Shortlist> = [Shortlist {}]
  for author in members(stories) {
    var without_member = replace(edit shortlists, [])
    for story in stories {
      if story.author != author or not is_allowed_in(story, stories, format) { continue }
      addition = Shortlist {
        ids: [story.id],
        room: room_for(story, format),
        score: score_of(story, format, aim),
      }

      grown = grow(without_member, addition, limits) + grow(shortlists, addition, limits)
      if story.is_pinned() { (without_member, shortlists) = ([], []) }
      shortlists = unbeaten(shortlists + grown)
    }
  }

  shortlists.max_by(it => (it.score, -it.room))?.ids else []
}

// Makes the addition to each shortlist that has room for it.
fn grow(shortlists: [Shortlist], addition: Shortlist, limits: [Int]) -> List<Shortlist> {
  shortlists.filter_map(it => {
    room = it.room + addition.room
    if room > limits[it.ids.size + addition.ids.size] { return none }
    score = (it.score.0 + addition.score.0, it.score.1 + addition.score.1)
    some(Shortlist { ids: it.ids + addition.ids, room, score })
  })
}

// Drops each shortlist that scores no better than another with as many stories in no more room.
fn unbeaten(take shortlists: List<Shortlist>) -> List<Shortlist> {
  shortlists.sort_by(it => (it.ids.size, it.room, -it.score.0, -it.score.1))
  var kept = List<Shortlist>()
  for next in take shortlists {
    if kept.last() is some(last) and last.ids.size == next.ids.size and last.score >= next.score {
      continue
    }

    kept.push(next)
  }

  kept
}
