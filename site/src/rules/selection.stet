// Chooses the stories. A search proposes the best that fit, and `select` has the last word, so
// the claims on members and pins don't depend on the search being right.
import ./book { front_matter, pages_needed, room_for, story_pages }
import ./format { Format }
import ./search { count_lacking, is_choice, merit, search }
import ./story { Pin, Story, Votes, members }

part proofs/selection

// What decides between two selections that both give every member a place.
pub table Aim | label: Str {
  votes       | "The most votes"
  stories     | "The most stories"
  full_pages  | "The most pages of stories"
}

// What the editor asks of the selection, apart from her pins.
pub data Goal { aim: Aim, fewest_votes: Votes = 0 }

// If nothing fits the budget, this returns the selection that goes over it by the least.
pub fn select(stories: [Story], format: Format, goal: Goal) -> List<Story> {
  proved require stories.all_distinct(it => it.id)
  claim is_acceptable(result, stories)
  claim is_in_order(result, stories)
  claim every other: List<Story> {
    if is_acceptable(other, stories) {
      pages_needed(result, format) <= max(format.budget(), pages_needed(other, format))
    }
  }

  claim lacking_are_alone(result, goal)
  claim is_best(result, stories, format, goal)

  candidates = stories.filter(it => is_allowed_in(it, stories, format))
  authors = members(stories)
  ids = search(candidates, authors, format, goal)
  best = with_pins(ids, stories, format)
  has_everyone = stories.all(story => best.any(it => it.author == story.author))
  is_usable = has_everyone and fits(best, format)

  // If the search found anything, that's taken as it is.
  prove every found: List<Story> {
    if found.map(it => it.id) == ids and is_choice(found, candidates, authors, format) {
      is_usable and merit(best, format, goal) == merit(found, format, goal)
    }
  } by {
    is_taken_whole(found, best, stories, format)
    prove every story in stories { best.any(it => it.author == story.author) }
    prove has_everyone
    prove pages_needed(best, format) == pages_needed(found, format)
  }

  prove every other: List<Story> {
    if is_choice(other, candidates, authors, format) {
      is_usable and merit(other, format, goal) <= merit(best, format, goal)
    }
  }

  chosen = if is_usable { best } else { slimmest(stories, format) }

  // Any selection that could take its place was open to the search.
  prove every other: List<Story> {
    if could_replace(other, chosen, stories) and pages_needed(other, format) <= format.budget() {
      is_choice(other, candidates, authors, format)
    }
  } by {
    was_open_to_search(other, chosen, stories, authors, format)
  }

  prove is_best(chosen, stories, format, goal)
  prove if is_usable { lacking_are_alone(chosen, goal) } by {
    none_could_be_spared(chosen, stories, format, goal)
  }

  chosen
}

pub spec fn is_best(chosen: [Story], stories: [Story], format: Format, goal: Goal) -> Bool {
  every other: List<Story> {
    if could_replace(other, chosen, stories) and pages_needed(other, format) <= format.budget() {
      merit(other, format, goal) <= merit(chosen, format, goal)
    }
  }
}

// Any story in it that has too few votes, and isn't pinned or left out, is its author's only one.
pub spec fn lacking_are_alone(chosen: [Story], goal: Goal) -> Bool {
  every story in chosen {
    if story.pin == :free and story.votes < goal.fewest_votes {
      every other in chosen { other.author != story.author or other == story }
    }
  }
}

// It's acceptable too, has no story twice, and lets no more of those that were left out back in.
pub spec fn could_replace(other: [Story], chosen: [Story], stories: [Story]) -> Bool {
  is_acceptable(other, stories)
    and other.all_distinct(it => it.id)
    and every story in other { story.pin != :left_out or chosen.has(story) }
}

// What any selection has to be, whatever the budget.
pub spec fn is_acceptable(chosen: [Story], stories: [Story]) -> Bool {
  (every story in stories {
    any other in chosen { other.author == story.author }
  }) and follows_the_editor(chosen, stories)
}

// It has only what was submitted, with all that's pinned in and nothing that should stay out.
spec fn follows_the_editor(chosen: [Story], stories: [Story]) -> Bool {
  (every story in chosen { stories.has(story) })
    and (every story in stories {
      if story.pin is :kept | :opening | :sequence(_) | :closing { chosen.has(story) }
    })
    and respects_left_out(chosen, stories)
}

// No story is there twice, and each run is whole and in the order that it had.
pub spec fn is_in_order(chosen: [Story], stories: [Story]) -> Bool {
  chosen.all_distinct(it => it.id) and every pin: Pin {
    if pin.is_run() {
      chosen.filter(it => it.pin == pin) == stories.filter(it => it.pin == pin)
    }
  }
}

// A story that's left out stays out, unless all that its author wrote is left out. Then it's the
// only one of theirs to come back.
pub spec fn respects_left_out(chosen: [Story], stories: [Story]) -> Bool {
  every story in chosen {
    every other in stories {
      if story.pin == :left_out and other.author == story.author {
        other.pin == :left_out and (other == story or not chosen.has(other))
      }
    }
  }
}

fn fits(stories: [Story], format: Format) -> Bool {
  claim result == (pages_needed(stories, format) <= format.budget())

  front_matter(stories.size, format).size + stories.sum(it => room_for(it, format))
    <= format.budget()
}

// The pinned stories, and those among `ids` that are allowed in.
fn with_pins(ids: [Int], stories: [Story], format: Format) -> List<Story> {
  proved require stories.all_distinct(it => it.id)
  claim follows_the_editor(result, stories)
  claim is_in_order(result, stories)
  claim every story in result { is_allowed_in(story, stories, format) }
  claim has_just(result, ids, stories, format)

  proof keeps_order(
    stories,
    it => it.is_pinned() or (ids.has(it.id) and is_allowed_in(it, stories, format)),
  )
  stories.filter(it => it.is_pinned() or (ids.has(it.id) and is_allowed_in(it, stories, format)))
}

// A member's place comes first, so their shortest may go in though it's left out. A story with
// too few votes is allowed too, and the search takes as few of those as it can.
fn is_allowed_in(story: Story, stories: [Story], format: Format) -> Bool {
  story.pin != :left_out or story == shortest_by(story.author, stories, format)
}

// The pinned stories, and one by each member who has none pinned.
fn slimmest(stories: [Story], format: Format) -> List<Story> {
  proved require stories.all_distinct(it => it.id)
  claim is_acceptable(result, stories)
  claim is_in_order(result, stories)
  claim every story in result { story.is_pinned() or is_sole_story(story, stories, format) }
  claim every other: List<Story> {
    if is_acceptable(other, stories) { pages_needed(result, format) <= pages_needed(other, format) }
  } by {
    nothing_is_slimmer(result, other, stories, format)
  }

  proof keeps_order(stories, it => it.is_pinned() or is_sole_story(it, stories, format))
  needed = stories.filter(it => it.is_pinned() or is_sole_story(it, stories, format))
  prove every story in stories {
    if shortest_by(story.author, stories, format) is some(shortest) {
      needed.has(shortest) or stories.any(it => it.author == story.author and it.is_pinned())
    }
  }

  needed
}

// It's the one story that a member with none pinned has in the slimmest book.
fn is_sole_story(story: Story, stories: [Story], format: Format) -> Bool {
  not stories.any(it => it.author == story.author and it.is_pinned())
    and story == shortest_by(story.author, stories, format)
}

// A member's shortest story, which is one that's left out only if all of theirs are.
pub fn shortest_by(author: Str, stories: [Story], format: Format) -> Story? {
  claim (result is none) == stories.all(it => it.author != author)
  claim if result is some(story) { stories.has(story) and story.author == author }
  claim every other in stories {
    if result is some(story) and other.author == author {
      (story.pin != :left_out or other.pin == :left_out)
        and if (story.pin == :left_out) == (other.pin == :left_out) {
          room_for(story, format) <= room_for(other, format)
        }
    }
  }

  // Votes settle a tie.
  claim every other in stories {
    if result is some(story)
        and other.author == author
        and (story.pin == :left_out) == (other.pin == :left_out) {
      room_for(story, format) < room_for(other, format) or story.votes >= other.votes
    }
  }

  written = stories.filter(it => it.author == author)
  written.min_by(it => (it.pin == :left_out, room_for(it, format), -it.votes))
}
