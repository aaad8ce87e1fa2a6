part of selection

pub proof fn keeps_order(stories: [Story], is_chosen: fn(Story) -> Bool) {
  require stories.all_distinct(it => it.id)
  require every story in stories { not story.is_pinned() or is_chosen(story) }
  claim is_in_order(stories.filter(is_chosen), stories)
}

// Each story that's needed has a stand-in of its own in any acceptable selection. So that has as
// many lines of contents, and as many pages of stories.
proof fn nothing_is_slimmer(needed: [Story], other: [Story], stories: [Story], format: Format) {
  require is_acceptable(other, stories) and needed.all_distinct(it => it.id)
  require every story in needed {
    stories.has(story) and (story.is_pinned() or is_sole_story(story, stories, format))
  }

  claim pages_needed(needed, format) <= pages_needed(other, format)

  // A pinned story stands in for itself, and any story of a member's for their shortest.
  prove every story in needed {
    any it in other { stands_in_for(it, story, format) }
  }

  adds_up_to_no_more(needed, other, format)
}

spec fn stands_in_for(other: Story, story: Story, format: Format) -> Bool {
  if story.is_pinned() { return other == story }
  other.author == story.author and story_pages(story, format) <= story_pages(other, format)
}

proof fn adds_up_to_no_more(needed: [Story], other: [Story], format: Format) {
  require every story in needed {
    any it in other { stands_in_for(it, story, format) }
  }

  // No two of them can share a stand-in.
  require every later in 0..needed.size {
    every earlier in 0..later {
      (a, b) = (needed[earlier], needed[later])
      a.author != b.author or (a != b and a.is_pinned() and b.is_pinned())
    }
  }

  claim needed.size <= other.size
  claim needed.sum(it => story_pages(it, format)) <= other.sum(it => story_pages(it, format))

  if needed.last() is some(last)
      and other.find_where(it => stands_in_for(it, last, format)) is some(at) {
    adds_up_to_no_more(needed[..needed.size - 1], other.without(at), format)
  }
}

proof fn was_open_to_search(
  other: [Story],
  chosen: [Story],
  stories: [Story],
  authors: [Text],
  format: Format,
) {
  require could_replace(other, chosen, stories) and pages_needed(other, format) <= format.budget()
  require every story in chosen { is_allowed_in(story, stories, format) }
  require every story in stories { authors.has(story.author) }
  require every author in authors { stories.any(it => it.author == author) }
  claim is_choice(other, stories.filter(it => is_allowed_in(it, stories, format)), authors, format)

  prove every story in other { stories.has(story) and is_allowed_in(story, stories, format) }
}

spec fn has_just(chosen: [Story], ids: [Int], stories: [Story], format: Format) -> Bool {
  (every story in chosen {
    stories.has(story) and (story.is_pinned() or ids.has(story.id))
  })
    and every story in stories {
      if ids.has(story.id) and is_allowed_in(story, stories, format) { chosen.has(story) }
    }
}

proof fn is_taken_whole(found: [Story], best: [Story], stories: [Story], format: Format) {
  require stories.all_distinct(it => it.id)
    and found.all_distinct(it => it.id)
    and best.all_distinct(it => it.id)
  require has_just(best, found.map(it => it.id), stories, format)
  require every story in found { stories.has(story) and is_allowed_in(story, stories, format) }

  require every story in stories { not story.is_pinned() or found.has(story) }
  claim is_permutation(best, found)

  prove every story in best { found.has(story) }
}

// If its author had another there, the selection would be better without the story that lacks
// votes.
proof fn none_could_be_spared(chosen: [Story], stories: [Story], format: Format, goal: Goal) {
  require could_replace(chosen, chosen, stories) and pages_needed(chosen, format) <= format.budget()
  require is_best(chosen, stories, format, goal)
  claim lacking_are_alone(chosen, goal)

  prove every at, story in chosen {
    if story.lacks_votes(goal.fewest_votes) {
      not chosen.without(at).any(it => it.author == story.author)
    }
  } by {
    spec rest = chosen.without(at)
    prove follows_the_editor(rest, stories)
    prove pages_needed(rest, format) <= format.budget()
    prove merit(rest, format, goal) > merit(chosen, format, goal)
    prove not could_replace(rest, chosen, stories)
  }
}
