part of search

// The search's invariant. Each shortlist is a real choice, and for each real choice there's a
// shortlist that's as good.
spec fn stand_for(
  shortlists: [Shortlist],
  done: [Story],
  authors: [Text],
  format: Format,
  goal: Goal,
) -> Bool {
  are_choices(shortlists, done, authors, format, goal) and every chosen: List<Story> {
    if is_choice(chosen, done, authors, format) { is_matched(chosen, shortlists, format, goal) }
  }
}

spec fn are_choices(
  shortlists: [Shortlist],
  done: [Story],
  authors: [Text],
  format: Format,
  goal: Goal,
) -> Bool {
  every it in shortlists {
    adds_up(it, format, goal) and is_choice(it.stories, done, authors, format)
  }
}

spec fn is_matched(chosen: [Story], shortlists: [Shortlist], format: Format, goal: Goal) -> Bool {
  any it in shortlists {
    it.ids.size == chosen.size
      and it.room <= room_of(chosen, format)
      and it.score >= merit(chosen, format, goal)
  }
}

spec fn adds_up(it: Shortlist, format: Format, goal: Goal) -> Bool {
  it.ids == it.stories.map(story => story.id)
    and it.room == room_of(it.stories, format)
    and it.score == merit(it.stories, format, goal)
}

spec fn room_of(chosen: [Story], format: Format) -> Int {
  chosen.sum(story => story_pages(story, format))
}

spec fn are_limits(limits: [Int], format: Format) -> Bool {
  every count, limit in limits { limit == format.budget() - front_pages(count, format) }
}

spec fn is_grown(
  grown: [Shortlist],
  shortlists: [Shortlist],
  addition: Shortlist,
  limits: [Int],
) -> Bool {
  (every it in grown {
    it.ids.size < limits.size
      and it.room <= limits[it.ids.size]
      and any from in shortlists { is_sum(it, from, addition) }
  })
    and every from in shortlists {
      size = from.ids.size + addition.ids.size
      size < limits.size
        and (from.room + addition.room > limits[size]
          or any it in grown { is_sum(it, from, addition) })
    }
}

spec fn is_sum(it: Shortlist, a: Shortlist, b: Shortlist) -> Bool {
  it.ids == a.ids + b.ids
    and it.room == a.room + b.room
    and it.score == (a.score.0 + b.score.0, a.score.1 + b.score.1, a.score.2 + b.score.2)
    and it.stories == a.stories + b.stories
}

spec fn is_thinned(kept: [Shortlist], shortlists: [Shortlist]) -> Bool {
  (every it in kept {
    any from in shortlists { identical(it, from) }
  })
    and every from in shortlists {
      any it in kept {
        it.ids.size == from.ids.size and it.room <= from.room and it.score >= from.score
      }
    }
}

proof fn starts_well(shortlists: [Shortlist], format: Format, goal: Goal) {
  require shortlists.size == if front_pages(0, format) <= format.budget() { 1 } else { 0 }
  require every it in shortlists {
    it.ids.size == 0 and it.stories.size == 0 and it.room == 0 and it.score == (0, 0, 0)
  }

  claim stand_for(shortlists, [], [], format, goal)
}

// A choice without the story is still one, unless the story is pinned.
proof fn passing_over(
  shortlists: [Shortlist],
  story: Story,
  done: [Story],
  authors: [Text],
  format: Format,
  goal: Goal,
) {
  require stand_for(shortlists, done, authors, format, goal)
  claim story.is_pinned() or are_choices(shortlists, done + [story], authors, format, goal)
  claim every chosen: List<Story> {
    if is_choice(chosen, done + [story], authors, format) and not chosen.has(story) {
      not story.is_pinned() and is_matched(chosen, shortlists, format, goal)
    }
  }
}

// The shortlists that have just grown stand for the choices that have the new story.
proof fn growing(
  first: [Shortlist],
  further: [Shortlist],
  without_member: [Shortlist],
  with_member: [Shortlist],
  addition: Shortlist,
  limits: [Int],
  done: [Story],
  placed: [Text],
  format: Format,
  goal: Goal,
) {
  require addition.stories.size == 1 and adds_up(addition, format, goal)

  spec story = addition.stories[0]
  spec authors = placed + [story.author]

  require not placed.has(story.author) and every it in done { it.id != story.id }
  require stand_for(without_member, done, placed, format, goal)
  require stand_for(with_member, done, authors, format, goal)
  require is_grown(first, without_member, addition, limits)
  require is_grown(further, with_member, addition, limits) and are_limits(limits, format)

  claim are_choices(first, done + [story], authors, format, goal)
  claim are_choices(further, done + [story], authors, format, goal)
  claim every chosen: List<Story> {
    if is_choice(chosen, done + [story], authors, format) and chosen.has(story) {
      is_matched(chosen, first, format, goal) or is_matched(chosen, further, format, goal)
    }
  } by {
    spec rest = chosen.filter(it => it != story)
    taking_out(chosen, story, done, placed, format)
    if is_choice(rest, done, placed, format) {
      growing_keeps_up(first, without_member, addition, limits, chosen, rest, format, goal)
    } else {
      growing_keeps_up(further, with_member, addition, limits, chosen, rest, format, goal)
    }
  }

  growing_is_sound(
    first, without_member, addition, limits, story, done, placed, placed, format, goal,
  )
  growing_is_sound(
    further, with_member, addition, limits, story, done, authors, placed, format, goal,
  )
}

proof fn growing_is_sound(
  grown: [Shortlist],
  shortlists: [Shortlist],
  addition: Shortlist,
  limits: [Int],
  story: Story,
  done: [Story],
  authors: [Text],
  placed: [Text],
  format: Format,
  goal: Goal,
) {
  require is_grown(grown, shortlists, addition, limits) and are_limits(limits, format)
  require addition.stories == [story] and adds_up(addition, format, goal)
  require every it in done { it.id != story.id }
  require are_choices(shortlists, done, authors, format, goal)
  require authors == placed or authors == placed + [story.author]
  claim are_choices(grown, done + [story], placed + [story.author], format, goal)

  prove every it in grown {
    every from in shortlists {
      if is_sum(it, from, addition) {
        adds_up(it, format, goal)
          and is_choice(it.stories, done + [story], placed + [story.author], format)
      }
    }
  }
}

// What's left of a choice when its newest story is taken out was a choice before.
proof fn taking_out(chosen: [Story], story: Story, done: [Story], placed: [Text], format: Format) {
  require is_choice(chosen, done + [story], placed + [story.author], format) and chosen.has(story)
  require every it in done { it.id != story.id }

  require not placed.has(story.author)

  spec rest = chosen.filter(it => it != story)
  claim is_permutation(chosen, rest + [story])
  claim is_choice(rest, done, placed, format)
    or is_choice(rest, done, placed + [story.author], format)
}

proof fn growing_keeps_up(
  grown: [Shortlist],
  shortlists: [Shortlist],
  addition: Shortlist,
  limits: [Int],
  chosen: [Story],
  rest: [Story],
  format: Format,
  goal: Goal,
) {
  require is_grown(grown, shortlists, addition, limits) and are_limits(limits, format)
  require adds_up(addition, format, goal) and is_permutation(chosen, rest + addition.stories)
  require pages_needed(chosen, format) <= format.budget()
    and is_matched(rest, shortlists, format, goal)
  claim is_matched(chosen, grown, format, goal)
}

proof fn thinning(
  kept: [Shortlist],
  shortlists: [Shortlist],
  done: [Story],
  authors: [Text],
  format: Format,
  goal: Goal,
) {
  require is_thinned(kept, shortlists) and stand_for(shortlists, done, authors, format, goal)
  claim stand_for(kept, done, authors, format, goal)
}
