part of selection

proof fn keeps_order(stories: [Story], is_chosen: fn(Story) -> Bool) {
  require stories.all_distinct(it => it.id)
  require every story in stories { not story.is_pinned() or is_chosen(story) }
  claim is_in_order(stories.filter(is_chosen), stories)
}

// Each story that's needed has a stand-in of its own in any acceptable selection. So that has as
// many lines of contents, and as many pages of stories.
proof fn nothing_is_slimmer(needed: [Story], other: [Story], stories: [Story], format: Format) {
  require is_acceptable(other, stories) and needed.all_distinct(it => it.id)
  require every story in needed {
    stories.has(story) and (story.is_pinned() or is_only_place(story, stories, format))
  }

  claim pages_needed(needed, format) <= pages_needed(other, format)

  prove every story in needed {
    any it in other { stands_in_for(it, story, format) }
  }

  adds_up_to_no_more(needed, other, format)
}

spec fn stands_in_for(other: Story, story: Story, format: Format) -> Bool {
  if story.is_pinned() { return other == story }
  other.author == story.author and story_pages(story, format) <= story_pages(other, format)
}

proof fn adds_up_to_no_more(needed: [Story], other: [Story], format: Format) {
  require every story in needed {
    any it in other { stands_in_for(it, story, format) }
  }

  // No two of them can share a stand-in.
  require every later in 0..needed.size {
    every earlier in 0..later {
      (a, b) = (needed[earlier], needed[later])
      a.author != b.author or (a != b and a.is_pinned() and b.is_pinned())
    }
  }

  claim needed.size <= other.size
  claim needed.sum(it => story_pages(it, format)) <= other.sum(it => story_pages(it, format))

  if needed.last() is some(last)
      and other.find_where(it => stands_in_for(it, last, format)) is some(at) {
    adds_up_to_no_more(needed[..needed.size - 1], other.without(at), format)
  }
}
