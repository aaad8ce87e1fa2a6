// Adding, correcting and deleting stories.
part of anthology

// Gives the story an id of its own. If its author is already a member, their name keeps the
// spelling that it had, so that "ana ruiz" doesn't get a second place beside "Ana Ruiz".
pub fn Anthology.add(edit self, story: Story) {
  claim @settled == old @settled
  claim @stories.last() is some(added)
    and @stories == old @stories + [added]
    and is_as_entered(added, story, story)

  id = unused_number(@stories.map(it => it.id))
  author = @spelling_of(signed_name(Story { ..story, id }))
  @stories.push(Story { ..story, id, title: tidy(story.title), author })
}

// It has what was typed, is by the member who was named, and has the pin and the count of `was`.
pub spec fn is_as_entered(kept: Story, typed: Story, was: Story) -> Bool {
  name = signed_name(Story { ..typed, id: kept.id })
  (title, pin, proof_count) = (tidy(typed.title), was.pin, was.proof_count)
  kept == Story { ..typed, id: kept.id, title, author: kept.author, pin, proof_count }
    and (kept.author == name or is_same_name(kept.author, name))
}

fn Anthology.spelling_of(self, name: Str) -> Text {
  @stories.first_where(it => is_same_name(it.author, name))?.author else name
}

// Replaces `original`, which is the story as the editor saw it, apart from its id, its pin and its
// proof count. This is also how the spelling of a member's name is put right, so their other
// stories take it too. Returns false, and changes nothing, if the story has changed since.
pub fn Anthology.revise(edit self, original: Story, story: Story) -> Bool {
  claim @settled == old @settled
  claim result == not old @has_changed_since(original)
  claim if (old @stories).has(original) { result }
  claim if not result { identical(self, old self) }

  // The correction takes the original's place, pin and count, and comes last if that was deleted.
  claim every at, was in old @stories {
    if result and was.id == original.id {
      @stories.size == old @stories.size
        and @stories[at].id == was.id
        and is_as_entered(@stories[at], story, was)
    }
  }

  claim if (old @stories).all(it => it.id != original.id) {
    @stories.size == old @stories.size + 1
      and is_as_entered(@stories[@stories.size - 1], story, story)
  }

  // Nothing that she hasn't seen is lost, or passes to another member. A member's name is only
  // respelled from one of their own stories.
  claim every at, was in old @stories {
    if was != Story { ..original, pin: was.pin, proof_count: was.proof_count } {
      @stories.get(at) is some(now)
        and now == Story { ..was, author: now.author }
        and is_same_name(was.author, now.author)
        and (now.author == was.author or is_same_name(was.author, original.author))
    }
  }

  if @has_changed_since(original) { return false }
  at = @position_of(original.id) else {
    @add(story)
    return true
  }

  (id, pin, proof_count) = (original.id, @stories[at].pin, @stories[at].proof_count)
  typed = signed_name(Story { ..story, id })
  author = if is_same_name(typed, original.author) { typed } else { @spelling_of(typed) }
  @stories[at] = Story { ..story, id, title: tidy(story.title), author, pin, proof_count }
  @stories = with_author_renamed(@stories, author, author)
  true
}

// How many more stories `revise_and_rename` would take along, if `seen` were given this author. The
// form offers that just if there are any.
pub fn Anthology.others_to_rename(self, seen: Story, author: Str) -> Size {
  is_different = not unicode.trim(author).is_empty() and not is_same_name(author, seen.author)
  if not is_different or @has_changed_since(seen) { return 0 }
  @stories.count(it => it.id != seen.id and is_same_name(it.author, seen.author))
}

// Revises the story, and gives the rest of its author's the name that it then has. If that's
// another member's, the two become one, with that member's spelling.
pub fn Anthology.revise_and_rename(edit self, original: Story, story: Story) -> Bool {
  claim @settled == old @settled and @format == old @format
  claim result == not old @has_changed_since(original)
  claim if not result { identical(self, old self) }

  claim every edited, seen in old @stories {
    if result and seen.id == original.id {
      is_renamed(@stories, old @stories, edited) and is_as_entered(@stories[edited], story, seen)
    }
  }

  if not @revise(original, story) { return false }

  // A story that had been deleted has come back last.
  author = copy @stories[@position_of(original.id) else @stories.size - 1].author
  @stories = with_author_renamed(@stories, original.author, author)
  true
}

// Gives `author`, spelled just so, to each story by the member whose name is `member`.
fn with_author_renamed(stories: [Story], member: Str, author: Str) -> List<Story> {
  stories.map(it => if is_same_name(it.author, member) { Story { ..it, author } } else { it })
}

// The edited story keeps its id and its pin. Its author's others take its new name, and nothing
// else changes.
pub spec fn is_renamed(now: [Story], was: [Story], edited: Int) -> Bool {
  0 <= edited < was.size and now.size == was.size and every at, story in was {
    author = if story.author == was[edited].author { now[edited].author } else { story.author }
    if at == edited {
      now[at].id == story.id and now[at].pin == story.pin
    } else {
      now[at] == Story { ..story, author }
    }
  }
}

// Whether the story has been corrected since it was seen, or its id has passed to another. An id is
// only unique at one time, since a deletion, an undo or a new anthology frees it.
pub fn Anthology.has_changed_since(self, seen: Story) -> Bool {
  @stories.any(
    it => it.id == seen.id and it != Story { ..seen, pin: it.pin, proof_count: it.proof_count }
  )
}

// If `row_for` gives a pasted row for a story's id, the story takes that row's words, votes,
// narrator and mood, and keeps all else.
pub fn Anthology.take_pasted_details(edit self, row_for: fn(Int) -> Story?) {
  @stories = @stories.map(it => {
    row = row_for(it.id) else it
    Story { ..it, words: row.words, votes: row.votes, narrator: row.narrator, mood: row.mood }
  })
}

// A story has one count, so this replaces any that it had. Returns false, and changes nothing, if
// the story that the editor saw has since been corrected, replaced or deleted.
pub fn Anthology.set_proof_count(edit self, seen: Story, proof_count: ProofCount?) -> Bool {
  claim @settled == old @settled and @stories.size == old @stories.size
  claim result == (old @stories).any(it => is_as_seen(it, seen))
  claim every at, was in old @stories {
    @stories[at] == if is_as_seen(was, seen) { Story { ..was, proof_count } } else { was }
  }

  if @has_changed_since(seen) or @position_of(seen.id) is none { return false }
  @stories = @stories.map(it => if it.id == seen.id { Story { ..it, proof_count } } else { it })
  true
}

// It's the same in all but its pin and its count.
spec fn is_as_seen(story: Story, seen: Story) -> Bool {
  story == Story { ..seen, pin: story.pin, proof_count: story.proof_count }
}

pub fn Anthology.remove(edit self, id: Int) {
  claim @settled == old @settled
  claim @stories == (old @stories).filter(it => it.id != id)

  _ = @stories.remove(@position_of(id) else return)
}
