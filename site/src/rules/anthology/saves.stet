// How an anthology is written to the browser or a file, and put right as it's read back.
part of anthology

// An anthology as the browser or a file has it, which may have been edited by hand.
data Saved {
  title: Text = "",
  workshop: Text = "",
  format: Format = Format {},
  aim: Aim = :votes,
  fewest_votes: Votes = 0,
  seed: Int = 0,
  // With no default, JSON from elsewhere can't pass for an anthology.
  stories: List<Story>,
  settled: List<Int>? = none,
}

pub Saved is Json

pub Anthology is StandIn {
  fn stand_in(self) -> Saved {
    Saved {
      title: @title,
      workshop: @workshop,
      format: @format,
      aim: @aim,
      fewest_votes: @fewest_votes,
      seed: @seed,
      stories: @stories,
      settled: @settled,
    }
  }

  rejection = "must give each story an id of its own"

  // Names are put right, and not refused, so that no work that was saved is lost.
  fn from_stand_in(take saved: Saved) -> Anthology? {
    spec submitted = (old saved).stories
    claim if result is some(opened) { opened.settled == (old saved).settled }
    claim (result is not none) == submitted.all_distinct(it => it.id)
    claim if result is some(opened) {
      opened.stories.size == submitted.size
        and every at, story in opened.stories { is_respelled(story, submitted[at]) }
    }

    Saved { title, workshop, format, aim, fewest_votes, seed, stories, settled } = take saved
    for later, story in stories {
      if stories[..later].any(it => it.id == story.id) { return none }
    }

    Anthology {
      title,
      workshop,
      format,
      aim,
      fewest_votes,
      seed,
      stories: with_one_spelling(stories),
      settled,
    }
  }
}

pub Anthology is Json

// Gives each member's stories the spelling that their first one has.
fn with_one_spelling(stories: [Story]) -> List<Story> {
  claim result.size == stories.size
  claim every at, story in result { is_respelled(story, stories[at]) }
  claim every a in result {
    every b in result {
      if is_same_name(a.author, b.author) { a.author == b.author }
    }
  }

  var spellings = Map<Text, Text>(), respelled = List<Story>()
  for at, story in stories {
    invariant every key, name in spellings { key == name_key(name) and not name.is_blank() }
    invariant respelled.size == at
    invariant every done, it in respelled {
      is_respelled(it, stories[done]) and spellings.get(name_key(it.author)) == it.author
    }

    name = signed_name(story)
    author = spellings.get_or_insert(name_key(name), name)
    respelled.push(Story { ..story, author })
  }

  prove every it in respelled { spellings.get(name_key(it.author)) == it.author }
  prove every a in respelled {
    every b in respelled {
      if name_key(a.author) == name_key(b.author) { a.author == b.author }
    }
  }

  respelled
}

// It's the same story, by the same member.
spec fn is_respelled(story: Story, original: Story) -> Bool {
  story == Story { ..original, author: story.author }
    and not story.author.is_blank()
    and is_same_name(story.author, signed_name(original))
}
