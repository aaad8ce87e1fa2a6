// The stories of a settled book. Only their ids are kept, so whatever has happened to the
// submissions, or to a file that was edited by hand, is made good here.
import ./anthology { Anthology, is_renamed }
import ./book { story_pages }
import ./format { Format }
import ./order { arrange_like, follows_ids, keeps_pins, position_in }
import ./selection { is_acceptable, is_in_order, keeps_order, respects_left_out, shortest_by }
import ./story { Pin, Story }

part proofs/settled

// This is none if the book isn't settled.
pub fn settled_order(anthology: Anthology) -> List<Story>? {
  claim (result is none) == (anthology.settled is none)
  claim if result is some(order) and anthology.settled is some(kept) {
    is_sound(order, anthology.stories)
      and order == mended(kept, anthology.stories, anthology.format)
  }

  ids = try anthology.settled
  mended(ids, anthology.stories, anthology.format)
}

// What a change returned, and the stories that the rules then had to put in.
pub data Changed<T> { outcome: T, brought_in: List<Story> }

// Makes one whole change, such as a paste of many rows, and only then settles any stories that the
// rules had to put in.
pub fn change<T>(edit anthology: Anthology, make_change: fn(edit Anthology) -> T) -> Changed<T> {
  _ = keep_settled(edit anthology)
  outcome = make_change(edit anthology)
  Changed { outcome, brought_in: keep_settled(edit anthology) }
}

fn keep_settled(edit anthology: Anthology) -> List<Story> {
  // The book that's shown is the one that's kept, and each story that's new to it is returned.
  claim if settled_order(old anthology) is some(shown) and (old anthology).settled is some(was) {
    is_settled_on(shown, anthology, old anthology)
      and result == shown.filter(it => not was.has(it.id))
  } else {
    identical(anthology, old anthology) and result.is_empty()
  }

  ids = copy anthology.settled else return []
  order = mended(ids, anthology.stories, anthology.format)
  proof stays_put(order, anthology.stories, anthology.format)
  anthology.settle_on(order)
  order.filter(it => not ids.has(it.id))
}

// The stories with these ids, changed only as the rules on members, left-out stories and pins need.
pub fn mended(ids: [Int], stories: [Story], format: Format) -> List<Story> {
  proved require stories.all_distinct(it => it.id)
  claim is_sound(result, stories)
  claim loses_none_needlessly(result, ids, stories)
  claim gains_none_needlessly(result, ids, stories, format)

  // A story that enters goes after all that were there, apart from the closing.
  claim every later in 0..result.size {
    every earlier in 0..later {
      (a, b) = (result[earlier], result[later])
      if not ids.has(a.id) and not a.is_pinned() { not ids.has(b.id) or b.pin == :closing }
    }
  }

  // Any of the stories that stay keep their order, so long as the pins hold in it.
  claim every others: List<Story> {
    if others.all(it => result.has(it))
        and is_in_order_of(ids, others)
        and keeps_pins(others, stories) {
      result.filter(it => others.has(it)) == others
    }
  } by {
    keep_their_order(others, result, ids, stories)
  }

  arrange_like(contents_of(ids, stories, format), ids)
}

fn contents_of(ids: [Int], stories: [Story], format: Format) -> List<Story> {
  proved require stories.all_distinct(it => it.id)
  claim is_acceptable(result, stories)
  claim is_in_order(result, stories)
  claim loses_none_needlessly(result, ids, stories)
  claim gains_none_needlessly(result, ids, stories, format)

  staying = those_staying(ids, stories, format)
  proof keeps_order(stories, it => staying.has(it) or is_needed(it, staying, stories, format))
  chosen = stories.filter(it => staying.has(it) or is_needed(it, staying, stories, format))
  prove every story in stories {
    if shortest_by(story.author, stories, format) is some(shortest) {
      chosen.has(shortest) or staying.any(it => it.author == story.author)
    }
  }

  chosen
}

fn those_staying(ids: [Int], stories: [Story], format: Format) -> List<Story> {
  claim every story in result {
    stories.has(story) and (ids.has(story.id) or story.is_pinned())
  }

  claim every story in stories { result.has(story) or not story.is_pinned() }
  claim respects_left_out(result, stories)
  claim loses_none_needlessly(result, ids, stories)

  listed = stories.filter(it => ids.has(it.id) or it.is_pinned())
  listed.filter(it => may_stay(it, listed, stories, format))
}

// A story that came back though it's left out stays until its author has one that isn't. If two
// such authors turn out to be one, the shorter stays.
fn may_stay(story: Story, listed: [Story], stories: [Story], format: Format) -> Bool {
  story.pin != :left_out
    or (stories.all(it => it.author != story.author or it.pin == :left_out)
      and story == shortest_by(story.author, listed, format))
}

fn is_needed(story: Story, staying: [Story], stories: [Story], format: Format) -> Bool {
  claim if result { is_shortest(story, stories, format) }

  staying.all(it => it.author != story.author)
    and story == shortest_by(story.author, stories, format)
}

// What every book has to be: it has every member and every pin, and no story that should stay out.
pub spec fn is_sound(order: [Story], stories: [Story]) -> Bool {
  is_acceptable(order, stories) and order.all_distinct(it => it.id) and keeps_pins(order, stories)
}

// The settled book is now just this, and the submissions and the format are as they were.
pub spec fn is_settled_on(order: [Story], now: Anthology, was: Anthology) -> Bool {
  now.settled is some(ids)
    and ids == order.map(it => it.id)
    and settled_order(now) is some(shown)
    and shown == order
    and now.stories == was.stories
    and now.format == was.format
}

spec fn is_in_order_of(ids: [Int], order: [Story]) -> Bool {
  (every story in order { ids.has(story.id) }) and every later in 0..order.size {
    every earlier in 0..later {
      position_in(ids, order[earlier]) < position_in(ids, order[later])
    }
  }
}

// A story only leaves if it has been deleted, or is left out and its author can do without it.
spec fn loses_none_needlessly(order: [Story], ids: [Int], stories: [Story]) -> Bool {
  every story in stories {
    if ids.has(story.id) and not order.has(story) {
      story.pin == :left_out and any other in stories {
        other != story
          and other.author == story.author
          and (other.pin != :left_out or ids.has(other.id))
      }
    }
  }
}

// A story only enters as a member's one place, and it's their shortest. A pinned story can only be
// missing from a file that was edited by hand.
spec fn gains_none_needlessly(
  order: [Story],
  ids: [Int],
  stories: [Story],
  format: Format,
) -> Bool {
  every story in order {
    ids.has(story.id)
      or story.is_pinned()
      or (is_shortest(story, stories, format)
        and every other in order { other.author != story.author or other == story })
  }
}

// Of its author's that may go in, none takes fewer pages, or as many and has more votes.
spec fn is_shortest(story: Story, stories: [Story], format: Format) -> Bool {
  every other in stories {
    if other.author == story.author and (other.pin != :left_out or story.pin == :left_out) {
      (story_pages(story, format), -story.votes) <= (story_pages(other, format), -other.votes)
    }
  }
}

// A book that breaks no rule is left just as it is, in any format.
pub proof fn stays_put(order: [Story], stories: [Story], format: Format) {
  require stories.all_distinct(it => it.id) and is_sound(order, stories)
  claim mended(order.map(it => it.id), stories, format) == order

  spec ids = order.map(it => it.id)
  spec now = mended(ids, stories, format)
  prove every at, story in order { position_in(ids, story) == at }
  prove every story in stories { ids.has(story.id) == order.has(story) }
  prove every story in order { now.has(story) }
  prove every story in now { order.has(story) }
}

// Unless it joins two members, correcting a name on all their stories leaves a settled book's
// stories just where they were.
pub proof fn renaming_moves_nothing(order: [Story], was: Anthology, now: Anthology, edited: Int) {
  require is_settled_on(order, was, was) and now.settled == was.settled
  require is_renamed(now.stories, was.stories, edited)
  require every other in was.stories {
    other.author == was.stories[edited].author or other.author != now.stories[edited].author
  }

  claim settled_order(now) is some(shown) and shown.map(it => it.id) == order.map(it => it.id)

  counterparts_are_sound(order, was.stories, now.stories)
  stays_put(order.map(it => counterpart(it, was.stories, now.stories)), now.stories, now.format)
}
