// Turns the editor's anthology into a book. The page shows nothing but what `book_of` returns.
import ./anthology { Anthology }
import ./book { Book }
import ./order { arrange, follows_pins }
import ./search { count_lacking, merit }
import ./selection {
  Goal, could_replace, is_acceptable, lacking_are_alone, respects_left_out, select,
}
import ./settled { is_settled_on, is_sound, settled_order, stays_put }
import ./story { Pin, Story }

// The settled book if there is one, and otherwise the page's own proposal.
pub fn book_of(anthology: Anthology) -> Book {
  claim is_sound(result.stories(), anthology.stories)
  claim result.format == anthology.format
  claim if settled_order(anthology) is some(settled) {
    result.stories() == settled
  } else {
    result == propose(anthology)
  }

  order = settled_order(anthology) else return propose(anthology)
  Book(order, anthology.format)
}

pub fn can_settle(book: Book) -> Bool { not book.contents.is_empty() and book.pages_short() == 0 }

// Returns false, and changes nothing, if `shown` can't be settled or is no longer the book.
pub fn settle(edit anthology: Anthology, shown: Book) -> Bool {
  claim result
    == (shown == book_of(old anthology)
      and shown.contents.size > 0
      and shown.pages.size <= shown.format.budget())
  claim if result {
    is_settled_on(shown.stories(), anthology, old anthology)
  } else {
    identical(anthology, old anthology)
  }

  if not can_settle(shown) or book_of(anthology) != shown { return false }
  proof stays_put(shown.stories(), anthology.stories, anthology.format)
  anthology.settle_on(shown.stories())
  true
}

// If the budget falls short, this is the slimmest book that has every member and every pin.
pub fn propose(anthology: Anthology) -> Book {
  spec printed = result.stories()

  // Every member has a story, and every pinned story is in its place.
  claim every story in anthology.stories {
    any other in printed { other.author == story.author }
  }

  claim every story in anthology.stories {
    if story.pin is :kept | :opening | :sequence(_) | :closing { printed.has(story) }
  }

  claim follows_pins(printed)

  // The opening, the closing and each sequence are printed whole, in the editor's order.
  claim every pin: Pin {
    if pin is :opening | :sequence(_) | :closing {
      printed.filter(it => it.pin == pin) == anthology.stories.filter(it => it.pin == pin)
    }
  }

  // A story that's left out stays out while its author has another.
  claim respects_left_out(printed, anthology.stories)

  // Each story is printed as it was submitted, and at most once.
  claim every story in printed { anthology.stories.has(story) }
  claim printed.all_distinct(it => it.id)

  claim result.format == anthology.format

  // The workshop is never told to pay for more while some other book with every member and every
  // pin would fit. If none would, no such book falls short by less.
  claim every other: Book {
    if other.format == anthology.format and is_acceptable(other.stories(), anthology.stories) {
      result.pages_short() <= other.pages_short()
    }
  }

  // A story with too few votes is printed only if it's pinned, or to give its author a place.
  spec goal = Goal { aim: anthology.aim, fewest_votes: anthology.fewest_votes }
  claim lacking_are_alone(printed, goal)

  // No other book that fits has fewer such stories, so there are none if any can do without them.
  claim every other: Book {
    if other.format == anthology.format
        and other.pages_short() == 0
        and could_replace(other.stories(), printed, anthology.stories) {
      count_lacking(printed, goal) <= count_lacking(other.stories(), goal)
    }
  }

  // Of those that have as few, whichever they are, none does better by the editor's aim.
  claim every other: Book {
    if other.format == anthology.format
        and other.pages_short() == 0
        and could_replace(other.stories(), printed, anthology.stories) {
      merit(other.stories(), anthology.format, goal) <= merit(printed, anthology.format, goal)
    }
  }

  chosen = select(anthology.stories, anthology.format, anthology.goal())
  ordered = arrange(chosen, anthology.seed)
  prove every other: List<Story> {
    if could_replace(other, ordered, anthology.stories) {
      could_replace(other, chosen, anthology.stories)
    }
  }

  Book(ordered, anthology.format)
}

const seeds_to_try = 12

// Looks for a seed that puts the same stories in a different order.
pub fn another_seed(anthology: Anthology) -> Int? {
  chosen = select(anthology.stories, anthology.format, anthology.goal())
  present = arrange(chosen, anthology.seed)
  for step in 1..=seeds_to_try {
    seed = anthology.seed +% step
    if arrange(chosen, seed) != present { return seed }
  }

  none
}
