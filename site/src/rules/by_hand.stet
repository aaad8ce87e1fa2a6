// The changes that the editor makes to a settled book by hand, and why one may be refused.
import ./anthology { Anthology }
import ./order { follows_pins, keeps_pins }
import ./selection { is_acceptable }
import ./settled { is_settled_on, is_sound, mended, settled_order, stays_put }
import ./story { Pin, Story }
import ./wording { has_to_stay }

part proofs/by_hand

// It's `overtaken` if another tab has reopened the book, or removed a story that's named.
pub type Refusal =
  | overtaken
  | left_out(Story)
  | only_story(Story)
  | pinned(Story)
  | ahead_of_opening(Story)
  | after_closing(Story)
  | inside_run(Story, Story)

pub fn Refusal.reason(self) -> Text {
  match self {
    :overtaken => "Another tab has just changed the book, so nothing was done."
    :left_out(story) => "“{story.title}” is left out. Unpin it before you put it in."
    :only_story(story) => has_to_stay(story)
    :pinned(story) => "“{story.title}” is pinned ({story.pin.label()}). Unpin it first."
    :ahead_of_opening(first) =>
      "“{first.title}” is pinned to open the book, so nothing can go ahead of it."
    :after_closing(last) =>
      "“{last.title}” is pinned to close the book, so nothing can go after it."
    :inside_run(a, b) =>
      "“{a.title}” and “{b.title}” are pinned together, so nothing can go between them."
  }
}

// Moves a story, or puts a submission in, just ahead of the story whose id is `before`, or last.
pub fn put(edit anthology: Anthology, id: Int, before: Int?) -> Refusal? {
  spec stories = (old anthology).stories
  claim if result is not none { identical(anthology, old anthology) }

  // It's refused just if it would break a pin or put in a left-out story. Otherwise the story goes
  // where it was put, and the others keep their order.
  claim every story in stories {
    if story.id == id and settled_order(old anthology) is some(was) {
      rest = was.filter(it => it.id != id)
      every position in 0..=rest.size {
        if rest.get(position)?.id == before {
          asked = rest[..position] + [story] + rest[position..]
          (result is none)
              == (keeps_pins(asked, stories) and (story.pin != :left_out or was.has(story)))
            and (result is not none or is_settled_on(asked, anthology, old anthology))
        }
      }
    }
  }

  order = settled_order(anthology) else return :overtaken
  story = anthology.stories.first_where(it => it.id == id) else return :overtaken
  if story.pin == :left_out and not order.has(story) { return :left_out(story) }

  others = order.filter(it => it.id != id)
  at = others.find_where(it => it.id == before) else others.size
  if before is not none and at == others.size { return :overtaken }

  wanted = others[..at] + [story] + others[at..]
  proof has_one_position(others, before, at)
  proof stays_acceptable(order, story, at, anthology.stories)
  if not try_order(edit anthology, wanted) { return pin_in_the_way(story, others, at) }
  none
}

// An order keeps the pins if it needs no mending.
fn try_order(edit anthology: Anthology, wanted: [Story]) -> Bool {
  proved require is_acceptable(wanted, anthology.stories) and wanted.all_distinct(it => it.id)
  claim result == keeps_pins(wanted, (old anthology).stories)
  claim if result {
    is_settled_on(wanted, anthology, old anthology)
  } else {
    identical(anthology, old anthology)
  }

  prove if keeps_pins(wanted, anthology.stories) {
    mended(wanted.map(it => it.id), anthology.stories, anthology.format) == wanted
  } by {
    stays_put(wanted, anthology.stories, anthology.format)
  }

  if mended(wanted.map(it => it.id), anthology.stories, anthology.format) != wanted { return false }
  anthology.settle_on(wanted)
  true
}

// Says which pin would be broken by putting the story at this position among the others.
fn pin_in_the_way(story: Story, others: [Story], at: Size) -> Refusal {
  has_company = story.pin.is_run() and others.any(it => it.pin == story.pin)
  if has_company or story.pin is :opening | :closing { return :pinned(story) }

  match (others.get(at - 1), others.get(at)) {
    (some(previous), some(next)) => :inside_run(previous, next)
    (none, some(first)) => :ahead_of_opening(first)
    (some(last), none) => :after_closing(last)
    (none, none) => panic("a story that's alone breaks no pin")
  }
}

pub fn take_out(edit anthology: Anthology, id: Int) -> Refusal? {
  claim if result is not none { identical(anthology, old anthology) }
  claim anthology.stories == (old anthology).stories

  // It's refused just if the story is pinned or is its author's only one. Otherwise it alone goes.
  claim if settled_order(old anthology) is some(was) {
    (result is none) == was.any(
      story => story.id == id
        and not story.is_pinned()
        and was.any(it => it.id != id and it.author == story.author)
    )
      and (result is not none
        or is_settled_on(was.filter(it => it.id != id), anthology, old anthology))
  }

  order = settled_order(anthology) else return :overtaken
  story = order.first_where(it => it.id == id) else return :overtaken
  others = order.filter(it => it.id != id)
  if others.all(it => it.author != story.author) { return :only_story(story) }
  if story.is_pinned() { return :pinned(story) }

  proof stays_sound(order, story, anthology.stories)
  proof stays_put(others, anthology.stories, anthology.format)
  anthology.settle_on(others)
  none
}
