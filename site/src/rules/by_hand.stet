// The changes that the editor makes to a settled book by hand, and why one may be refused.
import ./anthology { Anthology }
import ./settled { mended, settled_order }
import ./story { Story }

// It's `overtaken` if another tab has reopened the book, or removed a story that's named.
pub type Refusal =
  | overtaken
  | left_out(Story)
  | only_story(Story)
  | pinned(Story)
  | ahead_of_opening(Story)
  | after_closing(Story)
  | inside_run(Story, Story)

pub fn Refusal.reason(self) -> Text {
  match self {
    :overtaken => "Another tab has just changed the book, so nothing was done."
    :left_out(story) => "“{story.title}” is left out. Unpin it before you put it in."
    :only_story(story) => "“{story.title}” has to stay, or {story.author} would have no place."
    :pinned(story) => "“{story.title}” is pinned ({story.pin.label()}). Unpin it first."
    :ahead_of_opening(first) =>
      "“{first.title}” is pinned to open the book, so nothing can go ahead of it."
    :after_closing(last) =>
      "“{last.title}” is pinned to close the book, so nothing can go after it."
    :inside_run(a, b) =>
      "“{a.title}” and “{b.title}” are pinned together, so nothing can go between them."
  }
}

// Moves a story, or puts a submission in, just ahead of the story whose id is `before`, or last.
pub fn put(edit anthology: Anthology, id: Int, before: Int?) -> Refusal? {
  order = settled_order(anthology) else return :overtaken
  story = anthology.stories.first_where(it => it.id == id) else return :overtaken
  if story.pin == :left_out and not order.has(story) { return :left_out(story) }

  others = order.filter(it => it.id != id)
  at = others.find_where(it => it.id == before) else others.size
  if before is not none and at == others.size { return :overtaken }

  wanted = others[..at] + [story] + others[at..]
  if mended(wanted.map(it => it.id), anthology.stories, anthology.format) != wanted {
    return pin_in_the_way(story, others, at)
  }

  anthology.settle_on(wanted)
  none
}

// Says which pin would be broken by putting the story at this place among the others.
fn pin_in_the_way(story: Story, others: [Story], at: Size) -> Refusal {
  has_company = story.pin.is_run() and others.any(it => it.pin == story.pin)
  if has_company or story.pin is :opening | :closing { return :pinned(story) }

  match (others.get(at - 1), others.get(at)) {
    (some(previous), some(next)) => :inside_run(previous, next)
    (none, some(first)) => :ahead_of_opening(first)
    (some(last), none) => :after_closing(last)
    (none, none) => panic("a story that's alone breaks no pin")
  }
}

pub fn take_out(edit anthology: Anthology, id: Int) -> Refusal? {
  order = settled_order(anthology) else return :overtaken
  story = order.first_where(it => it.id == id) else return :overtaken
  others = order.filter(it => it.id != id)
  if others.all(it => it.author != story.author) { return :only_story(story) }
  if story.is_pinned() { return :pinned(story) }

  anthology.settle_on(others)
  none
}
