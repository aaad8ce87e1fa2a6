// The stories of a settled book. Only their ids are kept, so whatever has happened to the
// submissions, or to a file that was edited by hand, is made good here.
import ./anthology { Anthology }
import ./format { Format }
import ./order { arrange_like }
import ./selection { last_resort }
import ./story { Story }

// This is none if the book isn't settled.
pub fn settled_order(anthology: Anthology) -> List<Story>? {
  ids = try anthology.settled
  mended(ids, anthology.stories, anthology.format)
}

// Makes one whole change, such as a paste of many rows, and only then settles any stories that the
// rules had to put in. Returns those.
pub fn change(edit anthology: Anthology, make_change: fn(edit Anthology)) -> List<Story> {
  _ = keep_settled(edit anthology)
  make_change(edit anthology)
  keep_settled(edit anthology)
}

fn keep_settled(edit anthology: Anthology) -> List<Story> {
  ids = copy anthology.settled else return []
  order = mended(ids, anthology.stories, anthology.format)
  anthology.settle_on(order)
  order.filter(it => not ids.has(it.id))
}

// The stories with these ids, changed only as the rules on members, left-out stories and pins need.
pub fn mended(ids: [Int], stories: [Story], format: Format) -> List<Story> {
  proved require stories.all_distinct(it => it.id)

  listed = stories.filter(it => ids.has(it.id) or it.is_pinned())
  staying = listed.filter(it => may_stay(it, listed, stories, format))
  chosen = stories.filter(it => staying.has(it) or is_needed(it, staying, stories, format))
  arrange_like(chosen, ids.filter_map(id => stories.first_where(it => it.id == id)))
}

// A story that came back though it's left out stays until its author has one that isn't. If two
// such authors turn out to be one, the shorter stays.
fn may_stay(story: Story, listed: [Story], stories: [Story], format: Format) -> Bool {
  story.pin != :left_out
    or (stories.all(it => it.author != story.author or it.pin == :left_out)
      and story == last_resort(story.author, listed, format))
}

fn is_needed(story: Story, staying: [Story], stories: [Story], format: Format) -> Bool {
  staying.all(it => it.author != story.author)
    and story == last_resort(story.author, stories, format)
}
