// The page's state: the anthology that's being edited, and the book that follows from it.
import storage
import extra/undo { History }
import widgets/dialog
import widgets/toasts
import ./count_field
import ./rules/anthology { Anthology }
import ./rules/by_hand
import ./rules/names { work_key }
import ./rules/proposal { another_seed, book_of, settle }
import ./rules/settled
import ./rules/story { Pin, Story }
import ./rules/wording { has_to_stay }
import ./sample

pub const save_key = "anthology"

var history = History<Anthology>.new()

// Once another tab has saved, an undo here would erase its work.
live saved = storage.slot(save_key, sample.anthology(), on.outside_change: @history.clear())

pub live current = @saved.value
pub live is_unreadable = @saved.is_unreadable

live sample_works = sample.anthology().stories.map(it => work_key(it))

pub live is_sample =
  not @current.stories.is_empty() and @current.stories.all(it => @sample_works.has(work_key(it)))

pub live can_undo = @history.can_undo()
pub live can_redo = @history.can_redo()

pub live book = book_of(@current)
pub live is_settled = @current.is_settled()
pub live pages_short = @book.pages_short()

pub live title = if @current.title.is_blank() { "Antología" } else { @current.title }

var to_announce = List<Story>()

// The stories that the rules have put into the settled book, until their notice is dismissed.
pub live brought_in = if @is_settled {
  @book.stories().filter(it => @to_announce.has(it))
} else {
  List<Story>()
}

pub fn dismiss_notice(story: Story) { @to_announce.retain(it => it != story) }

// Every change comes through here, so that it's saved and can be undone. It returns what
// `make_change` does, which is how a rule says that it refused.
pub fn change<T>(make_change: fn(edit Anthology) -> T) -> T {
  // Some controls act while a count's field still has the focus, as a slider does under a finger.
  count_field.finish()
  change_without_entering_count(make_change)
}

// Only the change that enters the count skips that step.
pub fn change_without_entering_count<T>(make_change: fn(edit Anthology) -> T) -> T {
  var next = newest()
  changed = settled.change(edit next, make_change)
  if next != @current {
    @to_announce = @brought_in + changed.brought_in
    @history.record(@current)
    @saved.set(next)
  }

  changed.outcome
}

pub fn pin(id: Int, wanted: Pin, before: Int? = none) {
  if not may_pin(wanted) { return }
  pinned = @current.stories.first_where(it => it.id == id) else return
  if wanted == :left_out and @current.is_only_chance(pinned) {
    return toasts.show(has_to_stay(pinned), kind: :warning)
  }

  position = position_of(id)
  change(it => it.pin(id, wanted, before: before))
  if @is_settled and wanted == :free and pinned.pin.is_run() and position_of(id) != position {
    toasts.show("“{pinned.title}” has moved aside, so that the other pins still hold.")
  }
}

fn position_of(id: Int) -> Size? { @book.contents.find_where(it => it.story.id == id) }

pub fn open_with(id: Int) {
  if may_pin(:opening) { change(it => it.open_with(id)) }
}

pub fn close_with(id: Int) {
  if may_pin(:closing) { change(it => it.close_with(id)) }
}

fn may_pin(wanted: Pin) -> Bool {
  if newest().allows(wanted) { return true }
  toasts.show("The book is settled. Reopen it to set or reorder pins.", kind: :warning)
  false
}

pub fn settle_book() {
  shown = copy @book
  if not change(it => settle(edit it, shown)) {
    toasts.show("Another tab has just changed the book, so it wasn’t settled.", kind: :warning)
  }
}

pub action reopen() {
  skip if running

  if await dialog.confirm(
    "Reopen the book?",
    detail: "The page will choose and order the stories again. Your pins and proof counts are kept.",
    accept: "Reopen it",
  ) {
    change(it => it.reopen())
  }
}

pub fn put(id: Int, before: Int?) { change_by_hand(it => by_hand.put(edit it, id, before)) }

pub fn take_out(id: Int) { change_by_hand(it => by_hand.take_out(edit it, id)) }

fn change_by_hand(attempt: fn(edit Anthology) -> by_hand.Refusal?) {
  if change(attempt) is some(refusal) { toasts.show(refusal.reason(), kind: :warning) }
}

pub fn try_another_order() {
  seed = another_seed(@current)
    else return toasts.show("No other order was found that’s as good as this one.")
  change(it => it.seed = seed)
}

pub fn step_back() {
  var next = newest()
  if @history.undo(edit next) { @saved.set(next) }
}

pub fn step_forward() {
  var next = newest()
  if @history.redo(edit next) { @saved.set(next) }
}

pub fn retry_failed_save() {
  if @saved.has_failed { @saved.set(newest()) }
}

// Another tab may have saved since the page was drawn.
pub fn newest() -> Anthology {
  @saved.read_again()
  @current
}
