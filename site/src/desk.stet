// The saved anthology, its Undo, and the book that follows from it.
import storage
import extra/undo { History }
import widgets/toasts
import ./brought_in
import ./count_field
import ./rules/anthology { Anthology }
import ./rules/by_hand { Refusal }
import ./rules/names { work_key }
import ./rules/proposal { book_of }
import ./rules/settled
import ./sample

pub const save_key = "anthology"

var history = History<Anthology>.new()

// Once another tab has saved, an undo here would erase its work.
live saved = storage.slot(save_key, sample.anthology(), on.outside_change: @history.clear())

pub live current = @saved.value
pub live is_unreadable = @saved.is_unreadable

live sample_works = sample.anthology().stories.map(it => work_key(it))

pub live is_sample =
  not @current.stories.is_empty() and @current.stories.all(it => @sample_works.has(work_key(it)))

pub live can_undo = @history.can_undo()
pub live can_redo = @history.can_redo()

pub live book = book_of(@current)
pub live is_settled = @current.is_settled()
pub live pages_short = @book.pages_short()

pub live title = if @current.title.is_blank() { "Antología" } else { @current.title }

// Every change comes through here, so that it's saved and can be undone. It returns what
// `make_change` does, which is how a rule says that it refused.
pub fn change<T>(make_change: fn(edit Anthology) -> T) -> T {
  // Some controls act while a count's field still has the focus, as a slider does under a finger.
  count_field.finish()
  change_without_entering_count(make_change)
}

// Makes a change that may be refused, and then tells the editor why.
pub fn attempt(make_change: fn(edit Anthology) -> Refusal?) {
  if change(make_change) is some(refusal) { toasts.show(refusal.reason(), kind: :warning) }
}

// This is only for entering the count itself.
pub fn change_without_entering_count<T>(make_change: fn(edit Anthology) -> T) -> T {
  var next = newest()
  changed = settled.change(edit next, make_change)
  if next != @current {
    brought_in.announce(changed.brought_in)
    @history.record(@current)
    @saved.set(next)
  }

  changed.outcome
}

pub fn step_back() {
  var next = newest()
  if @history.undo(edit next) { @saved.set(next) }
}

pub fn step_forward() {
  var next = newest()
  if @history.redo(edit next) { @saved.set(next) }
}

pub fn retry_failed_save() {
  if @saved.has_failed { @saved.set(newest()) }
}

// Another tab may have saved since the page was drawn.
pub fn newest() -> Anthology {
  @saved.read_again()
  @current
}
