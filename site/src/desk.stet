// The page's state: the anthology that's being edited, and the book that follows from it.
import storage
import extra/undo { History }
import widgets/toasts
import ./rules/anthology { Anthology, work_key }
import ./rules/proposal { another_seed, propose }
import ./rules/story { Pin }
import ./sample

pub const save_key = "anthology"

var history = History<Anthology>.new()

// Once another tab has saved, an undo here would erase its work.
live saved = storage.slot(save_key, sample.anthology(), on.outside_change: @history.clear())

pub live current = @saved.value
pub live is_unreadable = @saved.is_unreadable

live sample_works = sample.anthology().stories.map(it => work_key(it))

pub live is_sample =
  not @current.stories.is_empty() and @current.stories.all(it => @sample_works.has(work_key(it)))

pub live can_undo = @history.can_undo()
pub live can_redo = @history.can_redo()

pub live book = propose(@current)
pub live pages_short = @book.pages_short()

pub live title = if @current.title.is_blank() { "Antología" } else { @current.title }

// Every change comes through here, so that it's saved and can be undone.
pub fn change(make_change: fn(edit Anthology)) {
  var next = newest()
  make_change(edit next)
  if next == @current { return }
  @history.record(@current)
  @saved.set(next)
}

pub fn pin(id: Int, wanted: Pin, before: Int? = none) {
  pinned = @current.stories.first_where(it => it.id == id) else return
  if wanted == :left_out and @current.is_only_chance(pinned) {
    toasts.show(
      "“{pinned.title}” has to stay, or {pinned.author} would have no place.",
      kind: :warning,
    )
    return
  }

  change(it => it.pin(id, wanted, before: before))
}

pub fn try_another_order() {
  seed = another_seed(@current)
    else return toasts.show("No other order was found that’s as good as this one.")
  change(it => it.seed = seed)
}

pub fn step_back() {
  var next = newest()
  if @history.undo(edit next) { @saved.set(next) }
}

pub fn step_forward() {
  var next = newest()
  if @history.redo(edit next) { @saved.set(next) }
}

pub fn retry_failed_save() {
  if @saved.has_failed { @saved.set(newest()) }
}

// Another tab may have saved since the page was drawn.
pub fn newest() -> Anthology {
  @saved.read_again()
  @current
}
