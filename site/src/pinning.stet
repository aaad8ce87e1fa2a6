// Pinning a story, and telling the editor if that's refused or moves one.
import widgets/toasts
import ./desk
import ./rules/story { Pin }
import ./rules/wording { has_to_stay }

pub fn pin(id: Int, wanted: Pin, before: Int? = none) {
  if not may_pin(wanted) { return }
  pinned = desk.current.stories.first_where(it => it.id == id) else return
  if wanted == :left_out and desk.current.is_only_chance(pinned) {
    return toasts.show(has_to_stay(pinned), kind: :warning)
  }

  position = position_of(id)
  desk.change(it => it.pin(id, wanted, before: before))
  if desk.is_settled and wanted == :free and pinned.pin.is_run() and position_of(id) != position {
    toasts.show("“{pinned.title}” has moved aside, so that the other pins still hold.")
  }
}

fn position_of(id: Int) -> Size? { desk.book.contents.find_where(it => it.story.id == id) }

pub fn open_with(id: Int) {
  if may_pin(:opening) { desk.change(it => it.open_with(id)) }
}

pub fn close_with(id: Int) {
  if may_pin(:closing) { desk.change(it => it.close_with(id)) }
}

fn may_pin(wanted: Pin) -> Bool {
  if desk.newest().allows(wanted) { return true }
  toasts.show("The book is settled. Reopen it to set or reorder pins.", kind: :warning)
  false
}
