// Settling the book, changing it by hand and reopening it.
import widgets/dialog
import widgets/toasts
import ./desk
import ./rules/by_hand
import ./rules/proposal

pub fn settle() {
  shown = copy desk.book
  if not desk.change(it => proposal.settle(edit it, shown)) {
    toasts.show("Another tab has just changed the book, so it wasn’t settled.", kind: :warning)
  }
}

pub action reopen() {
  skip if running

  if await dialog.confirm(
    "Reopen the book?",
    detail: "The page will choose and order the stories again. Your pins and proof counts are kept.",
    accept: "Reopen it",
  ) {
    desk.change(it => it.reopen())
  }
}

pub fn put(id: Int, before: Int?) { desk.attempt(it => by_hand.put(edit it, id, before)) }

pub fn take_out(id: Int) { desk.attempt(it => by_hand.take_out(edit it, id)) }
