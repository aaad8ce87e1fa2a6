// The saves that the page couldn't read, which the editor can download until she discards them.
import browser
import json
import storage
import widgets/dialog
import ./desk { save_key }
import ./rules/anthology { Anthology }

// The same text may be under several keys, and is here once.
pub var saves = stored_saves()

live other_tabs = storage.watch(save_key, on.outside_change: @saves = stored_saves())

// A change may come upon a bad save that this tab hadn't heard of.
task follow_changes {
  restart on desk.current

  @saves = stored_saves()
}

pub fn download(save: Str) { Files.download(File([save], "unreadable-anthology.json")) }

pub action discard(save: Text) {
  skip if running

  if await dialog.confirm(
    "Discard the save that couldn’t be read?",
    detail: "Undo can’t bring it back, so download it first if you may need it.",
    accept: "Discard for good",
    is_destructive: true,
  ) {
    erase(save)

    // It may have been taking the room that her changes needed.
    desk.retry_failed_save()
  }
}

pub fn erase(save: Str) {
  for (key, text) in stored() {
    if text == save { _ = Storage.set(:local, key, none) }
  }

  @saves = stored_saves()
}

fn stored_saves() -> List<Text> {
  var texts = List<Text>()
  for (_, text) in stored() {
    if not texts.has(text) { texts.push(text) }
  }

  texts
}

// Each one's key and text. A bad save stays where it is until the next change, when the slot moves
// it to "anthology.unread", or to a numbered key after that one if it's taken.
fn stored() -> List<(Text, Text)> {
  var found = List<(Text, Text)>()
  for key in Storage.keys(:local) {
    text = Storage.get(:local, key) else continue
    is_in_place = key == save_key and json.try_decode<Anthology>(text) is none
    if is_in_place or key.starts_with("{save_key}.unread") { found.push((key, text)) }
  }

  found
}
