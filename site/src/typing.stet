// The unfinished typing in whichever field of the page has the focus. The browser's own undo can't
// be left to it, since that goes back past what has been entered, and on into other fields.
//
// This only serves Ctrl+Z, and never changes the anthology. count_field.stet keeps its own copy of
// a proof count's text, since the page has to enter that, under the format that it was typed at.
import browser

// `before` is the field's text from before this typing began, and `after` is what she made of it.
data Typing { before: Text, after: Text, is_taken_back: Bool = false }

var typing: Typing? = none

// A dialog's fields are left to the browser.
fn target_of(handle: EventHandle) -> HTMLInputElement? {
  target = try browser.event_of(handle)?.target?.as<HTMLInputElement>()
  if target.closest("dialog") is none { target } else { none }
}

// A slider can be moved by touch while the focus stays in a field.
fn field_of(handle: EventHandle) -> HTMLInputElement? {
  target = try target_of(handle)
  if target.matches(":focus") { target } else { none }
}

// It's over if the page has since put something else in the field.
fn typing_in(field: HTMLInputElement) -> Typing? {
  last = try @typing
  shown = if last.is_taken_back { last.before } else { last.after }
  if field.value == shown { last } else { none }
}

pub fn prepare(handle: EventHandle) {
  field = target_of(handle) else return
  input = browser.event_of(handle)?.as<InputEvent>() else return

  // The browser's menus have its undo too.
  if input.input_type is "historyUndo" | "historyRedo" { return input.prevent_default() }
  @typing = Typing { before: typing_in(field)?.before else field.value, after: field.value }
}

pub fn follow(handle: EventHandle) {
  field = field_of(handle) else return
  if edit @typing is some(last) and not last.is_taken_back { last.after = field.value }
}

// Text that the field turns down stays in it, and so is still unfinished.
pub fn finish(handle: EventHandle) {
  if field_of(handle) is some(field) and field.validity.valid { end() }
}

pub fn end() { @typing = none }

// There's no change for Enter to finish then, so the field says nothing of it.
pub fn end_if_taken_back() {
  if @typing?.is_taken_back == true { end() }
}

// Returns false if there's no unfinished typing.
pub fn undo(handle: EventHandle) -> Bool {
  field = field_of(handle) else return false
  last = typing_in(field) else return false
  if field.value == last.before { return false }
  @typing = Typing { ..last, is_taken_back: true }
  show(field, last.before)
  true
}

// Returns false if there's no unfinished typing, and none has just been taken back.
pub fn redo(handle: EventHandle) -> Bool {
  field = field_of(handle) else return false
  last = typing_in(field) else return false
  if last.is_taken_back {
    @typing = Typing { ..last, is_taken_back: false }
    show(field, last.after)
  }

  last.after != last.before
}

// It goes in as if it were typed, so that the field's handlers hear of it, then and at Enter.
fn show(field: HTMLInputElement, text: Str) {
  field.select()
  _ = document.exec_command(:insert_text, text)
}
