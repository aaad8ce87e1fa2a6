// Taking the anthology out of the browser, and putting another in its place.
import browser
import json
import widgets/dialog
import widgets/toasts
import ./desk
import ./rules/anthology { Anthology }
import ./rules/printers_plan { printers_plan }
import ./sample

pub fn download_plan() {
  Files.download(File([printers_plan(desk.book, desk.title, desk.is_settled)], "{desk.title}.txt"))
}

pub fn download_copy() {
  Files.download(File([json.encode(desk.current)], "{desk.title}.json"))
}

pub action open_copy(file: File) {
  queue if running

  text = await Files.read_text(file)
  if json.try_decode<Anthology>(text else "") is some(opened) {
    await replace_with(opened, "Open this copy?")
  } else {
    toasts.show("That file isn’t a copy that was saved from this page.", kind: :error)
  }
}

// The printer's terms seldom change from one year to the next, so the format stays.
pub action start_new() {
  skip if running

  await replace_with(Anthology().with_format(desk.newest().format), "Start a new anthology?")
}

pub action open_sample() {
  skip if running

  await replace_with(sample.anthology(), "Open the sample?")
}

fn replace_with(next: Anthology, question: Str) {
  has_work = would_lose_work(desk.newest(), next)
  detail =
    "It replaces “{desk.title}”. Undo can bring that back, but only until you close this page."
  if has_work
      and not await dialog.confirm(
        question,
        detail: detail,
        accept: "Replace",
        is_destructive: true,
      ) {
    return
  }

  desk.change(it => it = next)
}

// Only the untouched sample and a blank anthology can be had again. A format that's kept isn't
// lost.
fn would_lose_work(present: Anthology, next: Anthology) -> Bool {
  [next, sample.anthology(), Anthology()].all(
    it => present != it and present != it.with_format(next.format)
  )
}
