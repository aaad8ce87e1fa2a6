// What the editor should know about the book before she sends it to the printer.
import ../desk
import ../rules/advice { Remedy, remedies }

pub view Notices() {
  live spare = desk.book.format.signatures - desk.book.signatures()

  if desk.pages_short > 0 { <Shortfall/> }
  if @spare > 0 {
    <p class="alert notice">
      "This book needs only {desk.book.signatures()} of the {desk.book.format.signatures} signatures in the budget."
    </p>
  }
  for added in desk.brought_in {
    <div class="alert warning brought-in" role="status">
      <p class="notice">
        "“{added.title}” has gone into the settled book, so that {added.author} has a place."
      </p>
      <button
        class="ghost small"
        aria-label="Dismiss the notice of {added.title}"
        on.click={desk.dismiss_notice(added)}
      >
        "Dismiss"
      </button>
    </div>
  }
  for printed in desk.book.stories() if printed.pin == :left_out {
    <p class="alert warning notice">
      "You left out “{printed.title}”, but it’s in the book so that {printed.author} has a place."
    </p>
  }
  for names in desk.current.look_alikes() key names[0] {
    <p class="alert warning notice">
      "“{names.join("” and “")}” differ only by accents, and each gets a place. "
      "If they’re one person, go to Submissions and edit the author of each misspelled story to the right spelling."
    </p>
  }
}

view Shortfall() {
  live offered = remedies(desk.current)

  // A story goes out as it does by hand, so that a refusal is explained.
  fn accept(remedy: Remedy) {
    if remedy is :take_out(story) { return desk.take_out(story.id) }
    desk.change(it => remedy.apply(edit it))
  }

  <div class="shortfall">
    <p class="notice">
      if desk.is_settled {
        "The settled book takes {desk.book.used_pages} pages, and the budget has {desk.book.format.budget()}. "
        "It keeps every story, and none has been cut."
      } else {
        "A place for every member, with your pins, takes {desk.book.used_pages} pages, and the budget has {desk.book.format.budget()}. "
        "No story has been cut: this is the slimmest book that has them all."
      }
    </p>
    <div class="row">
      for remedy in @offered key remedy {
        <button on.click={accept(remedy)}>{remedy.label(desk.current)}</button>
      }
    </div>
  </div>
}
