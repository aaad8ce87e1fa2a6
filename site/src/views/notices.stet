// What the editor should know about the book before she sends it to the printer.
import ../brought_in
import ../desk
import ../rules/advice { remedies }
import ../rules/names { look_alikes }
import ../rules/story { Story }

pub view Notices() {
  live spare = desk.book.format.signatures - desk.book.signatures()

  if desk.pages_short > 0 { <Shortfall/> }
  if @spare > 0 {
    <p class="alert notice">
      "This book needs only {desk.book.signatures()} of the {desk.book.format.signatures} signatures in the budget."
    </p>
  }
  for added in brought_in.stories {
    <div class="alert warning brought-in" role="status">
      <p class="notice">
        "“{added.title}” has gone into the settled book, so that {added.author} has a place."
      </p>
      <button
        class="ghost small"
        aria-label="Dismiss the notice of {added.title}"
        on.click={brought_in.dismiss(added)}
      >
        "Dismiss"
      </button>
    </div>
  }
  for printed in desk.book.stories() if printed.pin == :left_out {
    <p class="alert warning notice">
      "You left out “{printed.title}”, but it’s in the book so that {printed.author} has a place."
    </p>
  }
  if not desk.is_settled { <TooFewVotes/> }
  for names in look_alikes(desk.current.stories) key names[0] {
    <p class="alert warning notice">
      "“{names.join("” and “")}” differ only by accents, and each gets a place. "
      "If they’re one person, go to Submissions and correct the author of a misspelled story. "
      "If there are others, tick the offer to change the name on all of them."
    </p>
  }
}

// A high setting can affect every member, so their stories share a notice.
view TooFewVotes() {
  live submitted = desk.current.stories
  live fewest_votes = desk.current.fewest_votes
  live lacking = desk.book.stories().filter(it => it.lacks_votes(@fewest_votes))

  <LetIn
    stories={@lacking.filter(it => not it.has_alternative(@submitted, @fewest_votes))}
    reason="so that every member has a place"
  />
  <LetIn
    stories={@lacking.filter(it => it.has_alternative(@submitted, @fewest_votes))}
    reason="since there’s no room for a longer story by the same member"
  />
}

view LetIn(stories: [Story], reason: Str) {
  if stories.is_empty() { return }

  named = stories.map(it => "“{it.title}” by {it.author}")

  <p class="alert warning notice">
    "In the book with too few votes, {reason}: {named.join(", ")}."
  </p>
}

view Shortfall() {
  live offered = remedies(desk.current)

  <div class="shortfall">
    <p class="notice">
      if desk.is_settled {
        "The settled book takes {desk.book.used_pages} pages, and the budget has {desk.book.format.budget()}. "
        "It keeps every story, and none has been cut."
      } else {
        "A place for every member, with your pins, takes {desk.book.used_pages} pages, and the budget has {desk.book.format.budget()}. "
        "No story has been cut: this is the slimmest book that has them all."
      }
    </p>
    <div class="row">
      for remedy in @offered key remedy {
        <button on.click={desk.attempt(it => remedy.apply(edit it))}>
          {remedy.label(desk.current)}
        </button>
      }
    </div>
  </div>
}
