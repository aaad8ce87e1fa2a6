// Whether the book is settled, and the button that settles or reopens it.
import icons { Icon }
import ../desk
import ../rules/proposal { can_settle }
import ../settled_book

pub view Settling() {
  if not desk.is_settled and not can_settle(desk.book) { return }

  <div class="settling" class.settled={desk.is_settled}>
    <Icon name={if desk.is_settled { icons.lock } else { icons.lock_open }}/>
    <p id="settling" role="status">
      if desk.is_settled {
        <b>"This book is settled."</b>
        " Changes renumber its pages, and keep its stories in their order."
      } else {
        "This is the page’s proposal, and any change may reshuffle it."
      }
    </p>
    <button
      class="small"
      on.click={if desk.is_settled { settled_book.reopen() } else { settled_book.settle() }}
    >
      if desk.is_settled { "Reopen" } else { "Settle this book" }
    </button>
  </div>
}
