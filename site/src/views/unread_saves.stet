// The offer of each save that couldn't be read.
import unicode
import ../unread

pub view UnreadSaves() {
  if unread.saves.is_empty() { return }

  <ul class="unread" aria-label="Saves that couldn’t be read">
    for save in unread.saves {
      <li class="alert">
        <p>
          "This browser is keeping a save that couldn’t be read. "
          <small class="muted">
            "{save.size.with_noun("byte", "bytes")}: {unicode.truncate(save.first_bytes(400), 60)}"
          </small>
        </p>
        <div class="row">
          <button on.click={unread.download(save)}>"Download it"</button>
          <button class="ghost" on.click={unread.discard(save)}>"Discard it"</button>
        </div>
      </li>
    }
  </ul>
}
