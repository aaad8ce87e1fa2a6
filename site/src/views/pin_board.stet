// All the pins, in trays that stories can be dragged within and between.
import icons { Icon }
import text_search
import extra/sortable
import widgets/menus { Menu, MenuItem }
import ../desk
import ../pinning
import ../rules/story { Pin, Story }
import ../rules/wording { byline, title_suffix }

pub view PinBoard() {
  live pins = [Pin.opening]
    + desk.current.sequences().map(number => Pin.sequence(number))
    + [:closing, :kept, :left_out]
  live runs = @pins.map(pin => desk.current.run(pin))
  live board = sortable.board(
    @runs,
    it => it.id,
    it => it.title + title_suffix(it, desk.current),
    on.move: pinning.pin(value.id, @pins[value.to.list], before: value.before),
  )

  <section aria-label="Pins">
    <h2>"Pins"</h2>
    <p class="muted">
      if desk.is_settled {
        "While the book is settled, you can release a pin or leave a story out."
      } else {
        "The opening, the closing and each sequence are printed unbroken, in the order that you drag them into."
      }
    </p>
    for at, pin in @pins key pin.label() {
      <div class="tray" role="group" aria-label={pin.label()}>
        <h3>{pin.label()}</h3>
        if desk.current.allows(pin) { <Picker pin={pin}/> }
        <sortable.Column board={@board} index={at} label={pin.label()} class="stories">
          view row(pinned) { <PinnedStory story={pinned}/> }
        </sortable.Column>
      </div>
    }
  </section>
}

view PinnedStory(story: Story) {
  <span class="pinned-story mood-{story.mood.name}">
    <span class="pinned-title">{story.title}</span> " " <Byline story={story}/>
  </span>
  <button
    class="ghost icon small"
    aria-label="Unpin {story.title}{title_suffix(story, desk.current)}"
    on.click={pinning.pin(story.id, :free)}
  >
    <Icon name={icons.x}/>
  </button>
}

view Picker(pin: Pin) {
  live choices =
    desk.current.stories.filter(it => it.pin != pin).sorted_by(it => text_search.fold(it.title))

  <Menu aria-label="Add to {pin.label()}" class="ghost small" disabled={@choices.is_empty()}>
    view label() { <Icon name={icons.plus}/>"Add" }
    for choice in @choices {
      <MenuItem on.click={pinning.pin(choice.id, pin)}>
        <span class="choice">"{choice.title} " <Byline story={choice}/></span>
      </MenuItem>
    }
  </Menu>
}

view Byline(story: Story) {
  <small class="byline muted">{byline(story, desk.current)}</small>
}
