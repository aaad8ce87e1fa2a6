// The menu from which one story is pinned.
import icons { Icon }
import widgets/menus { Menu, MenuItem }
import ../desk
import ../rules/story { Story }

pub view PinMenu(story: Story, shows_name: Bool = false) {
  live name = desk.current.pin_name(story)

  <Menu
    aria-label="Pin {story.title}"
    class="ghost small"
    class.pinned={story.pin != :free}
    data-tip={@name}
  >
    view label() {
      if shows_name and story.pin != :free { <span class="pin-name">{@name}</span> }
      <Icon name={if story.pin == :left_out { icons.ban } else { icons.pin }}/>
    }
    if not desk.is_settled { <PinItems story={story}/> }
    <MenuItem on.click={desk.pin(story.id, :left_out)}>"Leave it out"</MenuItem>
    if story.pin != :free {
      <MenuItem on.click={desk.pin(story.id, :free)}>"Unpin it"</MenuItem>
    }
  </Menu>
}

view PinItems(story: Story) {
  <MenuItem on.click={desk.open_with(story.id)}>"Make it the opener"</MenuItem>
  <MenuItem on.click={desk.close_with(story.id)}>"Make it the closer"</MenuItem>
  for number in desk.current.sequences() if story.pin != :sequence(number) {
    <MenuItem on.click={desk.pin(story.id, :sequence(number))}>
      if desk.current.run(:sequence(number)).last() is some(last) {
        "Put it after “{last.title}”{desk.current.title_suffix(last)}"
      } else {
        "Start a sequence with it"
      }
    </MenuItem>
  }
  <MenuItem on.click={desk.pin(story.id, :kept)}>"Keep it in, anywhere"</MenuItem>
}
