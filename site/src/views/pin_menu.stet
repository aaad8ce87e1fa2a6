// The menu from which one story is pinned, or is given its place in a settled book.
import icons { Icon }
import widgets/menus { Menu, MenuItem, Submenu }
import ../desk
import ../pinning
import ../rules/story { Story }
import ../rules/wording { pin_name, title_suffix }
import ../settled_book

pub view PinMenu(story: Story, shows_name: Bool = false) {
  live name = pin_name(story, desk.current)

  <Menu
    aria-label={if desk.is_settled { "Place {story.title}" } else { "Pin {story.title}" }}
    class="ghost small"
    class.pinned={story.pin != :free}
    data-tip={if desk.is_settled and story.pin == :free { "Its place in the book" } else { @name }}
  >
    view label() {
      if shows_name and story.pin != :free { <span class="pin-name">{@name}</span> }
      match story.pin {
        :left_out => <Icon name={icons.ban}/>
        :free if desk.is_settled => <Icon name={icons.arrow_up_down}/>
        else => <Icon name={icons.pin}/>
      }
    }
    if desk.is_settled { <PlaceItems story={story}/> } else { <PinItems story={story}/> }
    <MenuItem on.click={pinning.pin(story.id, :left_out)}>"Leave it out"</MenuItem>
    if story.pin != :free {
      <MenuItem on.click={pinning.pin(story.id, :free)}>"Unpin it"</MenuItem>
    }
  </Menu>
}

view PinItems(story: Story) {
  <MenuItem on.click={pinning.open_with(story.id)}>"Make it the opener"</MenuItem>
  <MenuItem on.click={pinning.close_with(story.id)}>"Make it the closer"</MenuItem>
  for number in desk.current.sequences() if story.pin != :sequence(number) {
    <MenuItem on.click={pinning.pin(story.id, :sequence(number))}>
      if desk.current.run(:sequence(number)).last() is some(last) {
        "Put it after “{last.title}”{title_suffix(last, desk.current)}"
      } else {
        "Start a sequence with it"
      }
    </MenuItem>
  }
  <MenuItem on.click={pinning.pin(story.id, :kept)}>"Keep it in, anywhere"</MenuItem>
}

// Every place is offered, so that the page can say why one is refused.
view PlaceItems(story: Story) {
  live others = desk.book.stories().filter(it => it.id != story.id)
  live is_in = @others.size < desk.book.contents.size

  <Submenu>
    view label() {
      if @is_in { "Move it" } else { "Put it in the book" }
    }
    <MenuItem on.click={settled_book.put(story.id, @others.first()?.id)}>"First"</MenuItem>
    for at in 1..@others.size {
      previous = @others[at - 1]
      <MenuItem on.click={settled_book.put(story.id, @others[at].id)}>
        "After “{previous.title}”{title_suffix(previous, desk.current)}"
      </MenuItem>
    }
    <MenuItem on.click={settled_book.put(story.id, none)}>"Last"</MenuItem>
  </Submenu>
  if @is_in {
    <MenuItem on.click={settled_book.take_out(story.id)}>"Take it out of the book"</MenuItem>
  }
}
