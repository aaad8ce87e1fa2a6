// The stories that the rules have put into the settled book, until their notice is dismissed.
import ./desk
import ./rules/story { Story }

var announced = List<Story>()

pub live stories = if desk.is_settled {
  desk.book.stories().filter(it => @announced.has(it))
} else {
  List<Story>()
}

// This also forgets any earlier one whose notice has gone, since its story changed or left the
// book.
pub fn announce(take added: List<Story>) { @announced = @stories + added }

pub fn dismiss(story: Story) { @announced.retain(it => it != story) }
