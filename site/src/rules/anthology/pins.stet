// Setting and releasing pins. story.stet says what each pin means.
part of anthology

// In a settled book, a story can only be released or left out.
pub fn Anthology.allows(self, pin: Pin) -> Bool { not @is_settled() or pin is :free | :left_out }

// Pins a story ahead of the one whose id is `before`, if that's in the run, or else at its end.
pub fn Anthology.pin(edit self, id: Int, pin: Pin, before: Int? = none) {
  spec is_allowed = old @settled is none or pin is :free | :left_out
  claim @settled == old @settled
  claim if not is_allowed { identical(self, old self) }

  // The story gets its pin. Every other stays as it was, and in the order that it had.
  claim every was in old @stories {
    if is_allowed and was.id == id { @stories.has(Story { ..was, pin }) }
  }

  claim @stories.filter(it => it.id != id) == (old @stories).filter(it => it.id != id)

  // In a run, it goes just where it was put.
  claim every at, story in @stories {
    if is_allowed and story.id == id and pin.is_run() {
      has_target = before != id and @stories.any(it => it.id == before and it.pin == pin)
      @stories.get(at + 1)?.id == if has_target { before } else { none }
    }
  }

  if not @allows(pin) { return }
  from = @position_of(id) else return
  proof has_its_id_alone(@stories, from)
  @stories[from].pin = pin
  proof has_its_id_alone(@stories, from)
  if not pin.is_run() { return }

  story = @stories.remove(from)
  to = @stories.find_where(it => it.id == before and it.pin == pin) else @stories.size
  @stories.insert(to, story)
  proof has_its_id_alone(@stories, to)
}

proof fn has_its_id_alone(stories: [Story], at: Int) {
  require 0 <= at < stories.size and stories.all_distinct(it => it.id)
  claim stories.filter(it => it.id != stories[at].id) == stories.without(at)
}

// The story takes the place of the present opener. Any that were pinned to follow that one stay.
pub fn Anthology.open_with(edit self, id: Int) {
  if not @allows(:opening) { return }
  if @run(:opening).first() is some(opener) { @pin(opener.id, :free) }
  @pin(id, :opening, before: @run(:opening).first_where(it => it.id != id)?.id)
}

pub fn Anthology.close_with(edit self, id: Int) {
  if not @allows(:closing) { return }
  if @run(:closing).last() is some(closer) { @pin(closer.id, :free) }
  @pin(id, :closing)
}

// Releases the opening, the closing, the sequences and the kept stories.
pub fn Anthology.release_pins(edit self) {
  claim every story in @stories { story.pin is :free | :left_out }

  @stories = @stories.map(it => if it.is_pinned() { Story { ..it, pin: :free } } else { it })
}

pub fn Anthology.run(self, pin: Pin) -> List<Story> { @stories.filter(it => it.pin == pin) }

// The numbers of the sequences that have a story, and then the number for a new one.
pub fn Anthology.sequences(self) -> List<Int> {
  var numbers = List<Int>()
  for story in @stories {
    if story.pin is :sequence(number) and not numbers.has(number) { numbers.push(number) }
  }

  numbers.sorted() + [unused_number(numbers)]
}

// Whether the story's author has nothing else that could go in the book.
pub fn Anthology.is_only_chance(self, story: Story) -> Bool {
  @stories.all(it => it.author != story.author or it.id == story.id or it.pin == :left_out)
}
