import ./book { room_for }
import ./format { Format }
import ./helpers { Sketch, anthology_of, ids, settled_on, stories_from, story }
import ./proposal { book_of, settle }
import ./settled { change }
import ./story as kinds { Pin }

fn pinned_book() -> Anthology {
  settled_on(
    [1, 2, 3, 4, 5, 6, 7],
    [
      story(1, "Ana", 2, pin: :opening),
      story(2, "Ana", 2),
      story(3, "Ana", 2, pin: :sequence(1)),
      story(4, "Ana", 2, pin: :sequence(1)),
      story(5, "Ana", 2, pin: :kept),
      story(6, "Beto", 2),
      story(7, "Ana", 2, pin: :closing),
      story(8, "Beto", 2, pin: :left_out),
      story(9, "Beto", 2),
    ],
  )
}

fn why_not_put(id: Int, before: Int?) -> Text? {
  var made = pinned_book()
  put(edit made, id, before)?.reason()
}

test why_not_put {
  2, 1    => "“Story 1” is pinned to open the book, so nothing can go ahead of it."
  9, 4    => "“Story 3” and “Story 4” are pinned together, so nothing can go between them."
  5, none => "“Story 7” is pinned to close the book, so nothing can go after it."
  1, 3    => "“Story 1” is pinned (Opening). Unpin it first."
  4, 3    => "“Story 4” is pinned (Sequence 1). Unpin it first."
  8, 2    => "“Story 8” is left out. Unpin it before you put it in."
  2, 9    => "Another tab has just changed the book, so nothing was done."
  5, 2    => none
}

fn why_not_take_out(id: Int) -> Text? {
  var made = pinned_book()
  take_out(edit made, id)?.reason()
}

test why_not_take_out {
  5 => "“Story 5” is pinned (Kept in). Unpin it first."
  6 => "“Story 6” has to stay, or Beto would have no place."
  2 => none
}

type Pick = Int where 0 <= it <= 7
type Member = Int where 0 <= it <= 4
type Pages = Int where 1 <= it <= 4

type Step =
  | put(Pick, Pick?)
  | take_out(Pick)
  | paste(List<(Member, Pages, Pick)>)
  | revise(Pick, Member, Pages)
  | rename(Pick, Member)
  | delete(Pick)
  | pin(Pick, Pin)
  | release(Pick)
  | leave_out(Pick)
  | reformat(Format)

test "through any run of changes, a settled book agrees with a plain list of ids" (
  sketches: List<Sketch>,
  steps: List<Step>,
) {
  set_time_limit(120s)
  var made = anthology_of(stories_from(sketches.first_items(8)))
  if not settle(edit made, book_of(made)) { return }

  var model = ids(book_of(made).stories())
  for step in steps {
    if made.stories.is_empty() { break }
    _ = change(edit made, it => take_step(step, edit it, edit model))
    follow_the_rules(edit model, made)
    expect ids(book_of(made).stories()) == model
    expect pins_hold(model, made)
  }
}

// The model only hears of what's done by hand.
fn take_step(step: Step, edit made: Anthology, edit model: List<Int>) {
  stories = copy made.stories
  match step {
    :put(pick, position) => {
      moved = stories[pick % stories.size]
      var wanted = model.filter(id => id != moved.id)
      at = min(position else wanted.size, wanted.size)
      refusal = put(edit made, moved.id, wanted.get(at))
      wanted.insert(at, moved.id)
      is_allowed = pins_hold(wanted, made) and (moved.pin != :left_out or model.has(moved.id))
      expect (refusal is none) == is_allowed
      if is_allowed { model = wanted }
    }
    :take_out(pick) => {
      taken = stories[pick % stories.size]
      theirs = stories.count(it => it.author == taken.author and model.has(it.id))
      is_allowed = model.has(taken.id) and taken.pin == :free and theirs > 1
      expect (take_out(edit made, taken.id) is none) == is_allowed
      if is_allowed { model.retain(id => id != taken.id) }
    }
    :paste(rows) => for (member, pages, votes) in rows.first_items(3) {
      made.add(story(0, "Member {member}", pages, votes: votes))
    }
    :revise(pick, member, pages) => {
      expect made.revise(stories[pick % stories.size], story(0, "Member {member}", pages))
    }
    :rename(pick, member) => {
      (seen, author) = (stories[pick % stories.size], "Member {member}")
      expect made.revise_and_rename(seen, Story { ..seen, author })
      expect made.stories
        == stories.map(it => if it.author == seen.author { Story { ..it, author } } else { it })
    }
    :delete(pick) => made.remove(stories[pick % stories.size].id)
    :pin(pick, pin) => if pin is not (:free | :left_out) {
      made.pin(stories[pick % stories.size].id, pin)
      expect made.stories == stories
    }
    :release(pick) => {
      id = stories[pick % stories.size].id
      made.pin(id, :free)
      step_aside(id, edit model, made)
    }
    :leave_out(pick) => {
      id = stories[pick % stories.size].id
      made.pin(id, :left_out)
      step_aside(id, edit model, made)
    }
    :reformat(format) => made.format = format
  }
}

// It goes to the first later place where the pins hold, or else to the last earlier one.
fn step_aside(id: Int, edit model: List<Int>, made: Anthology) {
  from = model.find(id) else return
  others = model.filter(it => it != id)
  orders = List.filled_by(model.size, at => others[..at] + [id] + others[at..])
  model = (orders[from..] + orders[..from].reversed()).first_where(it => pins_hold(it, made))
    else panic("there's a place for a story with no pin")
}

fn follow_the_rules(edit model: List<Int>, made: Anthology) {
  by_length = made.stories.sorted_by(it => (room_for(it, made.format), -it.votes))
  model.retain(id => made.stories.any(it => it.id == id))
  for withdrawn in by_length.reversed().filter(it => it.pin == :left_out) {
    others = made.stories.filter(it => it.author == withdrawn.author and it != withdrawn)
    if others.any(it => it.pin != :left_out or model.has(it.id)) {
      model.retain(id => id != withdrawn.id)
    }
  }

  for next in made.stories {
    theirs = by_length.filter(it => it.author == next.author)
    shortest = theirs.first_where(it => it.pin != :left_out) else theirs[0]
    if next == shortest and not theirs.any(it => model.has(it.id)) {
      model.insert(model.size - made.run(:closing).size, next.id)
    }
  }
}

fn pins_hold(order: [Int], made: Anthology) -> Bool {
  made.stories.filter(it => it.is_pinned()).all(pinned => {
    run = ids(made.run(pinned.pin))
    start = order.find(run[0]) else return false
    is_whole = start + run.size <= order.size and order[start..start + run.size] == run
    match pinned.pin {
      :opening => is_whole and start == 0
      :closing => is_whole and start + run.size == order.size
      :sequence(_) => is_whole
      else => order.has(pinned.id)
    }
  })
}
