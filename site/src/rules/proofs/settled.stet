part of settled

proof fn keep_their_order(others: [Story], order: [Story], ids: [Int], stories: [Story]) {
  require order.all_distinct(it => it.id) and keeps_pins(order, stories) and follows_ids(order, ids)
  require others.all(it => order.has(it))
    and is_in_order_of(ids, others)
    and keeps_pins(others, stories)
  claim order.filter(it => others.has(it)) == others

  prove every later in 0..order.size {
    every earlier in 0..later {
      if others.has(order[earlier]) and others.has(order[later]) {
        position_in(ids, order[earlier]) < position_in(ids, order[later])
      }
    }
  } by {
    pair_keeps_its_order(earlier, later, others, order, ids, stories)
  }

  same_members_sorted(
    order.filter(it => others.has(it)),
    others,
    (a, b) => position_in(ids, a) < position_in(ids, b),
  )
}

proof fn pair_keeps_its_order(
  earlier: Int,
  later: Int,
  others: [Story],
  order: [Story],
  ids: [Int],
  stories: [Story],
) {
  require 0 <= earlier < later < order.size
  require order.all_distinct(it => it.id) and keeps_pins(order, stories) and follows_ids(order, ids)
  require is_in_order_of(ids, others) and keeps_pins(others, stories)

  spec a = order[earlier]
  spec b = order[later]

  require others.has(a) and others.has(b)

  claim position_in(ids, a) < position_in(ids, b)

  if a.pin.is_run() {
    prove order.filter(it => it.pin == a.pin) == others.filter(it => it.pin == a.pin)
    prove every it in order { it.pin != a.pin or others.has(it) }
  }
}

// They have the same ids and pins, and the same stories share an author.
spec fn are_counterparts(was: [Story], now: [Story]) -> Bool {
  now.size == was.size and every a in 0..was.size {
    now[a].id == was[a].id and now[a].pin == was[a].pin and every b in 0..was.size {
      (now[a].author == now[b].author) == (was[a].author == was[b].author)
    }
  }
}

spec fn counterpart(story: Story, was: [Story], now: [Story]) -> Story {
  at = was.find(story) else return story
  now.get(at) else story
}

proof fn counterparts_are_sound(order: [Story], was: [Story], now: [Story]) {
  require was.all_distinct(it => it.id) and are_counterparts(was, now) and is_sound(order, was)

  spec after = order.map(it => counterpart(it, was, now))
  claim is_sound(after, now)
  claim after.map(it => it.id) == order.map(it => it.id)

  prove every at, story in was { counterpart(story, was, now) == now[at] }
  prove now == was.map(it => counterpart(it, was, now))
  prove every at, story in order { after[at].id == story.id and after[at].pin == story.pin }
  prove every at, story in was { order.has(story) == after.has(now[at]) }
  prove is_acceptable(after, now)
  prove every pin: Pin {
    if pin.is_run() {
      after.filter(it => it.pin == pin) == now.filter(it => it.pin == pin)
    }
  } by {
    runs_follow(order, pin, it => counterpart(it, was, now))
  }
}

proof fn runs_follow(stories: [Story], pin: Pin, changed: fn(Story) -> Story) {
  require every story in stories { changed(story).pin == story.pin }
  claim stories.map(changed).filter(it => it.pin == pin)
    == stories.filter(it => it.pin == pin).map(changed)
}
