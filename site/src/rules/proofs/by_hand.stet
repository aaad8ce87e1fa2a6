part of by_hand

// There's just one position that's ahead of a given story, or last.
proof fn has_one_position(others: [Story], before: Int?, at: Int) {
  require others.all_distinct(it => it.id) and 0 <= at <= others.size
  require others.get(at)?.id == before
  claim every position in 0..=others.size { position == at or others.get(position)?.id != before }
}

proof fn stays_acceptable(order: [Story], story: Story, at: Int, stories: [Story]) {
  spec others = order.filter(it => it.id != story.id)

  require stories.all_distinct(it => it.id) and stories.has(story) and 0 <= at <= others.size
  require is_acceptable(order, stories) and order.all_distinct(it => it.id)
  require story.pin != :left_out or order.has(story)

  spec wanted = others[..at] + [story] + others[at..]
  claim is_acceptable(wanted, stories) and wanted.all_distinct(it => it.id)

  prove every it in order { it == story or others.has(it) }
  prove every it in order { wanted.has(it) }
  prove every it in wanted { it == story or order.has(it) }
}

proof fn stays_sound(order: [Story], story: Story, stories: [Story]) {
  spec others = order.filter(it => it.id != story.id)

  require is_sound(order, stories) and order.has(story) and not story.is_pinned()
  require others.any(it => it.author == story.author)

  claim is_sound(others, stories)

  if order.find(story) is some(at) {
    prove others == order.without(at)
    prove follows_pins(order.without(at))
  }

  prove every it in order { it == story or others.has(it) }
  prove is_acceptable(others, stories)
  prove every pin: Pin {
    if pin.is_run() {
      others.filter(it => it.pin == pin) == order.filter(it => it.pin == pin)
    }
  }
}
