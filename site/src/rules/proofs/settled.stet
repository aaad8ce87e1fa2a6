part of settled

proof fn keep_their_order(others: [Story], order: [Story], ids: [Int], stories: [Story]) {
  require order.all_distinct(it => it.id) and keeps_pins(order, stories) and follows_ids(order, ids)
  require others.all(it => order.has(it))
    and is_in_order_of(ids, others)
    and keeps_pins(others, stories)
  claim order.filter(it => others.has(it)) == others

  prove every later in 0..order.size {
    every earlier in 0..later {
      if others.has(order[earlier]) and others.has(order[later]) {
        place_in(ids, order[earlier]) < place_in(ids, order[later])
      }
    }
  } by {
    pair_keeps_its_order(earlier, later, others, order, ids, stories)
  }

  same_members_sorted(
    order.filter(it => others.has(it)),
    others,
    (a, b) => place_in(ids, a) < place_in(ids, b),
  )
}

proof fn pair_keeps_its_order(
  earlier: Int,
  later: Int,
  others: [Story],
  order: [Story],
  ids: [Int],
  stories: [Story],
) {
  require 0 <= earlier < later < order.size
  require order.all_distinct(it => it.id) and keeps_pins(order, stories) and follows_ids(order, ids)
  require is_in_order_of(ids, others) and keeps_pins(others, stories)

  spec a = order[earlier]
  spec b = order[later]

  require others.has(a) and others.has(b)

  claim place_in(ids, a) < place_in(ids, b)

  if a.pin.is_run() {
    prove order.filter(it => it.pin == a.pin) == others.filter(it => it.pin == a.pin)
    prove every it in order { it.pin != a.pin or others.has(it) }
  }
}
