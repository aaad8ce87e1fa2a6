// Puts the chosen stories in order, so that the pins hold and neighbors are unlike each other.
import random
import ./story { Pin, Story }

// Something that a reader would notice twice in a row. `cost` is how hard the order avoids it.
pub table Echo | cost: Int {
  author       | 16
  mood         | 12
  near_mood    | 2
  narrator     | 1
}

pub fn Echo.is_between(self, a: Story, b: Story) -> Bool {
  match self {
    :author => a.author == b.author
    :mood => a.mood == b.mood
    :near_mood => (a.mood.weight - b.mood.weight).abs() == 1
    :narrator => a.narrator == b.narrator
  }
}

// Many orders are equally good, and `seed` picks among them.
pub fn arrange(stories: [Story], seed: Int) -> List<Story> {
  proved require stories.all_distinct(it => it.id)
  claim is_permutation(result, stories)
  claim keeps_pins(result, stories)

  in_blocks(stories, mix(stories, seed))
}

// Puts the stories in the order of `ids` as far as the pins allow, and the rest after those. A
// story that's in the way of a run goes just outside it.
pub fn arrange_like(stories: [Story], ids: [Int]) -> List<Story> {
  proved require stories.all_distinct(it => it.id)
  claim is_permutation(result, stories)
  claim keeps_pins(result, stories)
  claim follows_ids(result, ids)

  queue = stories.sorted_by(it => position_in(ids, it))
  blocks = queue.map(it => block_of(it))
  order = in_blocks(stories, blocks)
  proof follows_queue(order, queue, ids)
  order
}

pub fn position_in(ids: [Int], story: Story) -> Size { ids.find(story.id) else ids.size }

pub spec fn follows_ids(order: [Story], ids: [Int]) -> Bool {
  every later in 0..order.size {
    every earlier in 0..later { may_precede(order[earlier], order[later], order, ids) }
  }
}

// A story only goes ahead of one that `ids` has before it if a pin takes it there.
spec fn may_precede(a: Story, b: Story, order: [Story], ids: [Int]) -> Bool {
  a.pin == :opening or b.pin == :closing or any other in order {
    (other == a or (other.pin == a.pin and a.pin is :sequence(_)))
      and position_in(ids, other) <= position_in(ids, b)
  }
}

fn in_blocks(stories: [Story], blocks: [Block]) -> List<Story> {
  proved require stories.all_distinct(it => it.id)
  claim is_permutation(result, stories)
  claim is_ranked(result, blocks)
  claim follows_pins(result)
  claim every pin: Pin {
    if pin.is_run() {
      result.filter(it => it.pin == pin) == stories.filter(it => it.pin == pin)
    }
  } by {
    keeps_run(result, stories, pin)
  }

  stories.sorted_by(story => rank(block_of(story), blocks))
}

spec fn is_ranked(order: [Story], blocks: [Block]) -> Bool {
  every later in 0..order.size {
    every earlier in 0..later {
      (a, b) = (order[earlier], order[later])
      a.pin == :opening
        or b.pin == :closing
        or (blocks.find(block_of(a)) is some(first)
          and blocks.find(block_of(b)) is some(second)
          and first <= second)
    }
  }
}

// A block is ranked by its first story in the queue.
proof fn follows_queue(order: [Story], queue: [Story], ids: [Int]) {
  require is_permutation(order, queue) and order.all_distinct(it => it.id)
  require follows_pins(order) and is_ranked(order, queue.map(it => block_of(it)))
  require every later in 0..queue.size {
    every earlier in 0..later {
      position_in(ids, queue[earlier]) <= position_in(ids, queue[later])
    }
  }

  claim follows_ids(order, ids)

  prove every later in 0..order.size {
    every earlier in 0..later { may_precede(order[earlier], order[later], order, ids) }
  }
}

// Each run is in its place and whole, in the order that the editor gave it among `stories`.
pub spec fn keeps_pins(order: [Story], stories: [Story]) -> Bool {
  follows_pins(order) and every pin: Pin {
    if pin is :opening | :sequence(_) | :closing {
      order.filter(it => it.pin == pin) == stories.filter(it => it.pin == pin)
    }
  }
}

// Nothing comes before the opening, after the closing, or inside a sequence.
pub spec fn follows_pins(stories: [Story]) -> Bool {
  every later in 0..stories.size {
    every earlier in 0..later {
      (a, b) = (stories[earlier].pin, stories[later].pin)
      (b != :opening or a == :opening)
        and (a != :closing or b == :closing)
        and if a == b and a is :sequence(_) {
          every at in earlier..later { stories[at].pin == a }
        }
    }
  }
}

spec fn comes_before(a: Story, b: Story, stories: [Story]) -> Bool {
  any later in 0..stories.size {
    any earlier in 0..later { stories[earlier] == a and stories[later] == b }
  }
}

// A run is unchanged if no two of its stories have changed places.
proof fn keeps_run(ordered: [Story], stories: [Story], pin: Pin) {
  require is_permutation(ordered, stories) and stories.all_distinct(it => it.id)
  require every later in 0..ordered.size {
    every earlier in 0..later {
      if ordered[earlier].pin == pin and ordered[later].pin == pin {
        comes_before(ordered[earlier], ordered[later], stories)
      }
    }
  }

  claim ordered.filter(it => it.pin == pin) == stories.filter(it => it.pin == pin)

  prove every at, story in stories { position(story, stories) == at }

  same_members_sorted(
    ordered.filter(it => it.pin == pin),
    stories.filter(it => it.pin == pin),
    (a, b) => position(a, stories) < position(b, stories),
  )
}

spec fn position(story: Story, stories: [Story]) -> Int { stories.find(story) else -1 }

// What moves as one: the stories that are pinned together, or a single story.
type Block = run(Pin) | single(id: Int)

fn block_of(story: Story) -> Block {
  if story.pin.is_run() { :run(story.pin) } else { :single(story.id) }
}

fn rank(block: Block, blocks: [Block]) -> Int {
  match block {
    :run(:opening) => -1
    :run(:closing) => blocks.size
    else => blocks.find(block) else panic("every block has been mixed")
  }
}

fn mix(stories: [Story], seed: Int) -> List<Block> {
  // The opening and the closing are there even if they're empty, so that the ends never move.
  var groups = Map<Block, List<Story>>()
  groups[:run(:opening)] = []
  for story in stories {
    if story.pin != :closing { groups.get_or_insert(block_of(story), []).push(story) }
  }

  groups[:run(:closing)] = stories.filter(story => story.pin == :closing)

  (blocks, runs) = (groups.keys(), groups.values())
  costs = runs.map(before => runs.map(after => cost_of_join(before, after)))
  cheapest_path(costs, seed).map(at => blocks[at])
}

fn cost_of_join(before: [Story], after: [Story]) -> Int {
  last = before.last() else return 0
  first = after.first() else return 0
  Echo.all.sum(echo => if echo.is_between(last, first) { echo.cost } else { 0 })
}

const tries_per_block = 300
const first_slack = Echo.author.cost + Echo.mood.cost

// Looks for the cheapest way from the first block to the last, through all the others. It keeps
// exchanging two stretches of its path. At first it also accepts a worse path, so as not to be
// trapped by its early choices.
fn cheapest_path(costs: [List<Int>], seed: Int) -> List<Int> {
  var rng = random.new(seed)
  var path = List.filled_by(costs.size, at => Int(at))
  var best = copy path, best_cost = cost_of_path(path, costs)
  tries = tries_per_block * costs.size
  for tries_left in reverse 0..tries {
    next = exchange_stretches(path, edit rng)
    cost = cost_of_path(next, costs)
    if cost > best_cost + first_slack * tries_left.pow(2) / tries.pow(2) { continue }
    if cost <= best_cost { (best, best_cost) = (copy next, cost) }
    path = next
  }

  best
}

fn exchange_stretches(path: [Int], edit rng: random.Rng) -> List<Int> {
  cuts = List.filled_by(3, _ => 1 + rng.below(path.size - 1)).sorted()
  var moved: List<Int> = path[cuts[0]..cuts[1]]
  if rng.chance(0.5) { moved.reverse() }
  path[..cuts[0]] + path[cuts[1]..cuts[2]] + moved + path[cuts[2]..]
}

fn cost_of_path(path: [Int], costs: [List<Int>]) -> Int {
  var total = 0
  for at in 1..path.size { total += costs[path[at - 1]][path[at]] }
  total
}
