// Everything that the editor has entered or decided. Only this module can write an anthology's
// stories, so the code that changes them is in its parts, which the next line covers too.
must only panic explicitly

import json { Json }
import unicode
import ./format { Format }
import ./names { is_same_name, name_key, signed_name, tidy }
import ./selection { Aim, Goal }
import ./story { Pin, ProofCount, Story, Votes }

part anthology/pins, anthology/saves, anthology/stories

pub type Anthology {
  pub title: Text = "",
  pub workshop: Text = "",
  pub format: Format = Format {},
  pub aim: Aim = :votes,
  pub fewest_votes: Votes = 0,
  pub seed: Int = 0,
  pub readonly stories: List<Story>,
  // The ids of a settled book's stories, in their order. settled.stet says how they're read.
  pub readonly settled: List<Int>? = none,
}
  claim @stories.all_distinct(it => it.id)
  // Every story has an author, and each member's name has one spelling. The other rules rely on
  // that, since they compare names exactly.
  claim every story in @stories { not story.author.is_blank() }
  claim every a in @stories {
    every b in @stories {
      if is_same_name(a.author, b.author) { a.author == b.author }
    }
  }

pub fn Anthology.new() -> Anthology { Anthology { stories: [] } }

pub fn Anthology.with_format(self, format: Format) -> Anthology { Anthology { ..self, format } }

pub fn Anthology.goal(self) -> Goal { Goal { aim: @aim, fewest_votes: @fewest_votes } }

pub fn Anthology.is_settled(self) -> Bool { @settled is not none }

pub fn Anthology.settle_on(edit self, order: [Story]) { @settled = order.map(it => it.id) }

pub fn Anthology.reopen(edit self) {
  claim identical(self, Anthology { ..old self, settled: none })

  @settled = none
}

// One more than the largest. If a file that was edited by hand leaves no room there, it's the
// first from 1 that's free.
fn unused_number(taken: [Int]) -> Int {
  claim not taken.has(result)

  var number = (taken.max() else 0).checked_add(1) else 1
  while taken.has(number) { number += 1 }
  number
}

fn Anthology.position_of(self, id: Int) -> Size? { @stories.find_where(it => it.id == id) }
