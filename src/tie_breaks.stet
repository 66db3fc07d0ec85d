// Orders speakers who have the same majority place and size, by the steps that their season chose.
part tie_breaks_proofs

import json { Json }
import sql { Row }
import ./ballots { Ballot }
import ./tally { Tally }

pub type Step = head_to_head | majority_sum | later_places
pub Step is Json
pub Step is Row

pub type Steps = List<Step>
  where Step.all.all(step => it.count(other => other == step) <= 1), "can't have a step twice"

// A step that split a group, and one member's score. Only `later_places` has a place.
pub data Split is Json { step: Step, score: Int, place: Int? }

// The steps that split a speaker's groups, and how many speakers those put ahead of them.
pub data Settled { splits: List<Split>, ahead: Int }

// ## The rule, in the club's words

// The `group` are still level, with their majorities at `majority_place` on the `counted` ballots.
pub spec data Tie { counted: List<Ballot>, last_place: Int, majority_place: Int, group: List<Int> }

spec fn differs_at(tie: Tie, place: Int) -> Bool {
  any a in tie.group {
    any b in tie.group {
      tally.votes(tie.counted, a, place) != tally.votes(tie.counted, b, place)
    }
  }
}

spec fn later_place(tie: Tie, after: Int) -> Int? {
  decreases tie.last_place - after

  if after >= tie.last_place { return none }
  if differs_at(tie, after + 1) { after + 1 } else { later_place(tie, after + 1) }
}

spec fn score_of(tie: Tie, step: Step, speaker: Int) -> Int {
  match step {
    :head_to_head => tie.group.count(other => tally.beats(tie.counted, speaker, other))
    :majority_sum => tally.sum_of_places(tie.counted, speaker, tie.majority_place)
    :later_places => {
      place = later_place(tie, tie.majority_place) else return 0
      tally.votes(tie.counted, speaker, place)
    }
  }
}

spec fn is_better(step: Step, score: Int, other: Int) -> Bool {
  if step is :majority_sum { score < other } else { score > other }
}

spec fn is_split_by(tie: Tie, step: Step) -> Bool {
  any a in tie.group {
    any b in tie.group { score_of(tie, step, a) != score_of(tie, step, b) }
  }
}

spec fn deciding_step(tie: Tie, steps: [Step]) -> Step? {
  claim if result is some(found) { is_split_by(tie, found) }

  step = try steps.first()
  if is_split_by(tie, step) { step } else { deciding_step(tie, steps[1..]) }
}

spec fn smaller_tie(tie: Tie, step: Step, score: Int) -> Tie {
  claim if is_split_by(tie, step) { result.group.size < tie.group.size }

  Tie { ..tie, group: tie.group.filter(id => score_of(tie, step, id) == score) }
}

// The steps put `a` ahead of `b`.
pub spec fn wins_tie(tie: Tie, steps: [Step], a: Int, b: Int) -> Bool {
  decreases tie.group.size

  step = deciding_step(tie, steps) else return false
  (first, second) = (score_of(tie, step, a), score_of(tie, step, b))
  if first == second { return wins_tie(smaller_tie(tie, step, second), steps, a, b) }
  is_better(step, first, second)
}

// These are the steps that split a group which the speaker was in, in order, and no others.
pub spec fn are_splits_of(splits: [Split], tie: Tie, steps: [Step], speaker: Int) -> Bool {
  decreases splits.size

  step = deciding_step(tie, steps) else return splits.size == 0
  splits.size > 0
    and splits[0].step == step
    and splits[0].score == score_of(tie, step, speaker)
    and (if step is :later_places {
      splits[0].place == later_place(tie, tie.majority_place)
    } else {
      splits[0].place is none
    })
    and are_splits_of(splits[1..], smaller_tie(tie, step, splits[0].score), steps, speaker)
}

spec fn tie_in(counts: Tally, group: [Int], majority_place: Int) -> Tie {
  Tie { counted: counts.counted, last_place: counts.speakers.size, majority_place, group }
}

// ## Settling

// Speakers who are still level. `later_place` is the first after their majority place at which
// they haven't all got the same number of votes.
data Group { speakers: List<Int>, majority_place: Int, later_place: Int? }

spec fn is_group_in(group: Group, counts: Tally) -> Bool {
  tie = tie_in(counts, group.speakers, group.majority_place)
  group.later_place == later_place(tie, group.majority_place)
    and every id in group.speakers { counts.speakers.has(id) }
}

fn Group.new(counts: Tally, speakers: [Int], majority_place: Int) -> Group {
  proved require every id in speakers { counts.speakers.has(id) }
  spec tie = tie_in(counts, speakers, majority_place)
  claim identical(result.speakers, tie.group) and result.majority_place == majority_place
  claim result.later_place == later_place(tie, majority_place)

  for place in majority_place + 1..counts.speakers.size + 1 {
    invariant later_place(tie, majority_place) == later_place(tie, place - 1)

    if is_uneven(speakers.map(id => counts.votes(id, place))) {
      return Group { speakers, majority_place, later_place: place }
    }
  }

  Group { speakers, majority_place, later_place: none }
}

fn is_uneven(scores: [Int]) -> Bool { scores.any(score => score != scores[0]) }

fn Group.score(self, counts: Tally, step: Step, speaker: Int) -> Int {
  proved require is_group_in(self, counts), counts.speakers.has(speaker)
  claim result == score_of(tie_in(counts, @speakers, @majority_place), step, speaker)

  match step {
    :head_to_head => @speakers.count(other => counts.beats(speaker, other))
    :majority_sum => counts.sum_of_places(speaker, @majority_place)
    :later_places => if @later_place is some(place) { counts.votes(speaker, place) } else { 0 }
  }
}

fn Group.is_split_by(self, counts: Tally, step: Step) -> Bool {
  proved require is_group_in(self, counts)
  claim result == is_split_by(tie_in(counts, @speakers, @majority_place), step)

  is_uneven(@speakers.map(id => @score(counts, step, id)))
}

fn Group.find_step(self, counts: Tally, steps: [Step]) -> Step? {
  proved require is_group_in(self, counts)
  spec tie = tie_in(counts, @speakers, @majority_place)
  claim result == deciding_step(tie, steps)

  for step in steps {
    if @is_split_by(counts, step) { return step }
  }

  none
}

fn Step.prefers(self, score: Int, other: Int) -> Bool {
  match self {
    :head_to_head | :later_places => score > other
    :majority_sum => score < other
  }
}

// Follows one of the `level` speakers into ever smaller groups, until no step splits theirs.
pub fn settle(
  steps: [Step],
  counts: Tally,
  level: [Int],
  majority_place: Int,
  speaker: Int,
) -> Settled {
  proved require level.has(speaker), every id in level { counts.speakers.has(id) }
  spec tie = tie_in(counts, level, majority_place)
  claim are_splits_of(result.splits, tie, steps, speaker)
  claim result.ahead == level.count(other => wins_tie(tie, steps, other, speaker))

  // Nobody is pushed out of the places that their group shared, or moved without a reason.
  claim 0 <= result.ahead < level.size
  claim if result.splits.size == 0 { result.ahead == 0 }
  claim terminates
  decreases level.size

  group = Group(counts, level, majority_place)
  step = group.find_step(counts, steps) else return Settled { splits: [], ahead: 0 }
  own = group.score(counts, step, speaker)
  place = if step is :later_places { group.later_place } else { none }
  split = Split { step, score: own, place }

  var ahead = 0, still_level = List<Int>()
  for at, id in level {
    invariant ahead == level[..at].count(other => is_better(step, score_of(tie, step, other), own))
    invariant identical(still_level, level[..at].filter(other => score_of(tie, step, other) == own))

    score = group.score(counts, step, id)
    if step.prefers(score, own) { ahead += 1 }
    if score == own { still_level.push(id) }
  }

  spec smaller = smaller_tie(tie, step, own)
  prove ahead == tie.group.count(other => is_better(step, score_of(tie, step, other), own))
  prove identical(still_level, smaller.group)
  prove identical(tie_in(counts, still_level, majority_place), smaller)

  // allow(deep-input): each group is smaller than the last, and a contest has at most 50 speakers.
  rest = settle(steps, counts, still_level, majority_place, speaker)
  prove rest.ahead == smaller.group.count(other => wins_tie(smaller, steps, other, speaker))
  proof count_winners(tie, steps, step, speaker, own, smaller)
  Settled { splits: [split] + rest.splits, ahead: ahead + rest.ahead }
}
