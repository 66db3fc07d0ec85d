// Orders speakers who have the same majority place and size, by the steps that their season chose.
import json { Json }
import sql { Row }
import ./tally { Tally }

pub type Step = head_to_head | majority_sum | later_places
pub Step is Json
pub Step is Row

pub type Steps = List<Step>
  where Step.all.all(step => it.count(other => other == step) <= 1), "can't have a step twice"

// A step that split a group, and one member's score. Only `later_places` has a place.
pub data Split is Json { step: Step, score: Int, place: Int? }

// The steps that split a speaker's groups, and how many speakers those put ahead of them.
pub data Settled { splits: List<Split>, ahead: Int }

// ## Settling

// Speakers who are still level. `later_place` is the first after their majority place at which
// they haven't all got the same number of votes.
data Group { speakers: List<Int>, majority_place: Int, later_place: Int? }

fn Group.new(counts: Tally, take speakers: List<Int>, majority_place: Int) -> Group {
  for place in majority_place + 1..counts.last_place + 1 {
    if is_uneven(speakers.map(id => counts.votes(id, place))) {
      return Group { speakers, majority_place, later_place: place }
    }
  }

  Group { speakers, majority_place, later_place: none }
}

fn is_uneven(scores: [Int]) -> Bool { scores.any(score => score != scores[0]) }

fn Group.score(self, counts: Tally, step: Step, speaker: Int) -> Int {
  match step {
    :head_to_head => @speakers.count(other => counts.beats(speaker, other))
    :majority_sum => counts.sum_of_places(speaker, @majority_place)
    :later_places => if @later_place is some(place) { counts.votes(speaker, place) } else { 0 }
  }
}

fn Step.prefers(self, score: Int, other: Int) -> Bool {
  match self {
    :head_to_head | :later_places => score > other
    :majority_sum => score < other
  }
}

// Follows one of the `level` speakers into ever smaller groups, until no step splits theirs.
pub fn settle(
  steps: [Step],
  counts: Tally,
  level: [Int],
  majority_place: Int,
  speaker: Int,
) -> Settled {
  group = Group(counts, level, majority_place)
  step = steps.first_where(listed => is_uneven(level.map(id => group.score(counts, listed, id))))
    else return Settled { splits: [], ahead: 0 }

  own = group.score(counts, step, speaker)
  split = Split {
    step,
    score: own,
    place: if step is :later_places { group.later_place } else { none },
  }

  ahead = level.count(id => step.prefers(group.score(counts, step, id), own))
  still_level = level.filter(id => group.score(counts, step, id) == own)
  rest = settle(steps, counts, still_level, majority_place, speaker)
  Settled { splits: [split] + rest.splits, ahead: ahead + rest.ahead }
}
