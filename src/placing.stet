// Places speakers by majority, and then by their season's tie-breaks.
part placing_proofs

import ./ballots { Ballot, TimeLimits, TimedSpeech, ranks_exactly }
import ./tally { Tally, is_at_or_above, votes }
import ./tie_breaks { Split, Step, Tie, are_splits_of, wins_tie }

// `size` ballots have the speaker at `place` or better. That's more than half of them, and no
// better place has as many as that.
pub data Majority { place: Int, size: Int }

pub data Placing { speaker_id: Int, place: Int, majority: Majority, settled_by: List<Split> }

// ## The rule, in the brief's words

spec fn closed_up(cast: [Ballot], eligible: [Int]) -> [Ballot] {
  cast.map(ballot => ballot.filter(id => eligible.has(id)))
}

spec fn is_best_majority(counted: [Ballot], speaker: Int, majority: Majority) -> Bool {
  majority.place >= 1
    and majority.size == votes(counted, speaker, majority.place)
    and 2 * majority.size > counted.size
    and every better in 1..majority.place { 2 * votes(counted, speaker, better) <= counted.size }
}

spec fn is_ahead(a: Majority, b: Majority) -> Bool {
  a.place < b.place or (a.place == b.place and a.size > b.size)
}

// Each speaker has their best majority, and comes just after all those who are ahead of them.
spec fn shares_ties(placings: [Placing], counted: [Ballot]) -> Bool {
  every placing in placings {
    is_best_majority(counted, placing.speaker_id, placing.majority)
      and placing.place == 1 + placings.count(other => is_ahead(other.majority, placing.majority))
  }
}

// The speaker has one of the places that their group spans, and the first unless a step is shown.
spec fn is_within_group(placing: Placing, placings: [Placing]) -> Bool {
  ahead = placings.count(other => is_ahead(other.majority, placing.majority))
  level = placings.count(other => other.majority == placing.majority)
  ahead < placing.place <= ahead + level
    and (placing.settled_by.size > 0 or placing.place == ahead + 1)
}

// Whatever the tie-breaks say, they only order speakers whose best majorities are the same.
spec fn follows_majorities(placings: [Placing], counted: [Ballot]) -> Bool {
  every placing in placings {
    is_best_majority(counted, placing.speaker_id, placing.majority)
      and is_within_group(placing, placings)
  }
}

spec fn has_same_majorities(first: [Placing], second: [Placing]) -> Bool {
  first.size == second.size and every at, own in first {
    own.speaker_id == second[at].speaker_id and own.majority == second[at].majority
  }
}

spec fn tie_at(placings: [Placing], counted: [Ballot], majority: Majority) -> Tie {
  group = placings.filter(other => other.majority == majority).map(other => other.speaker_id)
  Tie { counted, last_place: placings.size, majority_place: majority.place, group }
}

// The speaker comes just after all those who are ahead of them, by majority or by the steps.
spec fn is_settled(
  placing: Placing,
  placings: [Placing],
  counted: [Ballot],
  steps: [Step],
) -> Bool {
  tie = tie_at(placings, counted, placing.majority)
  ahead = placings.count(other => is_ahead(other.majority, placing.majority))
    + tie.group.count(other => wins_tie(tie, steps, other, placing.speaker_id))
  placing.place == ahead + 1 and are_splits_of(placing.settled_by, tie, steps, placing.speaker_id)
}

spec fn follows_tie_breaks(placings: [Placing], counted: [Ballot], steps: [Step]) -> Bool {
  every placing in placings { is_settled(placing, placings, counted, steps) }
}

// ## Counting

fn find_majority(counted: [Ballot], speaker: Int) -> Majority {
  proved require not counted.is_empty(), every ballot in counted { ballot.has(speaker) }
  claim is_best_majority(counted, speaker, result)

  var place = 1
  loop {
    // Each ballot has the speaker somewhere, so this ends by the last place.
    size = counted.count(ballot => ballot.first_items(place).has(speaker))
    if 2 * size > counted.size { return Majority { place, size } }
    place += 1
  }
}

fn Majority.beats(self, other: Majority) -> Bool {
  if @place == other.place { @size > other.size } else { @place < other.place }
}

// Returns a placing for each speaker, in the order that they're given. Those who are level share.
fn place_by_majority(speakers: [Int], counted: [Ballot]) -> List<Placing> {
  proved require not counted.is_empty(), every ballot in counted { ranks_exactly(ballot, speakers) }
  claim result.size == speakers.size
  claim every at, placing in result { placing.speaker_id == speakers[at] }
  claim shares_ties(result, counted)

  majorities = speakers.map(speaker => (speaker, find_majority(counted, speaker)))
  majorities.map(((speaker_id, majority)) => {
    ahead = majorities.count(((_, other)) => other.beats(majority))
    Placing { speaker_id, place: ahead + 1, majority, settled_by: [] }
  })
}

// Moves one of the `unsettled` down by a place for each speaker whom the steps put ahead of them.
fn break_tie(own: Placing, unsettled: [Placing], counts: Tally, steps: [Step]) -> Placing {
  proved require unsettled.has(own), shares_ties(unsettled, counts.counted)
  proved require identical(counts.speakers, unsettled.map(other => other.speaker_id))
  claim result.speaker_id == own.speaker_id and result.majority == own.majority
  claim is_within_group(result, unsettled)
  claim is_settled(result, unsettled, counts.counted, steps)

  level = unsettled.filter(other => other.majority == own.majority).map(other => other.speaker_id)
  settled = tie_breaks.settle(steps, counts, level, own.majority.place, own.speaker_id)
  Placing { ..own, place: own.place + settled.ahead, settled_by: settled.splits }
}

fn break_ties(unsettled: [Placing], counted: [Ballot], steps: [Step]) -> List<Placing> {
  proved require shares_ties(unsettled, counted)
  proved require every own in unsettled {
    every ballot in counted { ballot.has(own.speaker_id) }
  }

  claim has_same_majorities(result, unsettled)
  claim follows_majorities(result, counted)
  claim follows_tie_breaks(result, counted, steps)

  counts = Tally(unsettled.map(own => own.speaker_id), counted)
  var placings = List<Placing>()
  for own in unsettled {
    invariant every done in placings { is_within_group(done, unsettled) }
    invariant every done in placings { is_settled(done, unsettled, counted, steps) }

    placings.push(break_tie(own, unsettled, counts, steps))
  }

  prove every done in placings {
    is_within_group(done, placings) and is_settled(done, placings, counted, steps)
  } by {
    same_majorities_make_same_ties(placings, unsettled, counted, done.majority)
  }

  placings
}

// Returns the placings of those who kept to time, from the ballots as the judges cast them.
pub fn decide(
  speeches: [TimedSpeech],
  limits: TimeLimits,
  steps: [Step],
  cast: [Ballot],
) -> List<Placing> {
  require not cast.is_empty()
  require speeches.all(own => speeches.count(other => other.speaker_id == own.speaker_id) == 1)
  require cast.all(ballot => {
    speeches.all(speech => ballot.count(id => id == speech.speaker_id) == 1)
  })

  // Everyone who kept to time is placed, and nobody else is.
  claim every id: Int {
    result.any(placing => placing.speaker_id == id) == any speech in speeches {
      speech.speaker_id == id and limits.min_seconds <= speech.seconds <= limits.max_seconds
    }
  }

  // Nobody is placed twice, so nobody pushes those behind them down by two places.
  claim result.all_distinct(placing => placing.speaker_id)

  // The places come from all of the ballots, with only the placed speakers left on them.
  spec in_time = ballots.eligible_speakers(speeches, limits)
  claim follows_majorities(result, closed_up(cast, in_time))
  claim follows_tie_breaks(result, closed_up(cast, in_time), steps)

  // With no tie-breaks nothing is settled, so those who are level share their place.
  claim if steps.size == 0 {
    every placing in result { placing.settled_by.size == 0 }
  }

  // No tie-break lets anyone pass, or catch up with, a speaker who has a better majority.
  claim every a in result {
    every b in result {
      if is_ahead(a.majority, b.majority) { a.place < b.place }
    }
  }

  // The list is in speaking order, whatever the ballots say.
  claim result.map(placing => placing.speaker_id) == in_time

  // A speaker who kept to time, and whom more than half the judges put first, wins alone.
  claim every favourite in in_time {
    if 2 * votes(cast, favourite, 1) > cast.size {
      every placing in result { (placing.place == 1) == (placing.speaker_id == favourite) }
    }
  }

  prove speeches.all_distinct(speech => speech.speaker_id)
  eligible = ballots.eligible_speakers(speeches, limits)
  counted = cast.map(ballot => ballots.close_up(ballot, eligible))
  prove identical(counted, closed_up(cast, eligible))
  placings = break_ties(place_by_majority(eligible, counted), counted, steps)
  prove every favourite in eligible {
    if 2 * votes(cast, favourite, 1) > cast.size {
      every placing in placings { (placing.place == 1) == (placing.speaker_id == favourite) }
    }
  } by {
    closing_up_keeps_firsts(cast, eligible, favourite)
    favourite_wins(placings, counted, favourite)
  }

  prove every a in placings {
    every b in placings {
      if is_ahead(a.majority, b.majority) { a.place < b.place }
    }
  } by {
    groups_keep_their_order(placings, a.majority, b.majority)
  }

  placings
}

// ## What must never happen
// These and the claims of `decide` are the club's guarantees. placing_proofs.stet has the lemmas.

// Whatever one judge writes, a speaker's majority place is no worse than the worst that the other
// judges gave them, and no better than the best.
pub proof fn one_judge_cannot_swing(
  counted: [Ballot],
  judge: Int,
  speaker: Int,
  majority: Majority,
  place: Int,
) {
  require counted.size >= 3, 0 <= judge < counted.size
  require is_best_majority(counted, speaker, majority)
  claim if every at, ballot in counted { at == judge or is_at_or_above(ballot, speaker, place) } {
    majority.place <= place
  }

  claim if every at, ballot in counted {
    at == judge or not is_at_or_above(ballot, speaker, place)
  } {
    majority.place > place
  }
}

// The order of the ballots leaves no trace in the placings, so those can't show who cast which.
pub proof fn judges_are_interchangeable(
  placings: [Placing],
  counted: [Ballot],
  shuffled: [Ballot],
  steps: [Step],
) {
  require is_permutation(counted, shuffled)
  claim follows_majorities(placings, counted) == follows_majorities(placings, shuffled)
  claim follows_tie_breaks(placings, counted, steps)
    == follows_tie_breaks(placings, shuffled, steps)

  prove every placing in placings {
    is_settled(placing, placings, counted, steps) == is_settled(placing, placings, shuffled, steps)
  } by {
    settling_ignores_judges(placing, placings, counted, shuffled, steps)
  }
}

// Nor does it leave one in anything else that the count returns, such as the order of its list.
pub proof fn count_hides_who_cast_which(
  speeches: [TimedSpeech],
  limits: TimeLimits,
  steps: [Step],
  cast: [Ballot],
  shuffled: [Ballot],
) {
  require is_permutation(cast, shuffled), not cast.is_empty()
  require speeches.all_distinct(speech => speech.speaker_id)
  require every ballot in cast {
    every speech in speeches { ballot.count(id => id == speech.speaker_id) == 1 }
  }

  claim decide(speeches, limits, steps, cast) == decide(speeches, limits, steps, shuffled)

  eligible = ballots.eligible_speakers(speeches, limits)
  if decide(speeches, limits, steps, cast) returns first {
    if decide(speeches, limits, steps, shuffled) returns second {
      counted = closed_up(cast, eligible)
      judges_are_interchangeable(second, counted, closed_up(shuffled, eligible), steps)
      rule_has_one_answer(first, second, counted, steps)
    }
  }
}
