// Places speakers by majority, and then by their season's tie-breaks.
import ./ballots { Ballot, TimeLimits, TimedSpeech, ranks_exactly }
import ./tally { Tally }
import ./tie_breaks { Split, Step }

// `size` ballots have the speaker at `place` or better. That's more than half of them, and no
// better place has as many as that.
pub data Majority { place: Int, size: Int }

pub data Placing { speaker_id: Int, place: Int, majority: Majority, settled_by: List<Split> }

// ## The rule, in the brief's words

spec fn closed_up(cast: [Ballot], eligible: [Int]) -> [Ballot] {
  cast.map(ballot => ballot.filter(id => eligible.has(id)))
}

spec fn is_at_or_above(ballot: [Int], speaker: Int, place: Int) -> Bool {
  any at, id in ballot { at < place and id == speaker }
}

spec fn votes(counted: [Ballot], speaker: Int, place: Int) -> Int {
  counted.count(ballot => is_at_or_above(ballot, speaker, place))
}

spec fn is_best_majority(counted: [Ballot], speaker: Int, majority: Majority) -> Bool {
  majority.place >= 1
    and majority.size == votes(counted, speaker, majority.place)
    and 2 * majority.size > counted.size
    and every better in 1..majority.place { 2 * votes(counted, speaker, better) <= counted.size }
}

spec fn is_ahead(a: Majority, b: Majority) -> Bool {
  a.place < b.place or (a.place == b.place and a.size > b.size)
}

// Each speaker has their best majority, and comes just after all those who are ahead of them.
spec fn follows_majorities(placings: [Placing], counted: [Ballot]) -> Bool {
  every placing in placings {
    is_best_majority(counted, placing.speaker_id, placing.majority)
      and placing.place == 1 + placings.count(other => is_ahead(other.majority, placing.majority))
  }
}

// ## Counting

fn find_majority(counted: [Ballot], speaker: Int) -> Majority {
  proved require not counted.is_empty(), every ballot in counted { ballot.has(speaker) }
  claim is_best_majority(counted, speaker, result)

  var place = 1
  loop {
    // Each ballot has the speaker somewhere, so this ends by the last place.
    size = counted.count(ballot => ballot.first_items(place).has(speaker))
    if 2 * size > counted.size { return Majority { place, size } }
    place += 1
  }
}

fn Majority.beats(self, other: Majority) -> Bool {
  if @place == other.place { @size > other.size } else { @place < other.place }
}

// Returns a placing for each speaker, in the order that they're given.
fn place_by_majority(speakers: [Int], counted: [Ballot], steps: [Step]) -> List<Placing> {
  proved require not counted.is_empty(), every ballot in counted { ranks_exactly(ballot, speakers) }
  claim result.size == speakers.size
  claim every at, placing in result { placing.speaker_id == speakers[at] }
  claim follows_majorities(result, counted)

  majorities = speakers.map(speaker => (speaker, find_majority(counted, speaker)))
  counts = Tally(speakers, counted)
  majorities.map(((speaker_id, majority)) => {
    ahead = majorities.count(((_, other)) => other.beats(majority))
    level = majorities.filter(((_, other)) => other == majority).map(((id, _)) => id)
    settled = tie_breaks.settle(steps, counts, level, majority.place, speaker_id)
    Placing { speaker_id, place: ahead + settled.ahead + 1, majority, settled_by: settled.splits }
  })
}

// Returns the placings of those who kept to time, from the ballots as the judges cast them.
pub fn decide(
  speeches: [TimedSpeech],
  limits: TimeLimits,
  steps: [Step],
  cast: [Ballot],
) -> List<Placing> {
  require not cast.is_empty()
  require speeches.all(own => speeches.count(other => other.speaker_id == own.speaker_id) == 1)
  require cast.all(ballot => {
    speeches.all(speech => ballot.count(id => id == speech.speaker_id) == 1)
  })

  // Everyone who kept to time is placed, and nobody else is.
  claim every id: Int {
    result.any(placing => placing.speaker_id == id) == any speech in speeches {
      speech.speaker_id == id and limits.min_seconds <= speech.seconds <= limits.max_seconds
    }
  }

  // Nobody is placed twice, so nobody pushes those behind them down by two places.
  claim result.all_distinct(placing => placing.speaker_id)

  // The places come from all of the ballots, with only the placed speakers left on them.
  spec in_time = ballots.eligible_speakers(speeches, limits)
  claim follows_majorities(result, closed_up(cast, in_time))

  // The list is in speaking order, whatever the ballots say.
  claim result.map(placing => placing.speaker_id) == in_time

  // A speaker who kept to time, and whom more than half the judges put first, wins alone.
  claim every favourite in in_time {
    if 2 * votes(cast, favourite, 1) > cast.size {
      every placing in result { (placing.place == 1) == (placing.speaker_id == favourite) }
    }
  }

  prove speeches.all_distinct(speech => speech.speaker_id)
  eligible = ballots.eligible_speakers(speeches, limits)
  counted = cast.map(ballot => ballots.close_up(ballot, eligible))
  prove identical(counted, closed_up(cast, eligible))
  placings = place_by_majority(eligible, counted, steps)
  prove every favourite in eligible {
    if 2 * votes(cast, favourite, 1) > cast.size {
      every placing in placings { (placing.place == 1) == (placing.speaker_id == favourite) }
    }
  } by {
    closing_up_keeps_firsts(cast, eligible, favourite)
    favourite_wins(placings, counted, favourite)
  }

  placings
}

// ## What must never happen

proof fn closing_up_keeps_firsts(cast: [Ballot], eligible: [Int], speaker: Int) {
  require eligible.has(speaker)
  claim votes(closed_up(cast, eligible), speaker, 1) >= votes(cast, speaker, 1)
}

proof fn favourite_wins(placings: [Placing], counted: [Ballot], favourite: Int) {
  require follows_majorities(placings, counted)
  require any placing in placings { placing.speaker_id == favourite }
  claim if 2 * votes(counted, favourite, 1) > counted.size {
    every placing in placings { (placing.place == 1) == (placing.speaker_id == favourite) }
  }

  // Two majorities would share a ballot, which has only one first choice.
  prove if 2 * votes(counted, favourite, 1) > counted.size {
    every placing in placings {
      (placing.majority.place == 1) == (placing.speaker_id == favourite)
    }
  }
}

// Whatever one judge writes, a speaker's majority place is no worse than the worst that the other
// judges gave them, and no better than the best.
pub proof fn one_judge_cannot_swing(
  counted: [Ballot],
  judge: Int,
  speaker: Int,
  majority: Majority,
  place: Int,
) {
  require counted.size >= 3, 0 <= judge < counted.size
  require is_best_majority(counted, speaker, majority)
  claim if every at, ballot in counted { at == judge or is_at_or_above(ballot, speaker, place) } {
    majority.place <= place
  }

  claim if every at, ballot in counted {
    at == judge or not is_at_or_above(ballot, speaker, place)
  } {
    majority.place > place
  }
}

// The order of the ballots leaves no trace in the placings, so those can't show who cast which.
pub proof fn judges_are_interchangeable(
  placings: [Placing],
  counted: [Ballot],
  shuffled: [Ballot],
) {
  require is_permutation(counted, shuffled)
  claim follows_majorities(placings, counted) == follows_majorities(placings, shuffled)
}

// Nor does it leave one in anything else that the count returns, such as the order of its list.
pub proof fn count_hides_who_cast_which(
  speeches: [TimedSpeech],
  limits: TimeLimits,
  steps: [Step],
  cast: [Ballot],
  shuffled: [Ballot],
) {
  require is_permutation(cast, shuffled), not cast.is_empty()
  require speeches.all_distinct(speech => speech.speaker_id)
  require every ballot in cast {
    every speech in speeches { ballot.count(id => id == speech.speaker_id) == 1 }
  }

  claim decide(speeches, limits, steps, cast) == decide(speeches, limits, steps, shuffled)

  eligible = ballots.eligible_speakers(speeches, limits)
  (first, second) =
    (decide(speeches, limits, steps, cast), decide(speeches, limits, steps, shuffled))
  judges_are_interchangeable(second, closed_up(cast, eligible), closed_up(shuffled, eligible))
  rule_has_one_answer(first, second, closed_up(cast, eligible))
}

proof fn rule_has_one_answer(first: [Placing], second: [Placing], counted: [Ballot]) {
  require follows_majorities(first, counted), follows_majorities(second, counted)
  require first.map(placing => placing.speaker_id) == second.map(placing => placing.speaker_id)
  claim first == second

  prove first.size == second.size
}
