// The lemmas behind the guarantees in placing.stet.
part of placing

// ## A majority's favourite wins

proof fn closing_up_keeps_firsts(cast: [Ballot], eligible: [Int], speaker: Int) {
  require eligible.has(speaker)
  claim votes(closed_up(cast, eligible), speaker, 1) >= votes(cast, speaker, 1)
}

proof fn favourite_wins(placings: [Placing], counted: [Ballot], favourite: Int) {
  require follows_majorities(placings, counted)
  require placings.all_distinct(placing => placing.speaker_id)
  require any placing in placings { placing.speaker_id == favourite }
  claim if 2 * votes(counted, favourite, 1) > counted.size {
    every placing in placings { (placing.place == 1) == (placing.speaker_id == favourite) }
  }

  // Two majorities would share a ballot, which has only one first choice.
  prove if 2 * votes(counted, favourite, 1) > counted.size {
    every placing in placings {
      (placing.majority.place == 1) == (placing.speaker_id == favourite)
    }
  }
}

// ## Settling ties keeps what was true of the majorities

proof fn groups_keep_their_order(placings: [Placing], better: Majority, worse: Majority) {
  claim if is_ahead(better, worse) {
    placings.count(other => is_ahead(other.majority, better))
        + placings.count(other => other.majority == better)
      <= placings.count(other => is_ahead(other.majority, worse))
  }
}

proof fn same_majorities_make_same_ties(
  first: [Placing],
  second: [Placing],
  counted: [Ballot],
  majority: Majority,
) {
  require has_same_majorities(first, second)
  claim first.count(other => other.majority == majority)
    == second.count(other => other.majority == majority)
  claim identical(tie_at(first, counted, majority), tie_at(second, counted, majority))
  claim first.count(other => is_ahead(other.majority, majority))
    == second.count(other => is_ahead(other.majority, majority))
}

// ## The count has one answer, whoever cast which ballot

proof fn settling_ignores_judges(
  placing: Placing,
  placings: [Placing],
  counted: [Ballot],
  shuffled: [Ballot],
  steps: [Step],
) {
  require is_permutation(counted, shuffled)
  claim is_settled(placing, placings, counted, steps)
    == is_settled(placing, placings, shuffled, steps)

  tie = tie_at(placings, counted, placing.majority)
  other = tie_at(placings, shuffled, placing.majority)
  speaker = placing.speaker_id
  tie_breaks.splits_ignore_order(placing.settled_by, tie, other, steps, speaker)
  prove every id in tie.group {
    wins_tie(tie, steps, id, speaker) == wins_tie(other, steps, id, speaker)
  } by {
    tie_breaks.winner_ignores_order(tie, other, steps, id, speaker)
  }
}

proof fn rule_has_one_answer(
  first: [Placing],
  second: [Placing],
  counted: [Ballot],
  steps: [Step],
) {
  require follows_majorities(first, counted), follows_majorities(second, counted)
  require follows_tie_breaks(first, counted, steps), follows_tie_breaks(second, counted, steps)
  require first.map(placing => placing.speaker_id) == second.map(placing => placing.speaker_id)
  claim first == second

  prove every at, own in first { own == second[at] } by {
    same_majorities_make_same_ties(first, second, counted, own.majority)
    tie_breaks.splits_have_one_answer(
      own.settled_by,
      second[at].settled_by,
      tie_at(first, counted, own.majority),
      steps,
      own.speaker_id,
    )
  }
}
