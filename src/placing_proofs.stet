// The lemmas which show that settling ties keeps what was true of the majorities.
part of placing

proof fn groups_keep_their_order(placings: [Placing], better: Majority, worse: Majority) {
  claim if is_ahead(better, worse) {
    placings.count(other => is_ahead(other.majority, better))
        + placings.count(other => other.majority == better)
      <= placings.count(other => is_ahead(other.majority, worse))
  }
}

proof fn same_majorities_make_same_ties(
  first: [Placing],
  second: [Placing],
  counted: [Ballot],
  majority: Majority,
) {
  require has_same_majorities(first, second)
  claim first.count(other => other.majority == majority)
    == second.count(other => other.majority == majority)
  claim identical(tie_at(first, counted, majority), tie_at(second, counted, majority))
  claim first.count(other => is_ahead(other.majority, majority))
    == second.count(other => is_ahead(other.majority, majority))
}

proof fn settling_ignores_judges(
  placing: Placing,
  placings: [Placing],
  counted: [Ballot],
  shuffled: [Ballot],
  steps: [Step],
) {
  require is_permutation(counted, shuffled)
  claim is_settled(placing, placings, counted, steps)
    == is_settled(placing, placings, shuffled, steps)

  tie = tie_at(placings, counted, placing.majority)
  other = tie_at(placings, shuffled, placing.majority)
  speaker = placing.speaker_id
  tie_breaks.splits_ignore_order(placing.settled_by, tie, other, steps, speaker)
  prove every id in tie.group {
    wins_tie(tie, steps, id, speaker) == wins_tie(other, steps, id, speaker)
  } by {
    tie_breaks.winner_ignores_order(tie, other, steps, id, speaker)
  }
}
