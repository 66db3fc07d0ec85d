// The lemmas which show that the tie-breaks have one answer, whatever order things are listed in.
part of tie_breaks

// The same speakers are level on the same ballots.
pub spec fn is_reordering(tie: Tie, other: Tie) -> Bool {
  is_permutation(tie.counted, other.counted)
    and is_permutation(tie.group, other.group)
    and tie.last_place == other.last_place
    and tie.majority_place == other.majority_place
}

proof fn later_place_ignores_order(tie: Tie, other: Tie, after: Int) {
  require is_reordering(tie, other)
  claim later_place(tie, after) == later_place(other, after)
  decreases tie.last_place - after

  if after < tie.last_place {
    prove every id in tie.group {
      other.group.has(id)
        and tally.votes(tie.counted, id, after + 1) == tally.votes(other.counted, id, after + 1)
    }

    later_place_ignores_order(tie, other, after + 1)
  }
}

proof fn score_ignores_order(tie: Tie, other: Tie, step: Step, speaker: Int) {
  require is_reordering(tie, other)
  claim score_of(tie, step, speaker) == score_of(other, step, speaker)

  later_place_ignores_order(tie, other, tie.majority_place)
}

proof fn split_ignores_order(tie: Tie, other: Tie, step: Step, score: Int) {
  require is_reordering(tie, other)
  claim is_split_by(tie, step) == is_split_by(other, step)
  claim is_reordering(smaller_tie(tie, step, score), smaller_tie(other, step, score))

  prove every id in tie.group {
    other.group.has(id) and score_of(tie, step, id) == score_of(other, step, id)
  } by {
    score_ignores_order(tie, other, step, id)
  }

  filter_same(
    other.group,
    id => score_of(tie, step, id) == score,
    id => score_of(other, step, id) == score,
  )
}

proof fn deciding_step_ignores_order(tie: Tie, other: Tie, steps: [Step]) {
  require is_reordering(tie, other)
  claim deciding_step(tie, steps) == deciding_step(other, steps)

  prove every step in steps { is_split_by(tie, step) == is_split_by(other, step) } by {
    split_ignores_order(tie, other, step, 0)
  }
}

pub proof fn winner_ignores_order(tie: Tie, other: Tie, steps: [Step], a: Int, b: Int) {
  require is_reordering(tie, other)
  claim wins_tie(tie, steps, a, b) == wins_tie(other, steps, a, b)
  decreases tie.group.size

  deciding_step_ignores_order(tie, other, steps)
  if deciding_step(tie, steps) is some(step) {
    score = score_of(tie, step, b)
    score_ignores_order(tie, other, step, a)
    winner_ignores_order(
      smaller_tie(tie, step, score),
      smaller_tie(other, step, score),
      steps,
      a,
      b,
    )
  }
}

pub proof fn splits_ignore_order(
  splits: [Split],
  tie: Tie,
  other: Tie,
  steps: [Step],
  speaker: Int,
) {
  require is_reordering(tie, other)
  claim are_splits_of(splits, tie, steps, speaker) == are_splits_of(splits, other, steps, speaker)
  decreases splits.size

  deciding_step_ignores_order(tie, other, steps)
  if splits.size > 0 and deciding_step(tie, steps) is some(step) {
    score = splits[0].score
    later_place_ignores_order(tie, other, tie.majority_place)
    score_ignores_order(tie, other, step, speaker)
    split_ignores_order(tie, other, step, score)
    splits_ignore_order(
      splits[1..],
      smaller_tie(tie, step, score),
      smaller_tie(other, step, score),
      steps,
      speaker,
    )
  }
}

pub proof fn splits_have_one_answer(
  first: [Split],
  second: [Split],
  tie: Tie,
  steps: [Step],
  speaker: Int,
) {
  require are_splits_of(first, tie, steps, speaker), are_splits_of(second, tie, steps, speaker)
  claim first == second
  decreases first.size

  if deciding_step(tie, steps) is some(step) {
    splits_have_one_answer(
      first[1..],
      second[1..],
      smaller_tie(tie, step, first[0].score),
      steps,
      speaker,
    )
  }
}

// Those who win against a speaker either score better now, or win in the smaller group.
proof fn count_winners(tie: Tie, steps: [Step], step: Step, speaker: Int, own: Int, smaller: Tie) {
  require deciding_step(tie, steps) == some(step)

  require own == score_of(tie, step, speaker), identical(smaller, smaller_tie(tie, step, own))
  claim tie.group.count(other => wins_tie(tie, steps, other, speaker))
    == tie.group.count(other => is_better(step, score_of(tie, step, other), own))
      + smaller.group.count(other => wins_tie(smaller, steps, other, speaker))
}
