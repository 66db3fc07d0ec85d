// Builds a season's table from each speaker's best few contests.
part standings_proofs

import json { Json }
import sql { Row }

pub type Place = Int where it >= 1

pub table points_for(place: Place) -> u8 {
  1    => 10
  2    => 8
  3    => 6
  4    => 5
  5    => 4
  6    => 3
  7    => 2
  else => 1
}

pub proof fn better_places_earn_no_less(better: Place, worse: Place) {
  claim if better <= worse { points_for(better) >= points_for(worse) }
}

pub data Finish is Json, Row { contest_id: Int, place: Place }

// One speaker's season.
pub type Score {
  pub readonly speaker_id: Int,
  pub readonly points: Int,
  pub readonly counted: List<Finish>,
  pub readonly dropped: List<Finish>,

  // Orders speakers who are level on points: the one with more wins is greater, then the one with
  // more second places, and so on. It includes dropped contests, so a run-off can settle a tie.
  countback: List<Int>,
}
  // No dropped contest was better than a counted one.
  claim is_best_first(@counted + @dropped)
  claim @countback == negated(@counted + @dropped)

spec fn is_best_first(finishes: [Finish]) -> Bool { finishes.sorted((a, b) => a.place < b.place) }
spec fn negated(finishes: [Finish]) -> [Int] { finishes.map(finish => -finish.place) }

pub fn Score.new(speaker_id: Int, finishes: [Finish], best_of: Size) -> Score {
  claim result.speaker_id == speaker_id

  // Each contest is either counted or dropped.
  claim is_permutation(result.counted + result.dropped, finishes)
  claim result.counted.size == min(best_of, finishes.size)
  claim result.points == result.counted.sum(finish => Int(points_for(finish.place)))

  var counted = finishes.sorted_by(finish => finish.place)
  countback = counted.map(finish => -finish.place)
  dropped = counted.split_off(min(best_of, counted.size))
  points = counted.sum(finish => Int(points_for(finish.place)))
  Score { speaker_id, points, counted, dropped, countback }
}

// ## The table's order, in the club's words

spec fn finishes_at(finishes: [Finish], place: Int) -> Int {
  finishes.count(finish => finish.place == place)
}

// `a` took this place more often than `b` did, and each better place just as often.
spec fn wins_at(a: [Finish], b: [Finish], place: Int) -> Bool {
  finishes_at(a, place) > finishes_at(b, place)
    and every better in 1..place { finishes_at(a, better) == finishes_at(b, better) }
}

spec fn wins_countback(a: [Finish], b: [Finish]) -> Bool {
  any finish in a { wins_at(a, b, finish.place) }
}

spec fn is_ahead(a: Score, b: Score) -> Bool {
  a.points > b.points
    or (a.points == b.points and wins_countback(a.counted + a.dropped, b.counted + b.dropped))
}

// ## Ranking

pub data Standing { rank: Int, score: Score }

// Returns the table from the top down. Speakers who can't be told apart share a rank.
pub fn rank(scores: [Score]) -> List<Standing> {
  // Everyone is listed once, and nobody is above someone with more points.
  claim is_permutation(result.map(standing => standing.score), scores)
  claim every at, lower in result {
    every higher in result[..at] { higher.score.points >= lower.score.points }
  }

  // Each speaker comes just after all those who are ahead of them, and the list is in that order.
  claim every standing in result {
    standing.rank == 1 + scores.count(other => is_ahead(other, standing.score))
  }

  claim result.sorted((a, b) => a.rank < b.rank)

  var in_order = copy scores
  in_order.sort_with((a, b) => a.countback > b.countback)
  prove in_order.sorted((a, b) => a.countback > b.countback)
  in_order.sort_by(score => -score.points)

  // The sort is stable, so those who are level on points are still in order of countback.
  prove in_order.sorted((a, b) => sorts_before(a, b))

  var table = List<Standing>()
  for at, score in in_order {
    invariant identical(table.map(standing => standing.score), in_order[..at])
    invariant every standing in table { standing.rank <= at }
    invariant every standing in table {
      standing.rank == 1 + in_order.count(other => is_ahead(other, standing.score))
    }

    proof count_ahead(in_order, at)
    place = if table.last() is some(above) and above.score.is_level_with(score) {
      above.rank
    } else {
      at + 1
    }

    table.push(Standing { rank: place, score })
  }

  table
}

fn Score.is_level_with(self, other: Score) -> Bool {
  @points == other.points and @countback == other.countback
}

// Returns whoever is alone at the top of a table, of those who haven't stood down.
pub fn leader(table: [Standing], stood_down: Set<Int>) -> Int? {
  // A speaker who has stood down is never named.
  claim if result is some(id) { not stood_down.has(id) }

  left = table.filter(standing => not stood_down.has(standing.score.speaker_id))
  top = try left.first()
  if left.get(1) is some(next) and next.rank == top.rank { none } else { top.score.speaker_id }
}

spec fn still_in(scores: [Score], stood_down: Set<Int>) -> [Score] {
  scores.filter(score => not stood_down.has(score.speaker_id))
}

// Nobody is ahead of themselves, so this is everyone else.
spec fn is_ahead_of_the_rest(best: Score, scores: [Score]) -> Bool {
  scores.count(other => is_ahead(best, other)) == scores.size - 1
}

// Of those who haven't stood down, whoever is ahead of everyone else is named, and nobody else is.
// So of two who are level, neither is.
pub proof fn leader_is_ahead_of_the_rest(scores: [Score], stood_down: Set<Int>, id: Int) {
  claim (leader(rank(scores), stood_down) == some(id)) == any best in still_in(scores, stood_down) {
    best.speaker_id == id and is_ahead_of_the_rest(best, still_in(scores, stood_down))
  }

  whole = rank(scores)
  table = whole.filter(standing => not stood_down.has(standing.score.speaker_id))
  listed = table.map(standing => standing.score)
  prove identical(listed, still_in(whole.map(standing => standing.score), stood_down))
  prove is_permutation(listed, still_in(scores, stood_down))
  prove table.sorted((a, b) => a.rank < b.rank)
  prove every standing in whole { scores.has(standing.score) }

  prove every at, best in listed {
    is_ahead_of_the_rest(best, listed)
      == (at == 0 and (table.size == 1 or table[1].rank != table[0].rank))
  } by {
    only_the_top_can_lead(scores, table, listed, at)
  }
}

// Nobody with fewer points represents the club ahead of a speaker, unless they've stood down.
pub proof fn leader_has_most_points(scores: [Score], stood_down: Set<Int>) {
  claim if leader(rank(scores), stood_down) is some(id) {
    any best in scores {
      best.speaker_id == id and every other in scores {
        other.points <= best.points or stood_down.has(other.speaker_id)
      }
    }
  }

  if leader(rank(scores), stood_down) is some(id) {
    leader_is_ahead_of_the_rest(scores, stood_down, id)
    left = still_in(scores, stood_down)
    prove every best in left {
      if is_ahead_of_the_rest(best, left) {
        every other in left { other.points <= best.points }
      }
    } by {
      prove not is_ahead(best, best)
    }
  }
}
