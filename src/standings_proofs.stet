// The lemmas which show that sorting by `Score.countback` gives the club's order.
part of standings

spec fn sorts_before(a: Score, b: Score) -> Bool {
  a.points > b.points or (a.points == b.points and a.countback > b.countback)
}

proof fn greater_key_wins(a: [Finish], b: [Finish]) {
  require is_best_first(a), is_best_first(b), negated(a) > negated(b)
  claim wins_countback(a, b)

  // Equal places cancel out, and the first that differs decides.
  if b.size > 0 and a[0].place == b[0].place {
    greater_key_wins(a[1..], b[1..])
    prove every finish in a[1..] {
      if wins_at(a[1..], b[1..], finish.place) { wins_at(a, b, finish.place) }
    }
  } else {
    prove wins_at(a, b, a[0].place)
  }
}

proof fn keys_decide_countback(a: [Finish], b: [Finish]) {
  require is_best_first(a), is_best_first(b)
  claim wins_countback(a, b) == (negated(a) > negated(b))

  // Whichever has the greater key wins, and they can't both win.
  if negated(a) > negated(b) {
    greater_key_wins(a, b)
  } else if negated(b) > negated(a) {
    greater_key_wins(b, a)
  }
}

proof fn sorting_follows_the_rule(a: Score, b: Score) {
  claim is_ahead(a, b) == sorts_before(a, b)

  keys_decide_countback(a.counted + a.dropped, b.counted + b.dropped)
}

// In a sorted list, everyone above a speaker is ahead of them, unless the last of those is level.
proof fn count_ahead(in_order: [Score], at: Int) {
  require in_order.sorted((a, b) => sorts_before(a, b)), 0 <= at < in_order.size
  claim in_order.count(other => is_ahead(other, in_order[at]))
    == if at > 0
        and in_order[at - 1].points == in_order[at].points
        and in_order[at - 1].countback == in_order[at].countback {
          in_order.count(other => is_ahead(other, in_order[at - 1]))
        } else {
          at
        }

  own = in_order[at]
  prove every other in in_order { is_ahead(other, own) == sorts_before(other, own) } by {
    sorting_follows_the_rule(other, own)
  }

  if at > 0
      and in_order[at - 1].points == own.points
      and in_order[at - 1].countback == own.countback {
    prove every other in in_order { is_ahead(other, own) == is_ahead(other, in_order[at - 1]) }
  } else {
    prove every i, other in in_order { sorts_before(other, own) == (i < at) }
  }
}

proof fn ahead_means_better_rank(scores: [Score], a: Score, b: Score) {
  require scores.has(a), scores.has(b)
  claim is_ahead(a, b)
    == (scores.count(other => is_ahead(other, a)) < scores.count(other => is_ahead(other, b)))

  prove every other in scores {
    is_ahead(other, a) == sorts_before(other, a) and is_ahead(other, b) == sorts_before(other, b)
  } by {
    sorting_follows_the_rule(other, a)
  }

  // Whoever is ahead of the higher one is ahead of the lower one too.
  if is_ahead(a, b) {
    prove every other in scores {
      if is_ahead(other, a) { is_ahead(other, b) }
    }
  } else {
    prove every other in scores {
      if is_ahead(other, b) { is_ahead(other, a) }
    }
  }
}

// `table` has some of the rows of the table of `scores`, in their order.
proof fn only_the_top_can_lead(scores: [Score], table: [Standing], listed: [Score], at: Int) {
  require identical(listed, table.map(standing => standing.score)), 0 <= at < table.size
  require table.sorted((a, b) => a.rank < b.rank)
  require every standing in table {
    scores.has(standing.score)
      and standing.rank == 1 + scores.count(other => is_ahead(other, standing.score))
  }

  claim is_ahead_of_the_rest(listed[at], listed)
    == (at == 0 and (table.size == 1 or table[1].rank != table[0].rank))

  prove every i, other in listed {
    is_ahead(listed[at], other) == (table[at].rank < table[i].rank)
  } by {
    ahead_means_better_rank(scores, listed[at], other)
  }

  prove not is_ahead(listed[at], listed[at]) and not is_ahead(listed[at], listed[0])
}
