// Each list has one speaker's places. Speakers are numbered from 1.
fn table_of(places: [List<Place>], best_of: Size) -> List<Standing> {
  rank(List.filled_by(places.size, at => {
    own = places[at]
    Score(at + 1, List.filled_by(own.size, n => Finish { contest_id: n, place: own[n] }), best_of)
  }))
}

// Returns each row's speaker, rank and points.
fn rows_of(places: [List<Place>], best_of: Size) -> List<(Int, Int, Int)> {
  table_of(places, best_of).map(row => (row.score.speaker_id, row.rank, row.score.points))
}

fn leader_of(places: [List<Place>], stood_down: [Int] = []) -> Int? {
  leader(table_of(places, 3), Set.of(stood_down))
}

test "turning up more often doesn't beat better results" {
  expect rows_of([[3, 3, 3, 3, 3], [9, 1, 2]], 2) == [(2, 1, 18), (1, 2, 12)]
}

test "a tie on points goes to more wins, and then to the dropped contests" {
  expect rows_of([[2, 2], [3, 1]], 2) == [(2, 1, 16), (1, 2, 16)]
  expect rows_of([[1, 2], [2, 1, 20]], 2) == [(2, 1, 18), (1, 2, 18)]
}

test "nobody leads an empty table, or one that's level at the top" {
  expect leader_of([]) is none
  expect rows_of([[1, 2], [3], [2, 1]], 3) == [(1, 1, 18), (3, 1, 18), (2, 3, 6)]
  expect leader_of([[1, 2], [3], [2, 1]]) is none
  expect leader_of([[2], [2], [1]]) == 3
  expect leader_of([[5]]) == 1
}

test "the lead passes over those who have stood down, wherever they are in the table" {
  expect leader_of([[1], [2], [3]], stood_down: [1]) == 2
  expect leader_of([[1], [2], [3]], stood_down: [2, 99]) == 1
  expect leader_of([[1], [2], [3]], stood_down: [1, 2, 3]) is none
  expect leader_of([[1], [2], [2]], stood_down: [1]) is none
  expect leader_of([[1], [1], [1]], stood_down: [2]) is none
  expect leader_of([[1], [1], [1]], stood_down: [1, 3]) == 2
}

type SmallPlace = Int where 1 <= it <= 9
type Few = Int where 1 <= it <= 4

// The points, and then how many wins, second places and so on.
fn model_key(places: [SmallPlace], best_of: Few) -> List<Int> {
  worth = [10, 8, 6, 5, 4, 3, 2, 1, 1]
  var key: List<Int> = [0], room = Int(best_of)
  for place in 1..=9 {
    finishes = places.count(own => own == place)
    key[0] += min(finishes, room) * worth[place - 1]
    room -= min(finishes, room)
    key.push(finishes)
  }

  key
}

test "the table agrees with a plain model" (
  places: List<List<SmallPlace>>,
  best_of: Few,
  stands_down: List<Bool>,
) {
  keys = places.map(own => model_key(own, best_of))
  expected = List.filled_by(keys.size, at => {
    (at + 1, 1 + keys.count(key => key > keys[at]), keys[at][0])
  })

  widened = places.map(own => own.map(place => Place(place)))
  expect rows_of(widened, best_of) == expected.sorted_by(row => row.1)

  tops = expected.filter(row => row.1 == 1)
  expect leader(table_of(widened, best_of), Set())
    == if tops is [only] { some(only.0) } else { none }

  everyone = expected.map(row => row.0)
  stood_down = Set.of(everyone.filter(id => stands_down.get(id - 1) == true))
  left = everyone.filter(id => not stood_down.has(id))
  expect leader(table_of(widened, best_of), stood_down)
    == left.first_where(id => left.all(other => other == id or keys[id - 1] > keys[other - 1]))
}
