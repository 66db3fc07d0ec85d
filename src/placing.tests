const limits = TimeLimits { min_seconds: 270, max_seconds: 450 }

// Speakers are numbered from 1.
fn speeches_of(lengths: [ballots.Seconds]) -> List<TimedSpeech> {
  List.filled_by(lengths.size, at => TimedSpeech { speaker_id: at + 1, seconds: lengths[at] })
}

// Returns each placed speaker's number, place, majority place and majority size.
fn outcome(lengths: [ballots.Seconds], cast: [Ballot]) -> List<(Int, Int, Int, Int)> {
  decide(speeches_of(lengths), limits, cast).map(placing => {
    (placing.speaker_id, placing.place, placing.majority.place, placing.majority.size)
  })
}

test "two judges who put the favourite last don't stop them from winning" {
  cast: List<Ballot> = [[1, 2, 3], [1, 2, 3], [1, 2, 3], [2, 3, 1], [2, 3, 1]]
  expect outcome([300, 300, 300], cast) == [(1, 1, 1, 3), (2, 2, 2, 5), (3, 3, 3, 5)]
}

test "at the same majority place, the larger majority is ahead" {
  cast: List<Ballot> = [[1, 2, 3], [1, 2, 3], [3, 2, 1], [3, 2, 1], [2, 1, 3]]
  expect outcome([300, 300, 300], cast) == [(1, 2, 2, 3), (2, 1, 2, 5), (3, 3, 3, 5)]
}

test "exactly half isn't a majority, and equal majorities share a place" {
  cast: List<Ballot> = [[1, 2, 3], [1, 2, 3], [2, 1, 3], [2, 1, 3]]
  expect outcome([300, 300, 300], cast) == [(1, 1, 2, 4), (2, 1, 2, 4), (3, 3, 3, 4)]
}

test "ballots are closed up before majorities are found" {
  cast: List<Ballot> = [[3, 1, 2], [3, 1, 2], [2, 1, 3]]
  expect outcome([300, 300, 451], cast) == [(1, 1, 1, 2), (2, 2, 2, 3)]
}

test "if everyone is out of time, nobody is placed" {
  expect outcome([0, 451], [[1, 2], [2, 1], [1, 2]]).is_empty()
}
