expect [1, 2, 3, 4, 11, 12, 13, 21, 42].map(n => ordinal(n)).join(" ")
  == "1st 2nd 3rd 4th 11th 12th 13th 21st 42nd"

// Each row has a name, a place, a majority place and a majority size, out of five judges. Each
// speaker is given the same `splits`.
fn explained(rows: [(Str, Int, Int, Int)], splits: List<Split> = []) -> List<Text> {
  field = List.filled_by(rows.size, at => {
    (name, place, majority_place, majority_size) = rows[at]
    PlacedSpeaker {
      place,
      speaker_id: at,
      name,
      seconds: 300,
      majority_place,
      majority_size,
      settled_by: json.AsText(splits),
    }
  })

  field.map(own => placing(own, field, 5))
}

test "an explanation gives the majority, and what settled the place" {
  words = explained([("Amina", 1, 1, 3), ("Brian", 2, 3, 4), ("Chebet", 3, 3, 3)])
  expect words[0]
    == "Counting only speakers who kept to time, 3 of 5 judges ranked Amina 1st, which is a majority."
  expect words[1]
    == "Counting only speakers who kept to time, 4 of 5 judges ranked Brian 3rd or better,"
      + " and there's no majority for a better place."
      + " That's behind Amina, who has a majority at 1st."
      + " It's ahead of Chebet, whose majority at that place is smaller (3)."
  expect words[2].ends_with(" That's behind Brian, whose majority at that place is larger (4).")
}

test "an explanation says when a place is shared" {
  two = explained([("Amina", 1, 2, 4), ("Brian", 1, 2, 4), ("Chebet", 3, 3, 5)])
  expect two[0].ends_with("place. It's level with Brian on both counts, so 1st place is shared.")
  three = explained([("Amina", 1, 2, 3), ("Brian", 1, 2, 3), ("Chebet", 1, 2, 3)])
  expect three[2].ends_with(
    "place. It's level with 2 others on both counts, so 1st place is shared."
  )
}

test "an explanation passes over those who were level, to the nearest other majority" {
  rows = [("Amina", 1, 3, 5), ("Brian", 2, 3, 4), ("Chebet", 3, 3, 4), ("Daudi", 4, 3, 3)]
  words = explained(rows, [Split { step: :majority_sum, score: 9, place: none }])
  for at in [1, 2] {
    expect words[at].contains(
      " That's behind Amina, whose majority at that place is larger (5)."
        + " It's ahead of Daudi, whose majority at that place is smaller (3). It's level with"
    )
  }
}

fn reason(seconds: Seconds) -> Text? {
  limits = TimeLimits { min_seconds: 270, max_seconds: 450 }
  disqualification(TimedSpeaker { speaker_id: 1, name: "Amina", seconds }, limits)
}

test "a disqualification gives the length and the limit" {
  expect reason(245) == "Amina spoke for 4:05, which is under the minimum of 4:30."
  expect reason(451) == "Amina spoke for 7:31, which is over the maximum of 7:30."
  expect reason(450) is none
}
