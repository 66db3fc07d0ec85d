const limits = TimeLimits { min_seconds: 270, max_seconds: 450 }

test "a speech that's exactly on a limit is in time" {
  expect limits.verdict(269) == :too_short
  expect limits.verdict(270) == :in_time
  expect limits.verdict(450) == :in_time
  expect limits.verdict(451) == :too_long
}

test "only those who kept to time are eligible" {
  speeches = [(1, 451), (2, 300), (3, 0), (4, 450)].map(((speaker_id, seconds)) => {
    TimedSpeech { speaker_id, seconds }
  })

  expect eligible_speakers(speeches, limits) == [2, 4]
}

test "a ballot is complete if it has every speaker once, and nobody else" {
  expect is_complete([3, 1, 2], [1, 2, 3])
  expect not is_complete([3, 1], [1, 2, 3])
  expect not is_complete([3, 1, 1], [1, 2, 3])
  expect not is_complete([3, 1, 2, 1], [1, 2, 3])
  expect not is_complete([3, 1, 2, 4], [1, 2, 3])
  expect not is_complete([], [1])
}

test "closing up keeps the judge's order" {
  expect close_up([4, 3, 1, 2], [1, 2, 3]) == [3, 1, 2]
  expect close_up([4, 3], []).is_empty()
}
