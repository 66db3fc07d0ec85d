import random

const limits = TimeLimits { min_seconds: 270, max_seconds: 450 }

// Speakers are numbered from 1.
fn speeches_of(lengths: [ballots.Seconds]) -> List<TimedSpeech> {
  List.filled_by(lengths.size, at => TimedSpeech { speaker_id: at + 1, seconds: lengths[at] })
}

// Reads ballots such as "BAC ACB", where A is speaker 1.
fn lettered(cast: Str) -> List<Ballot> {
  cast.words().map(word => word.bytes.map(letter => Int(letter - 'A') + 1))
}

// Returns each placed speaker's number, place, majority place and majority size.
fn outcome(lengths: [ballots.Seconds], cast: [Ballot]) -> List<(Int, Int, Int, Int)> {
  decide(speeches_of(lengths), limits, [], cast).map(placing => {
    (placing.speaker_id, placing.place, placing.majority.place, placing.majority.size)
  })
}

test "two judges who put the favourite last don't stop them from winning" {
  cast = lettered("ABC ABC ABC BCA BCA")
  expect outcome([300, 300, 300], cast) == [(1, 1, 1, 3), (2, 2, 2, 5), (3, 3, 3, 5)]
}

test "at the same majority place, the larger majority is ahead" {
  cast = lettered("ABC ABC CBA CBA BAC")
  expect outcome([300, 300, 300], cast) == [(1, 2, 2, 3), (2, 1, 2, 5), (3, 3, 3, 5)]
}

test "exactly half isn't a majority, and equal majorities share a place" {
  cast = lettered("ABC ABC BAC BAC")
  expect outcome([300, 300, 300], cast) == [(1, 1, 2, 4), (2, 1, 2, 4), (3, 3, 3, 4)]
}

test "ballots are closed up before majorities are found" {
  cast = lettered("CAB CAB BAC")
  expect outcome([300, 300, 451], cast) == [(1, 1, 1, 2), (2, 2, 2, 3)]
}

test "if everyone is out of time, nobody is placed" {
  expect outcome([0, 451], lettered("AB BA AB")).is_empty()
}

// ## A plain model, which finds each majority place as the middle of a speaker's sorted ranks

fn model(lengths: [ballots.Seconds], cast: [Ballot]) -> List<(Int, Int, Int, Int)> {
  var keys = List<(Int, (Int, Int))>()
  for at, seconds in lengths {
    if not (270 <= seconds <= 450) { continue }
    var ranks = List<Int>()
    for ballot in cast {
      var rank = 0
      for id in ballot {
        if 270 <= lengths[id - 1] <= 450 { rank += 1 }
        if id == at + 1 { ranks.push(rank) }
      }
    }

    middle = ranks.sorted()[ranks.size / 2]
    keys.push((at + 1, (middle, -ranks.count(rank => rank <= middle))))
  }

  in_order = keys.map(((_, key)) => key).sorted()
  keys.map(((id, key)) => (id, (in_order.find(key) else panic("it's listed")) + 1, key.0, -key.1))
}

// A judge's marks for five speakers, who are ranked in order of them.
type Marks = [u8; 5]

test "placings agree with the plain model" (first: Marks, others: List<Marks>, is_late: [Bool; 5]) {
  lengths = List<ballots.Seconds>.filled_by(5, at => if is_late[at] { 451 } else { 450 })
  var cast = List<Ballot>()
  for marks in [first] + others { cast.push([1, 2, 3, 4, 5].sorted_by(id => marks[id - 1])) }
  expect outcome(lengths, cast) == model(lengths, cast)
}

test "every way for four judges to rank three speakers agrees with the plain model" {
  orders = lettered("ABC ACB BAC BCA CAB CBA")
  for n in 0..6.pow(4) {
    cast = List.filled_by(4, judge => copy orders[n / 6.pow(judge) % 6])
    expect outcome([300, 300, 300], cast) == model([300, 300, 300], cast)
    expect outcome([300, 200, 300], cast) == model([300, 200, 300], cast)
  }
}

// ## Tie-breaks

const all_steps: List<Step> = [:head_to_head, :majority_sum, :later_places]

// Returns each placed speaker's place and scores, from A on.
fn settled(cast: Str, steps: [Step] = all_steps, late: Int? = none) -> List<Text> {
  rankings = lettered(cast)
  lengths =
    List<ballots.Seconds>.filled_by(rankings[0].size, at => if late == at + 1 { 451 } else { 300 })
  decide(speeches_of(lengths), limits, steps, rankings).map(placing => {
    var words = "{placing.place}"
    for split in placing.settled_by {
      words.add(" {split.step.name}={split.score}")
      if split.place is some(place) { words.add("@{place}") }
    }

    words
  })
}

test "the first listed step that splits a group settles it" {
  expect settled("BACD DACB CBAD") == ["2 head_to_head=0", "1 head_to_head=1", "3", "4"]
  expect settled("BACD DACB CBAD", [:later_places, :head_to_head])
    == ["1 later_places=3@3", "2 later_places=2@3", "3", "4"]
  expect settled("BACD DACB CBAD", []) == ["1", "1", "3", "4"]
}

test "half the judges aren't a head-to-head win, and sums are of the closed-up ballots" {
  expect settled("DBCA CABD DBAC ADBC", late: 4) == ["2 majority_sum=5", "1 majority_sum=4", "3"]
}

test "those who are still level start again from the first step, or share their place" {
  expect settled("BDAC DACB DCBA") == [
    "3 majority_sum=5 head_to_head=1",
    "2 majority_sum=4",
    "4 majority_sum=5 head_to_head=0",
    "1",
  ]
  expect settled("BDAC DACB DCBA", [:majority_sum])
    == ["3 majority_sum=5", "2 majority_sum=4", "3 majority_sum=5", "1"]
}

test "a speaker with a larger majority at the same place isn't in the group" {
  expect settled("BAC ACB CAB CBA ABC") == ["1", "3 head_to_head=0", "2 head_to_head=1"]
}

test "a group that no step splits shares its place" {
  expect settled("ABC BCA CAB") == ["1", "1", "1"]
}

// ## A plain model of the tie-breaks, which splits whole groups and reads the ballots afresh

fn rank_on(ballot: [Int], id: Int) -> Int { (ballot.find(id) else panic("it's ranked")) + 1 }

// Returns a score for each member of the group, or nothing if the step has none to give.
fn model_scores(step: Step, group: [Int], majority_place: Int, counted: [Ballot]) -> List<Split> {
  match step {
    :head_to_head => group.map(id => {
      score = group.count(other => {
        counted.count(ballot => rank_on(ballot, id) < rank_on(ballot, other)) > counted.size / 2
      })

      Split { step, score, place: none }
    })
    :majority_sum => group.map(id => {
      in_majority = counted.filter(ballot => ballot[..majority_place].has(id))
      Split { step, score: in_majority.sum(ballot => rank_on(ballot, id)), place: none }
    })
    :later_places => {
      for place in majority_place + 1..=counted[0].size {
        scores = group.map(id => counted.count(ballot => ballot[..place].has(id)))
        if Set.of(scores).size > 1 { return scores.map(score => Split { step, score, place }) }
      }

      []
    }
  }
}

// Settles a group who share a place in `placings`.
fn model_split(edit placings: Map<Int, Placing>, group: [Int], steps: [Step], counted: [Ballot]) {
  (shared_place, majority) = (placings[group[0]].place, placings[group[0]].majority)
  for step in steps {
    splits = model_scores(step, group, majority.place, counted)
    var best_first = Set.of(splits.map(split => split.score)).keys().sorted()
    if best_first.size < 2 { continue }
    if step is not :majority_sum { best_first.reverse() }

    var place = shared_place
    for score in best_first {
      var smaller = List<Int>()
      for at, id in group {
        if splits[at].score != score { continue }
        placings[id].place = place
        placings[id].settled_by.push(splits[at])
        smaller.push(id)
      }

      if smaller.size > 1 { model_split(edit placings, smaller, steps, counted) }
      place += smaller.size
    }

    return
  }
}

// It starts from the count without tie-breaks, which the first model checks.
fn settled_model(speeches: [TimedSpeech], steps: [Step], cast: [Ballot]) -> List<Placing> {
  unsettled = decide(speeches, limits, [], cast)
  var placings = Map.of(unsettled, placing => (placing.speaker_id, placing))
  counted = cast.map(ballot => ballot.filter(id => placings.has(id)))
  for _, group in unsettled.group_by(placing => placing.place) {
    model_split(edit placings, group.map(placing => placing.speaker_id), steps, counted)
  }

  placings.values()
}

data Drawn { speeches: List<TimedSpeech>, steps: List<Step>, cast: List<Ballot> }

// Half of these have ballots that are nearly rotations of each other, which makes large groups.
fn draw_contest(edit rng: random.Rng) -> Drawn {
  ids = List.filled_by(Size(2 + rng.below(8)), at => at + 1)
  is_rotated = rng.below(2) == 0
  var cast = List<Ballot>()
  for judge in 0..if is_rotated { 2 * ids.size } else { 3 + rng.below(5) } {
    var ballot = ids[judge % ids.size..] + ids[..judge % ids.size]
    if is_rotated {
      at = rng.below(ids.size - 1)
      if rng.below(4) == 0 { ballot.swap(at, at + 1) }
    } else {
      rng.shuffle(edit ballot)
    }

    cast.push(ballot)
  }

  var steps = copy all_steps
  rng.shuffle(edit steps)
  steps.truncate(Size(1 + rng.below(3)))
  lengths =
    List<ballots.Seconds>.filled_by(ids.size, _ => if rng.below(12) == 0 { 451 } else { 300 })
  Drawn { speeches: speeches_of(lengths), steps, cast }
}

test "tie-breaks agree with the plain model" {
  var rng = random.new(1), most_splits = 0
  for _ in 0..3000 {
    Drawn { speeches, steps, cast } = draw_contest(edit rng)
    placings = decide(speeches, limits, steps, cast)
    expect placings == settled_model(speeches, steps, cast)
    for placing in placings { most_splits = max(most_splits, placing.settled_by.size) }
  }

  expect most_splits >= 4
}

test "no place or score depends on who cast which ballot, the speaking order or anyone's id" {
  var rng = random.new(2)
  for _ in 0..1000 {
    Drawn { speeches, steps, cast } = draw_contest(edit rng)
    var new_ids = List.filled_by(speeches.size, at => 100 + at)
    rng.shuffle(edit new_ids)
    var reordered =
      speeches.map(speech => TimedSpeech { ..speech, speaker_id: new_ids[speech.speaker_id - 1] })
    rng.shuffle(edit reordered)
    var swapped = cast.map(ballot => ballot.map(id => new_ids[id - 1]))
    rng.shuffle(edit swapped)

    again = decide(reordered, limits, steps, swapped)
    for placing in decide(speeches, limits, steps, cast) {
      expect again.has(Placing { ..placing, speaker_id: new_ids[placing.speaker_id - 1] })
    }
  }
}
