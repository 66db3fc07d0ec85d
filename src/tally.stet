// Answers the tie-breaks' questions about the closed-up ballots. A large tie asks the same ones
// many times, so the ballots are only searched once.
import ./ballots { Ballot }

// ## The questions

pub spec fn is_at_or_above(ballot: [Int], speaker: Int, place: Int) -> Bool {
  any at, id in ballot { at < place and id == speaker }
}

pub spec fn votes(counted: [Ballot], speaker: Int, place: Int) -> Int {
  counted.count(ballot => is_at_or_above(ballot, speaker, place))
}

spec fn place_on(ballot: [Int], speaker: Int) -> Int { (ballot.find(speaker) else ballot.size) + 1 }

pub spec fn beats(counted: [Ballot], speaker: Int, other: Int) -> Bool {
  2 * counted.count(ballot => place_on(ballot, speaker) < place_on(ballot, other)) > counted.size
}

pub spec fn sum_of_places(counted: [Ballot], speaker: Int, place: Int) -> Int {
  counted.sum(ballot => if is_at_or_above(ballot, speaker, place) {
    place_on(ballot, speaker)
  } else {
    0
  })
}

// ## The answers

pub type Tally {
  pub readonly speakers: List<Int>,
  pub readonly counted: ProofOnly<List<Ballot>>,

  // For each speaker, their place on each ballot, and the speakers whom they beat.
  places: Map<Int, List<Int>>,
  beaten: Map<Int, Set<Int>>,
}
  claim every id in @speakers {
    every ballot in @counted { ballot.has(id) }
  }
  claim has_places(@places, @speakers, @counted)
  claim every id in @speakers {
    @beaten.has(id)
      and every other in @speakers { @beaten[id].has(other) == beats(@counted, id, other) }
  }

spec fn has_places(places: Map<Int, List<Int>>, speakers: [Int], counted: [Ballot]) -> Bool {
  every id in speakers {
    places.has(id) and identical(places[id], counted.map(ballot => place_on(ballot, id)))
  }
}

pub fn Tally.new(speakers: [Int], counted: [Ballot]) -> Tally {
  proved require every id in speakers {
    every ballot in counted { ballot.has(id) }
  }

  claim identical(result.speakers, speakers) and identical(result.counted, counted)

  source: ProofOnly<List<Ballot>> = proof_only(counted)
  var places = Map<Int, List<Int>>(), beaten = Map<Int, Set<Int>>()
  for id in speakers { places[id] = counted.map(ballot => find_place(ballot, id)) }

  for at, id in speakers {
    invariant every done in speakers[..at] {
      beaten.has(done)
        and every other in speakers { beaten[done].has(other) == beats(counted, done, other) }
    }

    beaten[id] = find_beaten(places, speakers, id, source)
  }

  Tally { speakers, counted: source, places, beaten }
}

fn find_place(ballot: [Int], speaker: Int) -> Int {
  proved require ballot.has(speaker)
  claim result == place_on(ballot, speaker)

  (ballot.find(speaker) else panic("each ballot has every speaker")) + 1
}

fn find_beaten(
  places: Map<Int, List<Int>>,
  speakers: [Int],
  speaker: Int,
  counted: ProofOnly<List<Ballot>>,
) -> Set<Int> {
  proved require has_places(places, speakers, counted), speakers.has(speaker)
  claim every other in speakers { result.has(other) == beats(counted, speaker, other) }

  prove every other in speakers {
    range_list(0, counted.size).count(at => places[speaker][at] < places[other][at])
      == counted.count(ballot => place_on(ballot, speaker) < place_on(ballot, other))
  }

  var beaten = Set<Int>()
  for at, other in speakers {
    invariant every id: Int {
      beaten.has(id) == (speakers[..at].has(id) and beats(counted, speaker, id))
    }

    if is_mostly_better(places[speaker], places[other]) { beaten.add(other) }
  }

  beaten
}

fn is_mostly_better(own: [Int], others: [Int]) -> Bool {
  proved require own.size == others.size
  claim result == (2 * range_list(0, own.size).count(at => own[at] < others[at]) > own.size)

  var better = 0
  for at, place in own {
    if place < others[at] { better += 1 }
  }

  2 * better > own.size
}

pub fn Tally.beats(self, speaker: Int, other: Int) -> Bool {
  proved require @speakers.has(speaker), @speakers.has(other)
  claim result == beats(@counted, speaker, other)

  @beaten[speaker].has(other)
}

// Returns how many ballots have the speaker at `place` or better.
pub fn Tally.votes(self, speaker: Int, place: Int) -> Int {
  proved require @speakers.has(speaker)
  claim result == votes(@counted, speaker, place)

  @places[speaker].count(given => given <= place)
}

// Adds up the speaker's places on just those ballots.
pub fn Tally.sum_of_places(self, speaker: Int, place: Int) -> Int {
  proved require @speakers.has(speaker)
  claim result == sum_of_places(@counted, speaker, place)

  @places[speaker].sum(given => if given <= place { given } else { 0 })
}
