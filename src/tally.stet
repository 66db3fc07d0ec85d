// Answers the tie-breaks' questions about the closed-up ballots. A large tie asks the same ones
// many times, so the ballots are only searched once.
import ./ballots { Ballot }

pub type Tally {
  pub readonly last_place: Int,

  // For each speaker, their place on each ballot, and the speakers whom they beat.
  places: Map<Int, List<Int>>,
  beaten: Map<Int, Set<Int>>,
}

pub fn Tally.new(speakers: [Int], counted: [Ballot]) -> Tally {
  places = Map.of(speakers, id => (id, counted.map(ballot => find_place(ballot, id))))
  beaten = Map.of(speakers, id => (id, find_beaten(places, speakers, id)))
  Tally { last_place: speakers.size, places, beaten }
}

fn find_place(ballot: [Int], speaker: Int) -> Int {
  (ballot.find(speaker) else panic("each ballot has every speaker")) + 1
}

fn find_beaten(places: Map<Int, List<Int>>, speakers: [Int], speaker: Int) -> Set<Int> {
  Set.of(speakers.filter(other => is_mostly_better(places[speaker], places[other])))
}

fn is_mostly_better(own: [Int], others: [Int]) -> Bool {
  var better = 0
  for at, place in own {
    if place < others[at] { better += 1 }
  }

  2 * better > own.size
}

pub fn Tally.beats(self, speaker: Int, other: Int) -> Bool { @beaten[speaker].has(other) }

// Returns how many ballots have the speaker at `place` or better.
pub fn Tally.votes(self, speaker: Int, place: Int) -> Int {
  @places[speaker].count(given => given <= place)
}

// Adds up the speaker's places on just those ballots.
pub fn Tally.sum_of_places(self, speaker: Int, place: Int) -> Int {
  @places[speaker].sum(given => if given <= place { given } else { 0 })
}
