// Gets the ballots ready to count: finds who kept to time, and removes everyone else from them.
import json { Json }
import sql { Row }

// The members' ids of the speakers, best first.
pub type Ballot = List<Int>

// A day is far longer than any speech.
pub type Seconds = Int where 0 <= it <= 86_400

pub data TimeLimits is Json, Row { min_seconds: Seconds, max_seconds: Seconds }
pub data TimedSpeech { speaker_id: Int, seconds: Seconds }

// Whether a speech kept to time.
pub type TimeVerdict = too_short | in_time | too_long

pub fn TimeLimits.verdict(self, seconds: Seconds) -> TimeVerdict {
  claim (result is :in_time) == (@min_seconds <= seconds <= @max_seconds)

  if seconds < @min_seconds { return :too_short }
  if seconds > @max_seconds { :too_long } else { :in_time }
}

pub fn eligible_speakers(speeches: [TimedSpeech], limits: TimeLimits) -> List<Int> {
  claim every id: Int {
    result.has(id) == any speech in speeches {
      speech.speaker_id == id and limits.min_seconds <= speech.seconds <= limits.max_seconds
    }
  }

  claim if speeches.all_distinct(speech => speech.speaker_id) { result.all_distinct(id => id) }

  speeches
    .filter(speech => limits.verdict(speech.seconds) is :in_time)
    .map(speech => speech.speaker_id)
}

// The ballot has each of these speakers once, though it may have others too.
pub spec fn covers(ballot: [Int], speakers: [Int]) -> Bool {
  every speaker in speakers { ballot.count(id => id == speaker) == 1 }
}

pub spec fn ranks_exactly(ballot: [Int], speakers: [Int]) -> Bool {
  covers(ballot, speakers) and every id in ballot { speakers.has(id) }
}

pub fn is_complete(ballot: [Int], speakers: [Int]) -> Bool {
  claim result == ranks_exactly(ballot, speakers)

  speakers.all(speaker => ballot.count(id => id == speaker) == 1)
    and ballot.all(id => speakers.has(id))
}

// Removes everyone who isn't eligible, so that those below them move up.
pub fn close_up(ballot: [Int], eligible: [Int]) -> Ballot {
  claim if covers(ballot, eligible) { ranks_exactly(result, eligible) }

  // The judge's order is kept: a speaker comes just after the eligible ones who were above them.
  claim every at, speaker in ballot {
    if eligible.has(speaker) {
      result.get(ballot[..at].count(id => eligible.has(id))) == some(speaker)
    }
  }

  ballot.filter(id => eligible.has(id))
}
