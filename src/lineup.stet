// Who does what in a contest.
import json { Json }
import ./ballots

// With fewer than three, one judge can swing the result, and the result gives the ballots away.
type JudgeIds = List<Int> where 3 <= it.size <= 100, "must have 3 to 100 members"

// In the order that they speak.
type SpeakerIds = List<Int> where 1 <= it.size <= 50, "must have 1 to 50 members"

pub data Lineup is Json {
  chair_id: Int,
  timer_id: Int,
  judge_ids: JudgeIds,
  speaker_ids: SpeakerIds,
}

pub fn Lineup.everyone(self) -> List<Int> {
  chair_and_timer: List<Int> = [@chair_id, @timer_id]
  chair_and_timer + @judge_ids + @speaker_ids
}

pub fn Lineup.has_one_duty_each(self) -> Bool {
  // There are three different judges, and so there will be three ballots.
  claim if result { Set.of(@judge_ids).size >= 3 }

  // It passes exactly when nobody is listed twice, whether for one duty or for two. So nobody
  // judges, times or chairs their own speech.
  claim result
    == (@chair_id != @timer_id
      and @judge_ids.all_distinct(id => id)
      and @speaker_ids.all_distinct(id => id)
      and @judge_ids.all(id => id != @chair_id and id != @timer_id)
      and @speaker_ids.all(id => id != @chair_id and id != @timer_id and not @judge_ids.has(id)))

  everyone = @everyone()
  everyone.all(member => everyone.count(id => id == member) == 1)
}

pub type Refusal = judge_has_voted | speaker_has_spoken | late_speaker | late_judge | has_officiated

// An open contest's line-up as it stands, and how far the contest has got.
pub data Progress {
  chair_id: Int,
  timer_id: Int,
  speakers: List<Int>,
  judges: List<Int>,

  // Of the withdrawn speakers, only these can be put back.
  withdrawn_on_every_ballot: List<Int>,
  timed: List<Int>,
  voters: List<Int>,

  // Those who have recorded a time, or changed the line-up as its chair.
  officials: List<Int>,
}

// A new speaking order is a change, but judges have no order.
pub fn Progress.is_changed_by(self, new: Lineup) -> Bool {
  new.chair_id != @chair_id
    or new.timer_id != @timer_id
    or new.speaker_ids != @speakers
    or new.judge_ids.sorted() != @judges.sorted()
}

// Says why it's too late to change to this line-up, if it is.
pub fn Progress.refusal(self, new: Lineup) -> Refusal? {
  // No ballot is thrown away, and no speech is.
  claim if result is none {
    every judge in @voters { new.judge_ids.has(judge) }
  }

  claim if result is none {
    every speaker in @timed { new.speaker_ids.has(speaker) }
  }

  // A ballot that's been cast still ranks each speaker exactly once.
  claim every ballot: List<Int> {
    if result is none
        and not @voters.is_empty()
        and ballots.covers(ballot, @speakers)
        and ballots.covers(ballot, @withdrawn_on_every_ballot) {
      ballots.covers(ballot, new.speaker_ids)
    }
  }

  // A ballot that's been cast is only counted with those of judges who were on the panel then.
  claim if result is none and not @voters.is_empty() {
    every judge in new.judge_ids { @judges.has(judge) }
  }

  // Nobody speaks who has had a hand in their rivals' times, or in choosing the rivals or judges.
  claim if result is none {
    every speaker in new.speaker_ids { not @officials.has(speaker) }
  }

  // A change is refused only for a reason that's true.
  claim if result is some(reason) {
    match reason {
      :judge_has_voted => any judge in @voters { not new.judge_ids.has(judge) }
      :speaker_has_spoken => any speaker in @timed { not new.speaker_ids.has(speaker) }
      :late_speaker => not @voters.is_empty() and any speaker in new.speaker_ids {
        not @speakers.has(speaker) and not @withdrawn_on_every_ballot.has(speaker)
      }
      :late_judge => not @voters.is_empty()
        and any judge in new.judge_ids { not @judges.has(judge) }
      :has_officiated => any official in @officials { new.speaker_ids.has(official) }
    }
  }

  if not @voters.all(judge => new.judge_ids.has(judge)) { return :judge_has_voted }
  if not @timed.all(speaker => new.speaker_ids.has(speaker)) { return :speaker_has_spoken }
  if not @voters.is_empty() {
    ranked = @speakers + @withdrawn_on_every_ballot
    if new.speaker_ids.any(speaker => not ranked.has(speaker)) { return :late_speaker }
    if new.judge_ids.any(judge => not @judges.has(judge)) { return :late_judge }
  }

  if @officials.any(official => new.speaker_ids.has(official)) { :has_officiated } else { none }
}

// Returns the speakers whom this line-up drops after voting began. The results have to list them.
pub fn Progress.withdrawn_by(self, new: Lineup) -> List<Int> {
  claim every id: Int {
    result.has(id) == (not @voters.is_empty() and @speakers.has(id) and not new.speaker_ids.has(id))
  }

  if @voters.is_empty() {
    []
  } else {
    @speakers.filter(speaker => not new.speaker_ids.has(speaker))
  }
}

// Returns the withdrawn speakers whom this line-up has again. `refusal` lets it have no others.
pub fn Progress.put_back_by(self, new: Lineup) -> List<Int> {
  @withdrawn_on_every_ballot.filter(speaker => new.speaker_ids.has(speaker))
}
