// Who does what in a contest.
import json { Json }

// With fewer than three, one judge can swing the result, and the result gives the ballots away.
type Judges = List<Int> where 3 <= it.size <= 100, "must have 3 to 100 members"

// In the order that they speak.
type Speakers = List<Int> where 1 <= it.size <= 50, "must have 1 to 50 members"

pub data Lineup is Json { chair_id: Int, timer_id: Int, judge_ids: Judges, speaker_ids: Speakers }

pub fn Lineup.everyone(self) -> List<Int> {
  officials: List<Int> = [@chair_id, @timer_id]
  officials + @judge_ids + @speaker_ids
}

pub fn Lineup.has_one_duty_each(self) -> Bool {
  // Nobody judges, times or chairs their own speech.
  claim if result {
    every speaker in @speaker_ids {
      not @judge_ids.has(speaker) and speaker != @timer_id and speaker != @chair_id
    }
  }

  everyone = @everyone()
  everyone.all(member => everyone.count(id => id == member) == 1)
}
