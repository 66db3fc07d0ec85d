// Puts a result into words. It's given only what every member may see, and never a ballot.
import json { Json }
import sql { Row }
import ./ballots { Seconds, TimeLimits }
import ./tie_breaks { Split }

// A speaker in a closed contest, whether or not they kept to time.
pub data TimedSpeaker is Json, Row { speaker_id: Int, name: Text, seconds: Seconds }

// One who did, with the placing that was saved for them.
pub data PlacedSpeaker is Json, Row {
  place: Int,
  speaker_id: Int,
  name: Text,
  seconds: Seconds,
  majority_place: Int,
  majority_size: Int,
  settled_by: json.AsText<List<Split>>,
}

// `field` is everyone who was placed, in order of place.
pub fn placing(own: PlacedSpeaker, field: [PlacedSpeaker], judges: Int) -> Text {
  // This is always said, since an old contest may have dropped a speaker without listing them.
  var words = "Counting only speakers who kept to time, "
  words.add(
    "{own.majority_size} of {judges} judges ranked {own.name} {ordinal(own.majority_place)}"
  )
  words.add(
    if own.majority_place == 1 {
      ", which is a majority."
    } else {
      " or better, and there's no majority for a better place."
    }
  )

  if field.last_where(other => other.place < own.place and not other.is_level_with(own))
      is some(above) {
    words.add(
      if above.majority_place == own.majority_place {
        " That's behind {above.name}, whose majority at that place is larger ({above.majority_size})."
      } else {
        " That's behind {above.name}, who has a majority at {ordinal(above.majority_place)}."
      }
    )
  }

  if field.first_where(other => other.place > own.place and not other.is_level_with(own))
        is some(below)
      and below.majority_place == own.majority_place {
    words.add(
      " It's ahead of {below.name}, whose majority at that place is smaller ({below.majority_size})."
    )
  }

  level = field.filter(other => other.is_level_with(own) and other.speaker_id != own.speaker_id)
  if not level.is_empty() { words.add(tie(own, level)) }

  words
}

fn PlacedSpeaker.is_level_with(self, other: PlacedSpeaker) -> Bool {
  @majority_place == other.majority_place and @majority_size == other.majority_size
}

// `level` is everyone else who has the same majority.
fn tie(own: PlacedSpeaker, level: [PlacedSpeaker]) -> Text {
  others = if level is [only] { copy only.name } else { "{level.size} others" }
  place = ordinal(own.place)
  if own.settled_by.value.is_empty() {
    return " It's level with {others} on both counts, so {place} place is shared."
  }

  scores = own.settled_by.value.map(split => "{score_name(split)}: {split.score}.").join(" ")
  is_shared = level.any(other => other.place == own.place)
  outcome = if is_shared { "shares {place} place" } else { "is {place}" }
  " It's level with {others} on both counts. {scores} So {own.name} {outcome}."
}

fn score_name(split: Split) -> Text {
  match split.step {
    :head_to_head => "Head-to-head wins"
    :majority_sum => "Sum of the places in its majority"
    :later_places => {
      place = split.place else panic("this step is saved with its place")
      "Judges who ranked it {ordinal(place)} or better"
    }
  }
}

// Returns none for a speaker who kept to time.
pub fn disqualification(speaker: TimedSpeaker, limits: TimeLimits) -> Text? {
  fault = match limits.verdict(speaker.seconds) {
    :in_time => return none
    :too_short => "under the minimum of {minutes(limits.min_seconds)}"
    :too_long => "over the maximum of {minutes(limits.max_seconds)}"
  }

  "{speaker.name} spoke for {minutes(speaker.seconds)}, which is {fault}."
}

pub fn withdrawal(name: Str) -> Text { "{name} was withdrawn after voting began." }

fn minutes(seconds: Seconds) -> Text { "{seconds / 60}:{(seconds % 60).zero_pad(2)}" }

table suffix(tens: Int, units: Int) -> Str {
  1 | _ => "th"
  _ | 1 => "st"
  _ | 2 => "nd"
  _ | 3 => "rd"
  _ | _ => "th"
}

fn ordinal(n: Int) -> Text { "{n}{suffix(n / 10 % 10, n % 10)}" }
