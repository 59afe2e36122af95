// The times that the user types.
import time { Offset, Timestamp }

// A time that was typed with its date and its offset from UTC.
pub data FullTime { moment: Moment, offset: Offset }

const minutes_end = "2027-01-07T21:30".size

// Reads a time such as 2027-01-07T21:30:00+01:00, which may leave out its seconds.
pub fn parse_full(word: Str) -> FullTime? {
  // Only an offset may follow the minutes, or else 21:30.5 would be read as 21:30:00.5.
  if word.get(minutes_end) is some('Z' | 'z' | '+' | '-') {
    return parse_with_seconds("{word[..minutes_end]}:00{word[minutes_end..]}")
  }

  parse_with_seconds(word)
}

fn parse_with_seconds(word: Str) -> FullTime? {
  (stamp, offset) = Timestamp.parse_zoned(word) catch _ { return none }
  FullTime { moment: stamp.moment(), offset }
}
