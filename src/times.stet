// The times that the user types.
import time { Offset, TimeOfDay, Timestamp }

// A time that was typed with its date and its offset from UTC.
pub data FullTime { moment: Moment, offset: Offset }

// A line's time. It's `short` if it was typed as now, or as a time of day.
pub type Time = full(FullTime) | short(Moment)

pub fn Time.moment(self) -> Moment {
  match self {
    :full(full) => full.moment
    :short(moment) => moment
  }
}

pub fn Time.full_time(self) -> FullTime? {
  if self is :full(full) { full } else { none }
}

const minutes_end = "2027-01-07T21:30".size

// Reads a time such as 2027-01-07T21:30:00+01:00, which may leave out its seconds.
pub fn parse_full(word: Str) -> FullTime? {
  // Only an offset may follow the minutes, or else 21:30.5 would be read as 21:30:00.5.
  if word.get(minutes_end) is some('Z' | 'z' | '+' | '-') {
    return parse_with_seconds("{word[..minutes_end]}:00{word[minutes_end..]}")
  }

  parse_with_seconds(word)
}

fn parse_with_seconds(word: Str) -> FullTime? {
  (stamp, offset) = Timestamp.parse_zoned(word) catch _ { return none }
  FullTime { moment: stamp.moment(), offset }
}

// Reads HH:MM or HH:MM:SS. The sizes rule out a fraction.
pub fn parse_time_of_day(word: Str) -> TimeOfDay? {
  if word.size is 5 | 8 { TimeOfDay.parse(word) } else { none }
}

// Returns the moment, from 6 hours before this one to under 18 hours after it, when a clock at this
// offset shows `typed`. Returns none if that's outside the years that a full time can have.
pub fn FullTime.moment_showing(self, typed: TimeOfDay) -> Moment? {
  earliest = @moment - 6h
  in_1970 = Moment.from_ms(typed.ms_since_midnight()) - @offset * 1m
  found = in_1970 + (earliest - in_1970).round_up(24h)
  if time.min_millis <= found.ms() <= time.max_millis { found } else { none }
}
