// The times that the user types.
import time { Offset, TimeOfDay, Timestamp }

// A time that was typed with its date and its offset from UTC.
pub data FullTime { moment: Moment, offset: Offset }

// A line's time, by how it was typed.
pub type Time = full(FullTime) | now(Moment) | time_of_day(Moment)

pub fn Time.moment(self) -> Moment {
  match self {
    :full(full) => full.moment
    :now(moment) | :time_of_day(moment) => moment
  }
}

pub fn Time.full_time(self) -> FullTime? {
  if self is :full(full) { full } else { none }
}

const minutes_end = "2027-01-07T21:30".size

// Reads a time such as 2027-01-07T21:30:00+01:00, which may leave out its seconds.
pub fn parse_full(word: Str) -> FullTime? {
  // With its seconds, it has the moment and the offset that RFC 3339 gives it.
  claim if time.parse(word) is some(moment) {
    result is some(full)
      and full.moment == moment
      and time.parsed_timestamp(word) is some((_, _, offset))
      and full.offset == offset
  }

  if parse_with_seconds(word) is some(full) { return full }

  // Only an offset may follow the minutes, or else 21:30.5 would be read as 21:30:00.5.
  if word.get(minutes_end) is not some('Z' | 'z' | '+' | '-') { return none }
  parse_with_seconds("{word[..minutes_end]}:00{word[minutes_end..]}")
}

fn parse_with_seconds(word: Str) -> FullTime? {
  (stamp, offset) = Timestamp.parse_zoned(word) catch _ { return none }
  FullTime { moment: stamp.moment(), offset }
}

// Reads HH:MM or HH:MM:SS. The sizes rule out a fraction.
pub fn parse_time_of_day(word: Str) -> TimeOfDay? {
  claim if result is some(typed) { spells(word, typed) }
  claim every typed: TimeOfDay {
    if spells(word, typed) { result == typed }
  }

  if word.size is 5 | 8 { TimeOfDay.parse(word) } else { none }
}

// Returns the moment, from 6 hours before this one to under 18 hours after it, when a clock at this
// offset shows `typed`. Returns none if that's outside the years that a full time can have.
pub fn FullTime.moment_showing(self, typed: TimeOfDay) -> Moment? {
  claim if result is some(found) { @means(typed, found) }
  claim every meant: Moment {
    if @means(typed, meant) { result == meant }
  }

  earliest = @moment - 6h
  in_1970 = Moment.from_ms(typed.ms_since_midnight()) - @offset * 1m
  found = in_1970 + (earliest - in_1970).round_up(24h)
  if time.min_millis <= found.ms() <= time.max_millis { found } else { none }
}

spec fn has_valid_year(moment: Moment) -> Bool { time.min_millis <= moment.ms() <= time.max_millis }

spec fn has_two_digits(word: [u8], at: Int, value: Int) -> Bool {
  word.get(at) is some(tens)
    and word.get(at + 1) is some(ones)
    and tens == '0' + value / 10
    and ones == '0' + value % 10
}

// Whether `word` is HH:MM or HH:MM:SS for this time of day.
pub spec fn spells(word: [u8], typed: TimeOfDay) -> Bool {
  word.size is 5 | 8
    and has_two_digits(word, 0, typed.hour)
    and word[2] == ':'
    and has_two_digits(word, 3, typed.minute)
    and typed.ms == 0
    and if word.size == 8 {
      word[5] == ':' and has_two_digits(word, 6, typed.second)
    } else {
      typed.second == 0
    }
}

// Whether `moment` is the one that a time of day stands for, going by this full time.
pub spec fn FullTime.means(self, typed: TimeOfDay, moment: Moment) -> Bool {
  local_micros = moment.micros() + @offset * 60_000_000
  typed_ms = ((typed.hour * 60 + typed.minute) * 60 + typed.second) * 1000 + typed.ms
  local_micros.floor_mod(86_400_000_000) == typed_ms * 1000
    and -6h <= moment - @moment < 18h
    and has_valid_year(moment)
}
