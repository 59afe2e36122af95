import time
import ./sexagesimal
import ./sky { Position }

pub fn moment(text: Str) -> Moment { time.parse(text) else panic("{text} isn't a time") }

pub fn position(right_ascension: Str, declination: Str) -> Position {
  Position(sexagesimal.parse(right_ascension), sexagesimal.parse(declination))
}
