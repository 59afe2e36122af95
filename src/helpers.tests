import time
import ./sexagesimal
import ./sky { Position }

pub fn moment(text: Str) -> Moment { time.parse(text) else panic("{text} isn't a time") }

// At this time the catalog needs no precession, so the expected figures can be worked out by hand.
pub fn j2000() -> Moment { moment("2000-01-01T12:00:00Z") }

pub fn position(right_ascension: Str, declination: Str) -> Position {
  Position(sexagesimal.parse(right_ascension), sexagesimal.parse(declination))
}
