import time
import ./encoder { Encoder }
import ./mount { Axis }
import ./pairing { Band }
import ./sexagesimal
import ./sky { Position }

pub const band = Band { min: 20, max: 160 }
pub const in_degrees = Axis { encoder: Encoder { counts_per_turn: 360 } }
pub const in_tenths = Axis { encoder: Encoder { counts_per_turn: 3600 } }

pub type WholeTolerance = Int where 0 <= it <= 180

pub fn moment(text: Str) -> Moment { time.parse(text) else panic("{text} isn't a time") }

// At this time the catalog needs no precession, so the expected figures can be worked out by hand.
pub fn j2000() -> Moment { moment("2000-01-01T12:00:00Z") }

pub fn position(right_ascension: Str, declination: Str) -> Position {
  Position(sexagesimal.parse(right_ascension), sexagesimal.parse(declination))
}
