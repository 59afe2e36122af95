// Converts between an axis's angle and its encoder's counts, in exact arithmetic.
import math { tau }
import ./degrees { Arc, AxisAngle, Degrees, steps_per_turn }

pub type CountsPerTurn = Int where it >= 1, "has to be at least 1"

pub data Encoder { counts_per_turn: CountsPerTurn }

// Where an axis should go.
pub data Setting { angle: AxisAngle, count: Int }

// How far a Setting is from a reading, the short way around.
pub data Miss { angle: Arc, counts: Int }

// The distance between two points on a circle, the short way around.
spec fn around(a: Int, b: Int, circumference: Int) -> Int {
  min((a - b).abs(), circumference - (a - b).abs())
}

// How far `count` is from `angle`, in steps of Degrees times counts per turn.
spec fn Encoder.distance(self, angle: AxisAngle, count: Int) -> Int {
  around(angle.units * @counts_per_turn, count * steps_per_turn, steps_per_turn * @counts_per_turn)
}

// Whether the encoder can show the count, and no count that it can show is nearer the angle.
pub spec fn Encoder.is_nearest(self, setting: Setting) -> Bool {
  0 <= setting.count < @counts_per_turn and every other in 0..@counts_per_turn {
    @distance(setting.angle, setting.count) <= @distance(setting.angle, other)
  }
}

// Whether the setting is within `limit` of the reading, both in degrees and in counts.
pub spec fn Encoder.is_within(self, setting: Setting, reading: Int, limit: Miss) -> Bool {
  @distance(setting.angle, reading) <= limit.angle.units * @counts_per_turn
    and around(setting.count, reading, @counts_per_turn) <= limit.counts
}

pub spec fn Miss.is_at_most(self, limit: Miss) -> Bool {
  @angle <= limit.angle and @counts <= limit.counts
}

pub fn Encoder.can_show(self, count: Int) -> Bool { 0 <= count < @counts_per_turn }

pub fn Encoder.radians(self, count: Int) -> F64 { F64(count) / F64(@counts_per_turn) * tau }

// An angle that's halfway between two counts gets the later one.
pub fn Encoder.setting(self, angle: AxisAngle) -> Setting {
  claim result.angle == angle and @is_nearest(result)

  count = angle.units.mul_div(@counts_per_turn, steps_per_turn, :half_up) else never
  Setting { angle, count: if count == @counts_per_turn { 0 } else { count } }
}

// The angle is rounded up, so that it's never less than the true miss.
pub fn Encoder.miss(self, setting: Setting, reading: Int) -> Miss {
  require @can_show(setting.count), @can_show(reading)
  claim @is_within(setting, reading, result)
  claim every limit: Miss {
    @is_within(setting, reading, limit) == result.is_at_most(limit)
  }

  counts_per_turn = i128(@counts_per_turn)
  offset = i128(setting.angle.units) * counts_per_turn - i128(reading) * steps_per_turn
  one_way = max(offset, -offset)
  shortest = min(one_way, counts_per_turn * steps_per_turn - one_way)
  steps = (shortest + counts_per_turn - 1) / counts_per_turn
  counts = (setting.count - reading).abs()
  Miss { angle: Degrees.units(Int(steps)), counts: min(counts, @counts_per_turn - counts) }
}

pub fn Miss.worst(self, other: Miss) -> Miss {
  Miss { angle: max(@angle, other.angle), counts: max(@counts, other.counts) }
}
