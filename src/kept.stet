// The sightings that a session still remembers.
import ./pairing { Sighting }
import ./sky { Position }
import ./times { FullTime }

pub type StarLimit = Int where 2 <= it <= 12, "has to be from 2 to 12"

// `full_time` is what a time of day may go by. It's kept here so that it's forgotten with the
// sighting. It's none if the star was sighted "now", or if a goto has given a full time since.
pub data Sighted { label: Text, sighting: Sighting, full_time: FullTime? = none }

pub type Kept {
  pub readonly limit: StarLimit,
  pub readonly stars: List<Sighted> = [],  // oldest first
}
  claim @stars.size <= @limit

pub fn Kept.new(limit: StarLimit) -> Kept { Kept { limit } }

pub spec fn Sighted.is_of(self, position: Position) -> Bool {
  sky.separation(@sighting.position.catalog_direction(), position.catalog_direction()).units == 0
}

// Returns where the object is kept. It can be the same as two stars that aren't the same as each
// other, since that's decided by rounding, and then it's the later one.
pub fn Kept.find(self, position: Position) -> Int? {
  claim if result is some(at) {
    0 <= at < @stars.size
      and @stars[at].is_of(position)
      and every later in at + 1..@stars.size { not @stars[later].is_of(position) }
  } else {
    every star in @stars { not star.is_of(position) }
  }

  @stars.find_last_where(star => star.sighting.position.is_same_object(position))
}

pub proof fn Kept.finds_by_position(self, other: Kept, position: Position) {
  require @stars.size == other.stars.size
  require every at, star in @stars { star.sighting.position == other.stars[at].sighting.position }
  claim if @find(position) returns one and other.find(position) returns two { one == two }
}

// Returns the star as it was kept, or none if it wasn't.
pub fn Kept.remove(edit self, position: Position) -> Sighted? {
  spec before = old @stars
  claim @limit == old @limit
  claim if (old self).find(position) is some(at) {
    result == before[at] and @stars == before[..at] + before[at + 1..]
  } else {
    result is none and @stars == before
  }

  @stars.remove(try @find(position))
}

// A sighting replaces one of the same object, or else it pushes out the oldest if there's no room.
pub spec fn Kept.with_latest(self, star: Sighted) -> [Sighted] {
  if @find(star.sighting.position) is some(at) { return @stars[..at] + @stars[at + 1..] + [star] }
  if @stars.size == @limit { @stars[1..] + [star] } else { @stars + [star] }
}

pub fn Kept.add(edit self, star: Sighted) {
  claim @limit == old @limit and @stars == (old self).with_latest(star)

  _ = @remove(star.sighting.position)
  if @stars.size == @limit { @stars.remove(0) }
  @stars.push(star)
}

pub fn Kept.latest_full_time(self) -> FullTime? {
  claim if result is none {
    every star in @stars { star.full_time is none }
  }

  claim every at, star in @stars {
    if star.full_time is not none
        and every later in at + 1..@stars.size { @stars[later].full_time is none } {
      result == star.full_time
    }
  }

  @stars.last_where(star => star.full_time is not none)?.full_time
}

pub fn Kept.clear_full_times(edit self) {
  claim @limit == old @limit
  claim @stars == (old @stars).map(star => Sighted { ..star, full_time: none })

  for edit star in @stars { star.full_time = none }
}
