// What a session still remembers of the lines that were typed: its stars, and their full times.
import ./pairing { Sighting }
import ./sky { Position }
import ./times { FullTime }

pub type StarLimit = Int where 2 <= it <= 12, "has to be from 2 to 12"

pub data Sighted { label: Text, sighting: Sighting }

// What's remembered of one line. A goto has no `star`, and a star that was sighted "now" has no
// `full_time`. They're held together so that a star's full time is forgotten with it.
pub data Entry { star: Sighted?, full_time: FullTime? }

pub type Kept {
  pub readonly limit: StarLimit,
  pub readonly entries: List<Entry> = [],  // in the order that they were typed
}
  claim @entries.count(entry => entry.star is not none) <= @limit

pub fn Kept.new(limit: StarLimit) -> Kept { Kept { limit } }

pub fn Kept.star_count(self) -> Int { @entries.count(entry => entry.star is not none) }

// These two list the stars, oldest first.
pub fn Kept.names(self) -> List<Text> {
  claim result == @entries.filter_map(entry => entry.star).map(star => star.label)

  @entries.filter_map(entry => entry.star?.label)
}

pub fn Kept.sightings(self) -> List<Sighting> {
  claim result == @entries.filter_map(entry => entry.star).map(star => star.sighting)

  @entries.filter_map(entry => entry.star?.sighting)
}

pub spec fn Entry.is_of(self, position: Position) -> Bool {
  @star is some(star)
    and sky.separation(
      star.sighting.position.catalog_direction(),
      position.catalog_direction(),
    ).units == 0
}

// Returns the object's entry. It can be the same as two stars that aren't the same as each other,
// since that's decided by rounding, and then it's the later one.
pub fn Kept.find(self, position: Position) -> Int? {
  claim if result is some(at) {
    0 <= at < @entries.size
      and @entries[at].is_of(position)
      and every later in at + 1..@entries.size { not @entries[later].is_of(position) }
  } else {
    every entry in @entries { not entry.is_of(position) }
  }

  @entries.find_last_where(entry => {
    entry.star is some(star) and star.sighting.position.is_same_object(position)
  })
}

pub proof fn Kept.finds_by_position(self, other: Kept, position: Position) {
  require @entries.size == other.entries.size
  require every at, entry in @entries {
    entry.star?.sighting.position == other.entries[at].star?.sighting.position
  }

  claim if @find(position) returns one and other.find(position) returns two { one == two }
}

pub spec fn Kept.without(self, at: Int?) -> [Entry] {
  if at is some(gone) and 0 <= gone < @entries.size {
    @entries[..gone] + @entries[gone + 1..]
  } else {
    @entries
  }
}

// Returns the star as it was kept, or none if it wasn't.
pub fn Kept.remove(edit self, position: Position) -> Sighted? {
  spec found = (old self).find(position)
  claim @limit == old @limit and @entries == (old self).without(found)
  claim result == if found is some(at) { (old @entries)[at].star } else { none }

  @entries.remove(try @find(position)).star
}

// Returns the entry that a star at `position` takes the place of. That's a sighting of the same
// object, or else the oldest star if there's no room.
pub fn Kept.displaced_by(self, position: Position) -> Int? {
  claim if @find(position) is some(same) {
    result == same
  } else if @sightings().size < @limit {
    result is none
  } else {
    result is some(oldest)
      and 0 <= oldest < @entries.size
      and @entries[oldest].star is not none
      and every earlier in @entries[..oldest] { earlier.star is none }
  }

  if @find(position) is some(same) { return same }
  if @star_count() < @limit { return none }
  @entries.find_where(entry => entry.star is not none)
}

pub fn Kept.add_star(edit self, star: Sighted, full_time: FullTime?) {
  spec displaced = (old self).displaced_by(star.sighting.position)
  claim @limit == old @limit
  claim @entries == (old self).without(displaced) + [Entry { star, full_time }]

  if @displaced_by(star.sighting.position) is some(at) { @entries.remove(at) }
  @entries.push(Entry { star, full_time })
}

pub spec fn Kept.with_goto(self, full_time: FullTime) -> [Entry] {
  @entries.filter(entry => entry.star is not none) + [Entry { star: none, full_time }]
}

// Nothing but a later goto removes this entry, so an earlier goto's could never count again.
pub fn Kept.add_goto(edit self, full_time: FullTime) {
  claim @limit == old @limit and @sightings() == (old self).sightings()
  claim @entries == (old self).with_goto(full_time)

  @entries.retain(entry => entry.star is not none)
  @entries.push(Entry { star: none, full_time })
}

// Returns what a time of day goes by.
pub fn Kept.latest_full_time(self) -> FullTime? {
  claim if result is none {
    every entry in @entries { entry.full_time is none }
  }

  claim every at, entry in @entries {
    if entry.full_time is not none
        and every later in at + 1..@entries.size { @entries[later].full_time is none } {
      result == entry.full_time
    }
  }

  @entries.last_where(entry => entry.full_time is not none)?.full_time
}
