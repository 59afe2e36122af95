// A sighting's readings and time are forgotten once it's dropped, replaced or pushed out. None of
// these functions runs. Each is here for its claim, which compares two sessions: the first shows
// that a sighting is held in just one place, and the others that nothing is left once that's gone.
part of session

// Whether the sessions are the same, except for the readings and the time of one kept star.
spec fn Session.differs_only_in(self, other: Session, at: Int) -> Bool {
  (ours, theirs) = (@kept.entries, other.kept.entries)
  identical(@setup, other.setup)
    and @kept.limit == other.kept.limit
    and 0 <= at < ours.size == theirs.size
    and ours[at].star is some(one)
    and theirs[at].star is some(two)
    and one.label == two.label
    and one.sighting.position == two.sighting.position
    and every i in 0..ours.size { i == at or ours[i] == theirs[i] }
}

// Whichever of two sightings of an object is typed, the sessions differ only in that star, which is
// the latest. The next two functions assume such a pair of sessions, and this shows how one arises.
pub fn Session.holds_a_sighting_in_one_place(
  self,
  typed: (Sighted, Sighted),
  full_times: (FullTime?, FullTime?),
) -> ProofOnly<Bool> {
  proved require typed.0.label == typed.1.label
  proved require typed.0.sighting.position == typed.1.sighting.position
  claim result

  var one = self, other = self
  _ = one.sight(typed.0, full_times.0)
  _ = other.sight(typed.1, full_times.1)
  spec latest = one.kept.entries.size - 1
  proof_only(one.differs_only_in(other, latest) and one.kept.entries[latest].star == typed.0)
}

// Dropping that star gets the same reply and leaves the same session.
pub fn Session.forgets_what_is_dropped(
  self,
  twin: Session,
  at: Int,
  object: Object,
) -> ProofOnly<Bool> {
  proved require @differs_only_in(twin, at), @kept.find(object.position) == at
  claim succeeds and result

  var one = self, other = twin
  replies = (one.drop(object), other.drop(object))
  proof_only(replies.0 == replies.1 and identical(one, other))
}

// So does a star that replaces it or pushes it out.
pub fn Session.forgets_what_makes_way(
  self,
  twin: Session,
  at: Int,
  star: Sighted,
  full_time: FullTime?,
) -> ProofOnly<Bool> {
  proved require @differs_only_in(twin, at), @kept.displaced_by(star.sighting.position) == at
  claim result

  var one = self, other = twin
  replies = (one.sight(star, full_time), other.sight(star, full_time))
  prove identical(one.kept, other.kept) by {
    @kept.finds_by_position(twin.kept, star.sighting.position)
  }

  proof_only(replies.0 == replies.1 and identical(one, other))
}
