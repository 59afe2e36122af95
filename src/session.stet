// Keeps the alignment from line to line, and answers each one.
import ./alignment { Alignment, align }
import ./degrees { Arc }
import ./mount { Mount }
import ./pairing { Band, Separations, Sighting }
import ./report { MountKind }
import ./request { Invalid }
import ./sky { Position }

pub data Setup { mount: Mount, kind: MountKind, band: Band, tolerance: Arc }

data Sighted { label: Text, sighting: Sighting }

pub type Session {
  setup: Setup,
  // The star that the latest one was paired with, even if that pair was refused.
  earlier: Sighted? = none,
  latest: Sighted? = none,
  alignment: Alignment? = none,
}
  claim if @latest is none { @earlier is none }

  // An alignment is for the user's mount and those two stars, and its pair is in the band.
  claim if @alignment is some(current) {
    current.mount == @setup.mount
      and @earlier is some(before)
      and before.sighting == current.first
      and @latest is some(star)
      and star.sighting == current.second
      and @setup.band.min
        <= sky.separation(
          current.first.position.catalog_direction(),
          current.second.position.catalog_direction(),
        )
        <= @setup.band.max
  }

pub data Reply { text: Text = "", warning: Text? = none }

pub fn Session.new(setup: Setup) -> Session { Session { setup } }

pub fn Session.is_aligned(self) -> Bool { @alignment is not none }

// The star that a sighting of `position` pairs with. That's the latest one, unless it's the same
// object, when the sighting takes over its partner.
spec fn Session.partner_for(self, position: Position) -> Sighted? {
  latest = try @latest
  apart = sky.separation(latest.sighting.position.catalog_direction(), position.catalog_direction())
  if apart.units == 0 { @earlier } else { latest }
}

pub fn Session.answer(edit self, line: [u8], now: Moment) -> Reply {
  spec asked = request.parse(line, (old @setup).mount, now)
  claim @setup == old @setup

  // A line that can't be read changes nothing, and nor does a blank line or a comment.
  claim if asked fails _ { fails and identical(self, old self) }
  claim if asked returns none {
    succeeds and result == Reply {} and identical(self, old self)
  }

  // A goto is answered just when there's an alignment, for the object and the time in the line.
  claim if asked returns some(:goto(object, time)) {
    identical(self, old self)
      and if @alignment is some(current) {
        succeeds and result == Reply { text: report.goto(current, object, time, @setup.kind) }
      } else {
        fails
      }
  }

  // A star becomes the latest, and the reply is the report on it and its partner.
  claim if asked returns some(:star(object, readings, time)) {
    spec sighting = Sighting { position: object.position, readings, time }
    @latest == Sighted { label: object.label, sighting }
      and @earlier == (old self).partner_for(object.position)
      and if @earlier is some(before) {
        spec apart = Separations.of(@setup.mount, before.sighting, sighting)
        if apart.refusal(@setup.band) is not none {
          fails and @alignment is none
        } else {
          succeeds
            and @alignment is some(current)
            and current.first == before.sighting
            and result.text
              == report.aligned("{before.label} and {object.label}", current, apart, @setup.kind)
            and result.warning == apart.mismatch_over(@setup.tolerance)
              .map(amount => report.mismatch(amount, @setup.tolerance))
        }
      } else {
        succeeds and @alignment is none and result == Reply { text: "Sighted {object.label}.\n" }
      }
  }

  match request.parse(line, @setup.mount, now) else return Reply {} {
    :star(object, readings, time) => {
      @sight(Sighted {
        label: object.label,
        sighting: Sighting { position: object.position, readings, time },
      })
    }
    :goto(object, time) => {
      current = @alignment
        else fail Invalid { message: "a goto needs an accepted pair of stars before it" }
      Reply { text: report.goto(current, object, time, @setup.kind) }
    }
  }
}

// Aligns on this star and the one before it. If it corrects the latest sighting, that one is
// forgotten.
fn Session.sight(edit self, star: Sighted) -> Reply {
  // A refused pair leaves no alignment, since the mount may have been moved after an earlier one.
  claim if fails { @alignment is none }
  claim if succeeds {
    (@alignment is none) == ((old self).partner_for(star.sighting.position) is none)
  }

  claim if @alignment is some(current) {
    @setup.band.min
      <= sky.separation(
        current.first.position.catalog_direction(),
        current.second.position.catalog_direction(),
      )
      <= @setup.band.max
  }

  // There's a warning just when the measured separation is off by more than the tolerance.
  claim if succeeds and @alignment is some(current) {
    spec apart = Separations.of(current.mount, current.first, current.second)
    (result.warning is none)
      == (apart.expected - @setup.tolerance <= apart.measured <= apart.expected + @setup.tolerance)
  }

  @alignment = none
  if replace(edit @latest, star) is some(previous)
      and not previous.sighting.position.is_same_object(star.sighting.position) {
    @earlier = previous
  }

  before = @earlier else return Reply { text: "Sighted {star.label}.\n" }
  pair = "{before.label} and {star.label}"
  fitted = align(@setup.mount, @setup.band, before.sighting, star.sighting) catch refusal {
    fail Invalid { message: "{pair} are {report.refusal(refusal, @setup.band)}" }
  }

  separations = Separations.of(@setup.mount, before.sighting, star.sighting)
  mismatch = separations.mismatch_over(@setup.tolerance)
  @alignment = fitted
  Reply {
    text: report.aligned(pair, fitted, separations, @setup.kind),
    warning: mismatch.map(amount => report.mismatch(amount, @setup.tolerance)),
  }
}

// Returns the reply, or else the refusal.
fn Session.outcome(edit self, star: Sighted) -> Reply {
  @sight(star) catch invalid { Reply { text: invalid.message } }
}

// This is only for its claim. Whichever of two sightings of an object was typed, correcting it gets
// the same reply and leaves the same session, so nothing later can depend on which it was.
pub fn Session.forgets_what_is_corrected(
  self,
  label: Text,
  typed: (Sighting, Sighting),
  correction: Sighting,
) -> ProofOnly<Bool> {
  require typed.0.position == typed.1.position
  require sky.separation(
    typed.0.position.catalog_direction(),
    correction.position.catalog_direction(),
  ) == 0
  claim result

  var one = self, other = self
  _ = one.outcome(Sighted { label, sighting: typed.0 })
  _ = other.outcome(Sighted { label, sighting: typed.1 })
  corrected = Sighted { label, sighting: correction }
  replies = (one.outcome(corrected), other.outcome(corrected))
  proof_only(replies.0 == replies.1 and identical(one, other))
}
