// Keeps the alignment from line to line, and answers each one.
import ./alignment { Alignment, align }
import ./degrees { Arc }
import ./mount { Mount }
import ./pairing { Band, Separations, Sighting }
import ./report { MountKind }
import ./request { Invalid }
import ./sky

pub data Setup { mount: Mount, kind: MountKind, band: Band, tolerance: Arc }

data Sighted { label: Text, sighting: Sighting }

pub type Session { setup: Setup, latest: Sighted? = none, alignment: Alignment? = none }

pub data Reply { text: Text = "", warning: Text? = none }

pub fn Session.new(setup: Setup) -> Session { Session { setup } }

pub fn Session.is_aligned(self) -> Bool { @alignment is not none }

pub fn Session.answer(edit self, line: [u8], now: Moment) -> Reply {
  match request.parse(line, @setup.mount, now) else return Reply {} {
    :star(object, readings, time) => {
      @sight(Sighted {
        label: object.label,
        sighting: Sighting { position: object.position, readings, time },
      })
    }
    :goto(object, time) => {
      current = @alignment
        else fail Invalid { message: "a goto needs an accepted pair of stars before it" }
      Reply { text: report.goto(current, object, time, @setup.kind) }
    }
  }
}

// Aligns on this star and the one before it.
fn Session.sight(edit self, star: Sighted) -> Reply {
  // A refused pair leaves no alignment, since the mount may have been moved after an earlier one.
  claim if fails { @alignment is none }
  claim if succeeds { (@alignment is none) == ((old @latest) is none) }
  claim if @alignment is some(current) {
    @setup.band.min
      <= sky.separation(
        current.first.position.catalog_direction(),
        current.second.position.catalog_direction(),
      )
      <= @setup.band.max
  }

  // There's a warning just when the measured separation is off by more than the tolerance.
  claim if succeeds and @alignment is some(current) {
    spec apart = Separations.of(current.mount, current.first, current.second)
    (result.warning is none)
      == (apart.expected - @setup.tolerance <= apart.measured <= apart.expected + @setup.tolerance)
  }

  @alignment = none
  before = replace(edit @latest, star) else return Reply { text: "Sighted {star.label}.\n" }
  pair = "{before.label} and {star.label}"
  fitted = align(@setup.mount, @setup.band, before.sighting, star.sighting) catch refusal {
    fail Invalid { message: "{pair} are {report.refusal(refusal, @setup.band)}" }
  }

  separations = Separations.of(@setup.mount, before.sighting, star.sighting)
  mismatch = separations.mismatch_over(@setup.tolerance)
  @alignment = fitted
  Reply {
    text: report.aligned(pair, fitted, separations, @setup.kind),
    warning: mismatch.map(amount => report.mismatch(amount, @setup.tolerance)),
  }
}
