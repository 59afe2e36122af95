// Judges the kept stars, and says what the user is told of them.
import ./alignment { Alignment, align }
import ./degrees
import ./doubts
import ./kept { Kept }
import ./layout
import ./pairing
import ./report
import ./setup { Setup }
import ./sky

// `refusal` says why the kept stars give no alignment.
pub data Reply { text: Text = "", warning: Text? = none, refusal: Text? = none }

pub data Verdict { alignment: Alignment? = none, reply: Reply = Reply {} }

// Refused stars leave no alignment, since the mount may have been moved after an earlier one.
pub fn judge(setup: Setup, kept: Kept) -> Verdict {
  spec sightings = kept.sightings()
  claim if sightings.size < 2 { result.alignment is none and result.reply == Reply {} }
  claim if sightings.size >= 2 {
    if pairing.refusal(setup.mount, setup.band, sightings) is not none {
      result.alignment is none and result.reply.refusal is not none and result.reply.text == ""
    } else {
      result.alignment is some(current)
        and align(setup.mount, setup.band, sightings) returns fitted
        and identical(current, fitted)
        and result.reply == accepted(setup, kept.names(), current)
    }
  }

  claim if result.alignment is some(current) { setup.band.holds_a_pair(current.sightings) }

  if kept.star_count() < 2 { return Verdict {} }
  names = kept.names()
  fitted = align(setup.mount, setup.band, kept.sightings()) catch refusal {
    return Verdict { reply: Reply { refusal: report.refusal(names, refusal, setup.band) } }
  }

  Verdict { reply: accepted(setup, names, fitted), alignment: fitted }
}

// Returns the report on stars that were accepted, and its warning.
fn accepted(setup: Setup, names: [Text], fitted: Alignment) -> Reply {
  require names.size == fitted.sightings.size
  claim result.text == report.aligned(names, fitted, setup.kind) and result.refusal is none
  claim if doubts.first(setup, fitted) is some(doubt) {
    result.warning == report.warning(names, doubt, setup.tolerance)
  } else {
    result.warning is none
  }

  // An equatorial mount's report has a warning, or else ends with an axis that's near the north
  // pole.
  claim if setup.kind is :equatorial and result.warning is none {
    spec from_pole = 90 - degrees.latitude(sky.latitude(fitted.pan_axis()))
    from_pole <= 10
      and result.text.ends_with("{layout.angle(from_pole)} from the north celestial pole\n")
  }

  Reply {
    text: report.aligned(names, fitted, setup.kind),
    warning: doubts.first(setup, fitted)
      .map(doubt => report.warning(names, doubt, setup.tolerance)),
  }
}
