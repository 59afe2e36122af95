// The wording of what the program prints.
import time
import ./alignment { Alignment, PointingError, max_tilt_correction }
import ./degrees { Arc, Degrees }
import ./doubts { Doubt, Misfit, max_from_pole }
import ./encoder { Miss, Setting }
import ./layout
import ./mount { Pose }
import ./pairing { Band, Refusal, Separations }
import ./request { Object }
import ./setup { MountKind }
import ./sky { Direction }

fn shown(angle: Degrees) -> Text { "{angle.text()}°" }

fn time_text(when: Moment) -> Text { time.format(when).replace(".000Z", "Z") }

fn miss_text(miss: Miss) -> Text {
  "{shown(miss.angle)} ({miss.counts.with_noun("count", "counts")})"
}

fn setting_text(axis: Setting) -> Text { "{shown(axis.angle)} (count {axis.count})" }

fn pose_text(pose: Pose) -> Text {
  claim result == layout.pose(pose)

  "pan {setting_text(pose.pan)}, tilt {setting_text(pose.tilt)}"
}

// An encoder that counts the wrong way fits two stars just as well, as a mirror image. This line
// shows that, unless the mirror leaves the pan axis where it was.
fn pan_axis_text(axis: Direction, kind: MountKind) -> Text {
  claim if kind is :equatorial {
    result == layout.from_pole(degrees.latitude(sky.latitude(axis)))
  }

  latitude = degrees.latitude(sky.latitude(axis))
  longitude = degrees.from_radians(sky.longitude(axis))
  hemisphere = if latitude < 0 { "south" } else { "north" }
  side = if longitude < 0 { "west" } else { "east" }
  match kind {
    :altazimuth =>
      "vertical at {shown(latitude.abs())} {hemisphere}, {shown(longitude.abs())} {side}"
    :equatorial => "{shown(90 - latitude.abs())} from the {hemisphere} celestial pole"
  }
}

fn separations_text(apart: Separations) -> Text {
  claim result == layout.separations(apart)

  "catalog {shown(apart.catalog)}, expected {shown(apart.expected)}, "
    + "measured {shown(apart.measured)}"
}

fn error_text(error: PointingError) -> Text {
  claim result == layout.error(error)

  "pan {miss_text(error.on_axes.pan)}, tilt {miss_text(error.on_axes.tilt)}, "
    + "on the sky {shown(error.on_sky)}"
}

// Lists names as "A, B and C".
fn listed(names: [Text]) -> Text {
  require names.size >= 2

  last = names.size - 1
  "{names[..last].join(", ")} and {names[last]}"
}

fn named_misses(names: [Text], misses: [Arc]) -> List<Text> {
  require names.size == misses.size
  claim result.size == names.size
  claim every at, text in result { text == "{names[at]} {layout.angle(misses[at])}" }

  List.filled_by(names.size, at => "{names[at]} {shown(misses[at])}")
}

fn star_misses_text(names: [Text], alignment: Alignment) -> Text {
  named_misses(names, alignment.star_misses()).join(", ")
}

fn tilt_zero_text(zero: Setting, is_fitted: Bool) -> Text {
  claim result == layout.tilt_zero(zero, is_fitted)

  "{setting_text(zero)}, {if is_fitted { "fitted" } else { "as given" }}"
}

// The lines that say how well the stars agree. Only these differ between a pair's report and one on
// more stars.
fn agreement_lines(names: [Text], alignment: Alignment) -> Text {
  require names.size == alignment.sightings.size
  claim if alignment.separations is some(apart) {
    result == "  Separation:      {layout.separations(apart)}\n"
  } else {
    result
      == "  Star misses:     {star_misses_text(names, alignment)}\n"
        + "  Tilt zero:       {layout.tilt_zero(alignment.mount.tilt_zero(), alignment.is_zero_fitted)}\n"
  }

  if alignment.separations is some(apart) {
    return "  Separation:      {separations_text(apart)}\n"
  }

  "  Star misses:     {star_misses_text(names, alignment)}\n"
    + "  Tilt zero:       {tilt_zero_text(alignment.mount.tilt_zero(), alignment.is_zero_fitted)}\n"
}

pub fn aligned(names: [Text], alignment: Alignment, kind: MountKind) -> Text {
  require names.size == alignment.sightings.size
  claim result
    == "Aligned on {listed(names)}.\n"
      + agreement_lines(names, alignment)
      + "  Pointing error:  {layout.error(alignment.error())}\n"
      + "  Pan axis:        {pan_axis_text(alignment.pan_axis(), kind)}\n"

  "Aligned on {listed(names)}.\n"
    + agreement_lines(names, alignment)
    + "  Pointing error:  {error_text(alignment.error())}\n"
    + "  Pan axis:        {pan_axis_text(alignment.pan_axis(), kind)}\n"
}

pub fn goto(alignment: Alignment, object: Object, when: Moment, kind: MountKind) -> Text {
  spec usual = alignment.goto(object.position, when)
  spec other = alignment.flipped_goto(object.position, when)
  spec first_line = "{object.label} at {time_text(when)}: {layout.pose(usual)}"
  spec second_line = "  or flipped: {layout.pose(other)}"
  spec is_below = alignment.is_below_level(object.position, when)
  claim result == match (kind, usual.side, is_below) {
    (:equatorial, _, _) => "{first_line}\n{second_line}\n"
    (:altazimuth, :normal, false) => "{first_line}\n"
    (:altazimuth, :normal, true) => "{first_line}, below the horizon\n"
    (:altazimuth, :flipped, false) => "{first_line}\n{second_line}\n"
    (:altazimuth, :flipped, true) => "{first_line}, below the horizon\n{second_line}\n"
  }

  // The user is never left with only a pose that's past the pan axis.
  claim (usual.side is :normal and result.starts_with(first_line))
    or (other.side is :normal and result.ends_with("{second_line}\n"))

  pose = alignment.goto(object.position, when)
  is_marked = kind is :altazimuth and alignment.is_below_level(object.position, when)
  mark = if is_marked { ", below the horizon" } else { "" }
  line = "{object.label} at {time_text(when)}: {pose_text(pose)}{mark}\n"

  // Many altazimuth mounts can't tilt past the zenith, so a pose that does is never given alone.
  if kind is :altazimuth and pose.side is :normal { return line }
  "{line}  or flipped: {pose_text(alignment.flipped_goto(object.position, when))}\n"
}

fn misses_by(misfit: Misfit, tolerance: Arc) -> Text {
  "misses by {shown(misfit.miss)}, which is over half the tolerance of {shown(tolerance)}"
}

const reversing = "adding or removing either --reverse-pan or --reverse-tilt"
const another_star = "another star, well off the line of the kept ones"
const at_limit = "the fitted zero is a full {max_tilt_correction}° from it"

pub fn warning(names: [Text], doubt: Doubt, tolerance: Arc) -> Text {
  claim if doubt is :separation(off_by) {
    result.starts_with(
      "the measured separation is off by {layout.angle(off_by)}, "
        + "and the tolerance is {layout.angle(tolerance)}"
    )
  }

  match doubt {
    :separation(off_by) => "the measured separation is off by {shown(off_by)}, "
      + "and the tolerance is {shown(tolerance)}. Check the stars, the readings and the times"
    :wrong_way(none) => "an encoder may count the wrong way, since the stars fit both ways: as "
      + "they are, and with one reversed. Check on {another_star}, before {reversing}"
    :wrong_way(some(misfit)) => "a star {misses_by(misfit, tolerance)}. An encoder may count the "
      + "wrong way, so try {reversing}. A slip can look the same, so check on {another_star}"
    :tilt_zero(none) => "check --tilt-zero, since {at_limit}"
    :tilt_zero(some(misfit)) =>
      "a star {misses_by(misfit, tolerance)}. Check --tilt-zero, since {at_limit}"
    :star(misfit) =>
      "{names[misfit.star]} {misses_by(misfit, tolerance)}. Sight it again, or drop it"
    :off_pole => "the pan axis is over {max_from_pole}° from the north celestial pole. "
      + "Check the times, the encoders' directions and how the mount stands"
  }
}

// `reason` is about the latest two stars.
pub fn refusal(names: [Text], reason: Refusal, band: Band) -> Text {
  require names.size >= 2

  latest_two = "{listed(names.last_items(2))} are {reason_text(reason, band)}"
  if names.size == 2 { return latest_two }
  "no two of {listed(names)} can be aligned on. For example, {latest_two}"
}

fn reason_text(reason: Refusal, band: Band) -> Text {
  under = "apart, and the minimum is {shown(band.min)}"
  over = "apart, and the maximum is {shown(band.max)}"
  turned = "as the sky turned between the sightings, they were"
  match reason {
    :too_close(arc) => "too close together: they're {shown(arc)} {under}"
    :too_opposite(arc) => "too near opposite: they're {shown(arc)} {over}"
    :too_close_as_sighted(arc) => "too close together: {turned} {shown(arc)} {under}"
    :too_opposite_as_sighted(arc) => "too near opposite: {turned} {shown(arc)} {over}"
    :readings_in_line => "read as the same direction or as opposite ones, which fixes no rotation"
  }
}
