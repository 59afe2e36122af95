// Which figure goes where in the printed text. These are only for claims, and they share no code
// with src/report.stet, which is proved to follow them.
import ./alignment { PointingError }
import ./degrees { Degrees, Latitude }
import ./encoder { Miss, Setting }
import ./mount { Pose }
import ./pairing { Separations }

// None of these angles is negative. All four places are printed, so nothing is rounded again.
pub spec fn angle(value: Degrees) -> Text {
  "{value.units / 10_000}.{(value.units % 10_000).zero_pad(4)}°"
}

spec fn setting(axis: Setting) -> Text { "{angle(axis.angle)} (count {axis.count})" }

pub spec fn pose(axes: Pose) -> Text { "pan {setting(axes.pan)}, tilt {setting(axes.tilt)}" }

pub spec fn tilt_zero(zero: Setting, is_fitted: Bool) -> Text {
  if is_fitted { "{setting(zero)}, fitted" } else { "{setting(zero)}, as given" }
}

spec fn miss(axis: Miss) -> Text {
  "{angle(axis.angle)} ({axis.counts.with_commas()} {if axis.counts == 1 { "count" } else { "counts" }})"
}

pub spec fn error(pointing: PointingError) -> Text {
  axes = pointing.on_axes
  "pan {miss(axes.pan)}, tilt {miss(axes.tilt)}, on the sky {angle(pointing.on_sky)}"
}

pub spec fn separations(apart: Separations) -> Text {
  "catalog {angle(apart.catalog)}, expected {angle(apart.expected)}, "
    + "measured {angle(apart.measured)}"
}

pub spec fn from_pole(latitude: Latitude) -> Text {
  if latitude >= 0 {
    "{angle(90 - latitude)} from the north celestial pole"
  } else {
    "{angle(90 + latitude)} from the south celestial pole"
  }
}
