import vectors { vec3 }
import ./helpers { in_degrees }

const plain = Mount { pan: in_degrees, tilt: in_degrees }

fn counts(pose: Pose) -> Readings { Readings { pan: pose.pan.count, tilt: pose.tilt.count } }

test "pan goes clockwise, and tilt goes up" {
  expect counts(plain.pose(vec3(0.0, -1.0, 0.0), :normal)) == Readings { pan: 90, tilt: 0 }
  expect counts(plain.pose(vec3(0.8, 0.0, 0.6), :normal)) == Readings { pan: 0, tilt: 37 }
  expect counts(plain.pose(vec3(0.8, 0.0, -0.6), :normal)) == Readings { pan: 0, tilt: 323 }
}

test "an axis may be reversed, and have its zero anywhere" {
  mount = Mount {
    pan: Axis { ..in_degrees, is_reversed: true },
    tilt: Axis { ..in_degrees, zero: 100, is_reversed: true },
  }

  expect counts(mount.pose(vec3(0.0, -0.8, 0.6), :normal)) == Readings { pan: 270, tilt: 63 }
}

test "the flipped pose is half a turn around, and past the pan axis" {
  expect counts(plain.pose(vec3(0.8, 0.0, 0.6), :flipped)) == Readings { pan: 180, tilt: 143 }
  expect plain.side(Readings { pan: 0, tilt: each(0, 90, 270, 359) }) == :normal
  expect plain.side(Readings { pan: 0, tilt: each(91, 180, 269) }) == :flipped
}

test "one count past the pan axis is flipped, wherever the zero is" (zero: u32, is_reversed: Bool) {
  quarter = each(1 << 30, 1_000_000_007 * 2)
  encoder = Encoder { counts_per_turn: 4 * quarter }
  mount = Mount { pan: in_degrees, tilt: Axis { encoder, zero, is_reversed } }
  (own_tilt, side) = each(
    (quarter, Side.normal),
    (quarter + 1, Side.flipped),
    (3 * quarter - 1, Side.flipped),
    (3 * quarter, Side.normal),
  )
  tilt = (Int(zero) + if is_reversed { -own_tilt } else { own_tilt }).floor_mod(4 * quarter)
  expect mount.side(Readings { pan: 0, tilt }) == side
}

test "if the zenith is between two counts, the nearest one may be past it" {
  // The zenith is at 2500.75.
  axis = Axis { encoder: Encoder { counts_per_turn: 10_003 } }
  pose = Mount { pan: axis, tilt: axis }.pose(vec3(0.0, 0.0, 1.0), each(Side.all))
  expect pose.tilt == Setting { angle: 90, count: 2501 }
}

test "readings come back from their direction" (
  pan: u16,
  tilt: u16,
  zero: u16,
  reversed: (Bool, Bool),
) {
  encoder = Encoder { counts_per_turn: 65_536 }
  mount = Mount {
    pan: Axis { encoder, is_reversed: reversed.0 },
    tilt: Axis { encoder, zero, is_reversed: reversed.1 },
  }

  readings = Readings { pan, tilt }
  found = counts(mount.pose(mount.direction(readings), mount.side(readings)))
  expect found.tilt == tilt

  // Along the pan axis, every pan gives the same direction.
  is_along_pan_axis = (Int(tilt) - Int(zero)).floor_mod(32_768) == 16_384
  expect found.pan == pan or is_along_pan_axis
}
