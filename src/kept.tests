import ./helpers { j2000, position }
import ./mount { Readings }

// Adds a star on the equator for each right ascension, which is also its label.
fn Kept.add_each(edit self, right_ascensions: Str) {
  for label in right_ascensions.words() {
    readings = Readings { pan: 0, tilt: 0 }
    sighting = Sighting { position: position(label, "0d"), readings, time: j2000() }
    @add_star(Sighted { label, sighting }, full_time: none)
  }
}

fn kept_after(limit: StarLimit, right_ascensions: Str) -> Kept {
  var kept = Kept(limit)
  kept.add_each(right_ascensions)
  kept
}

fn Kept.listed(self) -> Text { @names().join(" ") }

test "one more than the limit pushes the oldest out" {
  expect kept_after(3, "1h 2h 3h").listed() == "1h 2h 3h"
  expect kept_after(3, "1h 2h 3h 4h").listed() == "2h 3h 4h"
  expect kept_after(2, "1h 2h 3h 4h").listed() == "3h 4h"
}

test "a kept object is replaced and becomes the latest, and pushes nothing out" {
  expect kept_after(3, "1h 2h 3h 15d").listed() == "2h 3h 15d"
  expect kept_after(3, "1h 2h 3h 30d").listed() == "1h 3h 30d"
  expect kept_after(3, "1h 2h 3h 45d").listed() == "1h 2h 45d"
}

test "an object that's the same as two kept stars replaces the later one" {
  expect kept_after(each(2, 3), "10d 10.00008d 10.00004d").listed() == "10d 10.00004d"
}

test "removing a star doesn't bring back one that was pushed out" {
  var kept = kept_after(3, "1h 2h 3h 4h")
  expect kept.remove(position("45d", "0d"))?.label == "3h"
  expect kept.remove(position("1h", "0d")) is none
  expect kept.listed() == "2h 4h"
}

test "a goto takes no star's place, and only the latest one is remembered" {
  var kept = kept_after(2, "1h")
  for offset in [60, 120] { kept.add_goto(FullTime { moment: j2000(), offset }) }
  kept.add_each("2h")
  expect kept.listed() == "1h 2h"
  kept.add_each("3h 4h")
  expect kept.listed() == "3h 4h"
  expect kept.entries.size == 3 and kept.latest_full_time()?.offset == 120
}
