import time { Offset, TimeOfDay, Timestamp }
import ./helpers { band, in_tenths, moment }
import ./mount { Mount }
import ./setup { MountKind }
import ./transcript

fn start(kind: MountKind = :altazimuth, limit: StarLimit = 2) -> Session {
  mount = Mount { pan: in_tenths, tilt: in_tenths }
  Session(Setup { mount, kind, band, tolerance: 0.5 }, limit)
}

// At J2000 the catalog needs no precession, so the expected figures can be worked out by hand.
fn Session.type_in(edit self, line: Str) -> Reply { @answer(line, moment("2000-01-01T12:00:00Z")) }

fn Session.refusal(edit self, line: Str) -> Text {
  reply = @type_in(line) catch invalid { return invalid.message }
  reply.refusal else "accepted"
}

test "an altazimuth mount says where it's level, and what's below the horizon" {
  var session = start()

  // The zenith is at 0h 0d, and Greenwich sidereal time is 280.4606°.
  expect session.type_in("star 0h 30d 0 600 now")
    == Reply { text: "Sighted 00h 00m 00s +30d 00m 00s.\n" }
  expect session.type_in("star 4h 0d 900 300 now").text.lines()[3]
    == "  Pan axis:        vertical at 0.0000° north, 79.5394° east"
  expect session.type_in("goto 16h 0d now").text
    == "16h 00m 00s +00d 00m 00s at 2000-01-01T12:00:00Z: pan 270.0000° (count 2700), "
      + "tilt 330.0000° (count 3300), below the horizon\n"
  expect session.type_in("goto 20h 0d now").text.ends_with("tilt 30.0000° (count 300)\n")
}

test "an object is below the horizon just when its printed tilt is" {
  var session = start()
  _ = session.type_in("star 0h 30d 0 600 now")
  _ = session.type_in("star 4h 0d 900 300 now")
  on_horizon = each("6h 0d", "18h 0d", "6h 30d", "0h 90d", "0h -90d", "90.00004d 0d")
  expect session.type_in("goto {on_horizon} now").text.ends_with("tilt 0.0000° (count 0)\n")
  expect session.type_in("goto 90.0001d 0d now").text
    .ends_with("tilt 359.9999° (count 0), below the horizon\n")
}

test "an altazimuth goto has two lines just when the nearer star was sighted past the zenith" {
  // Each star is 30° from the zenith, and the object beside it is 40° from it.
  (is_north_past, is_south_past) = (each(false, true), each(false, true))
  var session = start()
  _ = session.type_in("star 0h 30d {if is_north_past { "1800 1200" } else { "0 600" }} now")
  _ = session.type_in("star 0h -30d {if is_south_past { "0 1200" } else { "1800 600" }} now")
  for (object, is_past) in [("0h 40d", is_north_past), ("0h -40d", is_south_past)] {
    tilts = session.type_in("goto {object} now").text
      .lines()
      .map(line => transcript.axis(line, "tilt").count)
    expect if is_past { tilts == [1300, 500] } else { tilts == [500] }
  }

  // It's the star's side that counts, even for an object that's right at the zenith.
  expect session.type_in("goto 0h 0d now").text.lines().size == if is_north_past { 2 } else { 1 }
}

test "an equatorial mount is given both sides" {
  var session = start(:equatorial)
  _ = session.type_in("star 6h 0d 0 0 now")
  expect session.type_in("star 0h 0d 904 0 now") == Reply {
    text: """
      Aligned on 06h 00m 00s +00d 00m 00s and 00h 00m 00s +00d 00m 00s.
        Separation:      catalog 90.0000°, expected 90.0000°, measured 90.4000°
        Pointing error:  pan 0.2000° (2 counts), tilt 0.0000° (0 counts), on the sky 0.2000°
        Pan axis:        0.0000° from the north celestial pole

      """,
  }

  expect session.type_in("goto 3h 20d now").text == """
    03h 00m 00s +20d 00m 00s at 2000-01-01T12:00:00Z: pan 45.2000° (count 452), tilt 20.0000° (count 200)
      or flipped: pan 225.2000° (count 2252), tilt 160.0000° (count 1600)

    """
}

test "a mismatch is a warning, and the alignment stands" {
  var session = start()
  _ = session.type_in("star 6h 0d 0 0 now")
  expect session.type_in("star 0h 0d 906 0 now").warning
    == "the measured separation is off by 0.6000°, and the tolerance is 0.5000°. "
      + "Check the stars, the readings and the times"
  expect session.is_aligned()
}

test "an equatorial mount's axis may be exactly 10° from the north pole, and no more" {
  // The first star is on the pan axis, and the others are square to it.
  (on_axis, square_to_it, line, is_warned) = each(
    ("80d", "-10d", "10.0000° from the north", false),
    ("79.99996d", "-10.00004d", "10.0000° from the north", false),
    ("79.9999d", "-10.0001d", "10.0001° from the north", true),
    ("-85d", "5d", "5.0000° from the south", true),
  )
  kind = each(MountKind.all)
  off_pole = report.warning([], :off_pole, tolerance: 0.5)
  pan = if on_axis.starts_with("-") { 2700 } else { 900 }
  var session = start(kind, limit: 3)
  _ = session.type_in("star 0h {on_axis} 0 900 now")
  for star in ["star 6h 0d 0 0 now", "star 0h {square_to_it} {pan} 0 now"] {
    reply = session.type_in(star)
    if kind is :equatorial { expect reply.text.ends_with(" {line} celestial pole\n") }
    expect reply.warning == if kind is :equatorial and is_warned { off_pole } else { none }
  }
}

test "a goto needs two stars" {
  var session = start()
  _ = session.type_in(each("", "star Vega 0 0 now"))
  expect session.refusal("goto Vega now") == "a goto needs an accepted pair of stars before it"
}

test "a refused pair ends the alignment, and the next star pairs with the latest" {
  var session = start()
  _ = session.type_in("star Vega 0 0 now")
  _ = session.type_in("star Castor 1080 0 now")
  expect session.refusal("star Pollux 1100 0 now")
    .starts_with("Castor and Pollux are too close together")
  expect not session.is_aligned()
  expect session.type_in("star Sirius 1570 0 now").text.starts_with("Aligned on Pollux and Sirius.")
}

test "an object is the same however it's typed, to four places of a degree" {
  (first, second) = each(
    ("Vega", "VEGA"),
    ("Vega", "18h 36m 56.3s +38d 47m 01s"),
    ("279.23458d 38.78361d", "Vega"),
    ("6h 10d", "90d 10.000049d"),
    ("0h 0d", "359.99996d -0d"),
    ("0h 90d", "13h 90d"),
  )
  var session = start()
  _ = session.type_in("star {first} 0 0 now")

  // By then the sky has carried the object far from where it was.
  reply = session.type_in("star {second} 600 0 2000-01-01T16:00:00Z")
  expect reply.text.starts_with("Sighted ") and reply.warning is none
  expect not session.is_aligned()
}

test "an object that's any further off is another star, and too close" {
  var session = start()
  _ = session.type_in("star 6h 10d 0 0 now")
  expect session.refusal("star 6h 10.000051d 0 0 now").contains("they're 0.0001° apart")
}

test "a star may be corrected again and again, whatever became of its pair" {
  var session = start()
  _ = session.type_in("star 6h 0d 0 0 now")
  for _ in 0..3 {
    expect session.refusal("star 0h 0d 0 0 now").contains("fixes no rotation")
    expect not session.is_aligned()
    expect session.refusal("star 0h 0d 900 0 2000-01-01T17:00:00Z").contains("too near opposite")
    expect session.type_in("star 0h 0d 906 0 now").warning is not none
    expect session.refusal("star 0h 0d 9000 0 now").starts_with("the pan reading is 9000")
    reply = session.type_in("star 0h 0d 900 0 now")
    expect reply.text.starts_with("Aligned on 06h") and reply.warning is none
  }
}

test "a correction keeps its partner, even one that's too close" {
  var session = start()
  _ = session.type_in("star Vega 0 0 now")
  _ = session.type_in("star Castor 1080 0 now")
  for pan in [1100, 1570] {
    expect session.refusal("star Pollux {pan} 0 now")
      .starts_with("Castor and Pollux are too close together")
  }
}

// Castor and Pollux are too close together, and the other pairs are in the band.
table KnownStar | title: Str {
  vega          | "Vega"
  castor        | "Castor"
  pollux        | "Pollux"
  sirius        | "Sirius"
  altair        | "Altair"
}

type QuarterTurns = Int where 0 <= it < 4

data Typed { star: KnownStar, pan: QuarterTurns, tilt: QuarterTurns, minutes: u8 }

fn Session.told_after(edit self, typed: Typed) -> Text {
  when = moment("2000-01-01T12:00:00Z") + Duration.from_seconds(60 * Int(typed.minutes))
  @told_of("star {typed.star.name} {900 * typed.pan} {899 * typed.tilt} {when}")
}

// Returns all that the user is told of the line, and then of a goto.
fn Session.told_of(edit self, first_line: Str) -> Text {
  var told = ""
  for line in [first_line, "goto Deneb now"] {
    reply = @type_in(line) catch invalid { Reply { refusal: invalid.message } }
    told.add("{reply.text}|{reply.warning else ""}|{reply.refusal else ""}\n")
  }

  told
}

test "a star is answered as if it and the last other star were all that had been typed" (
  lines: List<Typed>,
) {
  var session = start()
  for at, typed in lines {
    var fresh = start()
    if lines[..at].last_where(other => other.star != typed.star) is some(partner) {
      _ = fresh.told_after(partner)
    }

    expect session.told_after(typed) == fresh.told_after(typed)
  }
}

type Step = sight(Typed) | drop(KnownStar)
type SmallLimit = Int where 2 <= it <= 4

test "every line is answered as if only the stars that are still kept had been typed" (
  limit: SmallLimit,
  steps: List<Step>,
) {
  var session = start(limit: limit), remembered = List<Typed>()
  for step in steps {
    var told = "", preface = ""
    match step {
      :sight(typed) => {
        told = session.told_after(typed)
        remembered.retain(other => other.star != typed.star)
        remembered.push(typed)
        if remembered.size > limit { remembered.remove(0) }
      }
      :drop(star) => {
        if not remembered.any(other => other.star == star) {
          expect session.refusal("drop {star.name}").ends_with("isn't one of the kept stars")
          continue
        }

        told = session.told_of("drop {star.name}")
        remembered.retain(other => other.star != star)
        preface = "Dropped {star.title}.\n"
      }
    }

    var fresh = start(limit: 12), told_afresh = ""
    for typed in remembered { told_afresh = fresh.told_after(typed) }

    // A drop that leaves fewer than two stars has nothing more to say, like a blank line.
    if step is :drop(_) and remembered.size < 2 { told_afresh = fresh.told_of("") }
    expect told == preface + told_afresh
  }
}

test "a drop names the star as it was kept, and one star is no alignment" {
  var session = start()
  _ = session.type_in("star Vega 0 0 now")
  _ = session.type_in("star Castor 1080 0 now")
  expect session.type_in("drop 18h 36m 56.3s +38d 47m 01s") == Reply { text: "Dropped Vega.\n" }
  expect session.refusal("goto Deneb now") == "a goto needs an accepted pair of stars before it"
  expect session.type_in("drop castor") == Reply { text: "Dropped Castor.\n" }
  expect session.type_in("star Sirius 0 0 now") == Reply { text: "Sighted Sirius.\n" }
}

test "dropping a star that isn't kept is refused, and changes nothing" {
  var session = start()
  for line in ["star Sirius 0 0 now", "star Vega 0 0 now", "star Castor 1080 0 now"] {
    _ = session.type_in(line)
  }

  before = session.type_in("goto Deneb now")
  name = each("Sirius", "Pollux")
  expect session.refusal("drop {name}") == "{name} isn't one of the kept stars"
  expect session.type_in("goto Deneb now") == before
}

test "three stars are accepted if any pair of them is" {
  // Only the stars at 0d and 30d are far enough apart.
  var session = start(limit: 3)
  for degrees in each([0, 30, 15], [0, 15, 30], [15, 0, 30]) {
    _ = session.type_in("star {degrees}d 0d {300 - 10 * degrees} 0 now")
  }

  expect session.type_in("goto 0d 40d now").text
    .ends_with("pan 30.0000° (count 300), tilt 40.0000° (count 400)\n")
}

test "three stars with no accepted pair are refused, and are still kept" {
  var session = start(limit: 4)
  for line in ["star Vega 0 0 now", "star Castor 0 0 now"] { _ = session.type_in(line) }
  expect session.type_in("star Pollux 0 0 now") == Reply {
    refusal: "no two of Vega, Castor and Pollux can be aligned on. For example, Castor and Pollux "
      + "are too close together: they're 4.5056° apart, and the minimum is 20.0000°",
  }

  expect not session.is_aligned()
  expect session.type_in("star Vega 1080 0 now").text
    .starts_with("Aligned on Castor, Pollux and Vega.")
}

test "on a tie, a goto uses the side of the oldest of the nearest stars" {
  (north, south) = ("star 0h 30d 1800 1200 now", "star 0h -30d 1800 600 now")
  (first, second, lines) = each((north, south, 2), (south, north, 1))
  var session = start(limit: 3)
  for line in ["star 4h 0d 900 300 now", first, second] { _ = session.type_in(line) }
  expect session.type_in("goto 20h 0d now").text.lines().size == lines
}

test "the fitted zero decides whether a star is past the zenith" {
  // The zenith is at 0h 0d, and every tilt reading is `off` counts more than it should be.
  (off, star, tilt, lines) = each(
    (30, "0h 1d", 890, 1),
    (30, "0h 0d", 900, 1),
    (-30, "0h 0d", 900, 1),
    (-30, "0h -1d", 910, 2),
  )
  var session = start(limit: 3)
  _ = session.type_in("star 4h 0d 900 {300 + off} now")
  _ = session.type_in("star 0h -60d 1800 {300 + off} now")
  zero = if off > 0 { "3.0000° (count 30)" } else { "357.0000° (count 3570)" }
  expect session.type_in("star {star} 0 {tilt + off} now").text.contains("{zero}, fitted")
  expect session.type_in("goto 0h 10d now").text.lines().size == lines
}

test "a mistyped line changes nothing" {
  var session = start()
  _ = session.type_in("star Vega 0 0 now")
  _ = session.type_in("star Castor 1080 0 now")
  before = session.type_in("goto Deneb now")
  expect session.refusal("star Sirus 0 0 now") != "accepted"
  expect session.type_in("goto Deneb now") == before
}

test "a blank line or a comment gets no reply, and changes nothing" {
  aside = each("", "  ", "# star Sirius 0 0 now")
  var session = start()
  _ = session.type_in("star Vega 0 0 now")
  expect session.type_in(aside) == Reply {}
  expect session.type_in("star Castor 1080 0 now").text.starts_with("Aligned on Vega and Castor.")
  before = session.type_in("goto Deneb now")
  expect session.type_in(aside) == Reply {}
  expect session.type_in("goto Deneb now") == before
}

// Returns the moment that a goto at 21:30 is answered for, or else the message that refuses it.
fn half_past_nine_after(lines: [Str]) -> Text {
  var session = start(limit: 3)
  for line in lines {
    _ = session.type_in(line) catch _ { continue }
  }

  reply = session.type_in("goto Deneb 21:30") catch invalid { return invalid.message }
  reply.text.trim_prefix("Deneb at ").cut_text(": ").0
}

const vega = "star Vega 0 0 now"
const castor = "star Castor 1080 0 now"
const sirius = "star Sirius 1570 0 2027-06-01T22:00+02:00"

test "a time of day needs a full time, and now or a refused goto isn't one" {
  expect half_past_nine_after([]).contains("full time")
  expect half_past_nine_after([vega, castor, "goto Vega now"]).contains("full time")
  expect half_past_nine_after(["goto Vega 2027-01-07T20:00Z", vega, castor]).contains("full time")
  expect half_past_nine_after([sirius]) == "a goto needs an accepted pair of stars before it"
}

test "a refused star's full time counts, and so does a goto's from an earlier alignment" {
  expect half_past_nine_after([castor, "star Pollux 1100 0 2027-01-07T20:00Z", vega])
    == "2027-01-07T21:30:00Z"
  expect half_past_nine_after([vega, sirius, "goto Vega 2027-01-07T20:00Z", "drop Sirius", castor])
    == "2027-01-07T21:30:00Z"
}

test "a full time is forgotten with its sighting" {
  expect half_past_nine_after([vega, castor, sirius]) == "2027-06-01T19:30:00Z"
  forget = each("drop Sirius", "star Sirius 1570 0 now")
  expect half_past_nine_after([vega, castor, sirius, forget]).contains("full time")
  expect half_past_nine_after([vega, "star Castor 1080 0 2027-01-07T20:00Z", sirius, forget])
    == "2027-01-07T21:30:00Z"
  expect half_past_nine_after([vega, castor, "goto Vega 2027-01-07T20:00Z", sirius, forget])
    == "2027-01-07T21:30:00Z"
  expect half_past_nine_after([sirius, vega, castor, "star Altair 0 300 now"]).contains("full time")
}

data Written { seconds: i32, offset: Offset }

fn Written.text(self) -> Text {
  Timestamp.of(Moment.from_seconds(@seconds)).format_with_offset(@offset)
}

// Writes a time of day in full, by trying the day before, the day itself and the day after.
fn Written.in_full(self, clock: Str) -> Text {
  (day, zone) = (moment("{@text()[..10]}T12:00:00Z"), @text()[19..])
  tried = [-24h, 0s, 24h].map(shift => "{time.date(day + shift)}T{clock}{zone}")
  [meant] = tried.filter(text => -6h <= moment(text) - moment(@text()) < 18h)
    else panic("just one is in the span")
  meant
}

// A time that's none is typed as now.
type Line = star(KnownStar, Written?) | drop(KnownStar) | goto(Written?) | unreadable(Written)

fn Line.text(self) -> Text {
  match self {
    :star(star, when) => "star {star.name} {700 * Int(star)} 0 {when?.text() else "now"}"
    :drop(star) => "drop {star.name}"
    :goto(when) => "goto Deneb {when?.text() else "now"}"
    :unreadable(when) => "star Vega -1 0 {when.text()}"
  }
}

test "a time of day is answered as if written in full, from the latest full time that's left" (
  limit: SmallLimit,
  lines: List<Line>,
  clock: TimeOfDay,
) {
  // `history` has the kept stars and all the answered gotos, in the order that they were typed.
  var session = start(limit: limit), history = List<(KnownStar?, Written?)>()
  typed = "{clock}".first_bytes(8)
  for line in lines {
    match line {
      :star(star, when) => {
        history.retain(entry => entry.0 != star)
        history.push((star, when))
        if history.count(entry => entry.0 is not none) > limit {
          history.remove(history.find_where(entry => entry.0 is not none) else panic("no star"))
        }
      }
      :drop(star) => history.retain(entry => entry.0 != star)
      :goto(when) => if session.is_aligned() { history.push((none, when)) }
      :unreadable(_) => {}
    }

    _ = session.refusal(line.text())
    if history.filter_map(entry => entry.1).last() is some(latest) {
      var twin = copy session
      expect session.told_of("goto Rigel {typed}")
        == twin.told_of("goto Rigel {latest.in_full(typed)}")
    } else {
      expect session.refusal("goto Rigel {typed}").contains("full time")
    }
  }
}

test "each refusal gives its reason" {
  (line, reason) = each(
    (
      "star 1h 0d 150 0 now",
      "too close together: they're 15.0000° apart, and the minimum is 20.0000°",
    ),
    (
      "star 11h 0d 1650 0 now",
      "too near opposite: they're 165.0000° apart, and the maximum is 160.0000°",
    ),
    (
      "star 2h 0d 150 0 2000-01-01T13:00:00Z",
      "together: as the sky turned between the sightings, they were 14.9589°",
    ),
    (
      "star 14h 0d 1650 0 2000-01-01T13:00:00Z",
      "opposite: as the sky turned between the sightings, they were 165.0411°",
    ),
    ("star 6h 0d 0 0 now", "read as the same direction"),
  )
  var session = start()
  _ = session.type_in("star 0h 0d 0 0 now")
  expect session.refusal(line).contains(reason)
}
