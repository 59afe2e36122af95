// Reads the lines that the user types:
//
//     star OBJECT PAN TILT TIME
//     goto OBJECT TIME
//     drop OBJECT
import time { TimeOfDay }
import ./mount { Axis, Mount, Readings }
import ./sexagesimal
import ./sky { Position }
import ./stars
import ./times { FullTime, Time }

// `label` is the star's name, or else the coordinates as they were understood.
pub data Object { label: Text, position: Position }

pub type Request = star(Object, Readings, Time) | goto(Object, Time) | drop(Object)

pub data Invalid { message: Text }

const star_form = "star OBJECT PAN TILT TIME"
const goto_form = "goto OBJECT TIME"
const drop_form = "drop OBJECT"
const a_full_time = "a full time such as 2027-01-07T21:30+01:00"

// What coordinates have in place of plain letters, when they're pasted from a catalog.
const symbols: [(Str, Str); 6] = [
  ("°", "d"),
  ("'", "m"),
  ("′", "m"),
  ("\"", "s"),
  ("\u{2033}", "s"),
  ("−", "-"),
]

// Returns none for a line that's blank or only a comment. A time of day goes by `latest`.
pub fn parse(line: [u8], mount: Mount, now: Moment, latest: FullTime?) -> Request? {
  // Each reading is checked against its own axis's encoder.
  claim if succeeds and result is some(:star(_, readings, _)) {
    mount.pan.encoder.can_show(readings.pan) and mount.tilt.encoder.can_show(readings.tilt)
  }

  // A line's time is its last word, and only a goto's may be a time of day.
  claim if succeeds and result is some(:goto(_, when)) {
    last_word(line) is some(word)
      and parse_goto_time(word, now, latest) returns meant
      and when == meant
  }

  claim if succeeds and result is some(:star(_, _, when)) {
    last_word(line) is some(word) and parse_time(word, now) == when
  }

  text = line.cut('#').0.utf8() else fail Invalid { message: "the line isn't UTF-8" }
  words = text.words().list()
  verb = try words.first()
  last = words.size - 1
  match verb {
    "star" => {
      if words.size < 5 { fail Invalid { message: "expected {star_form}" } }
      when = parse_time(words[last], now)
        else fail Invalid { message: "the line has to end with now, or {a_full_time}" }
      pan = parse_reading(words[last - 2], "pan", mount.pan)
      tilt = parse_reading(words[last - 1], "tilt", mount.tilt)
      :star(parse_object(words[1..last - 2]), Readings { pan, tilt }, when)
    }
    "goto" => {
      if words.size < 3 { fail Invalid { message: "expected {goto_form}" } }
      when = parse_goto_time(words[last], now, latest)
      :goto(parse_object(words[1..last]), when)
    }
    "drop" => {
      if words.size < 2 { fail Invalid { message: "expected {drop_form}" } }
      :drop(parse_object(words[1..]))
    }
    else => fail Invalid { message: "expected {star_form}, or {goto_form}, or {drop_form}" }
  }
}

spec fn last_word(line: [u8]) -> Str? { (try line.cut('#').0.utf8()).words().list().last() }

fn parse_time(word: Str, now: Moment) -> Time? {
  claim every typed: TimeOfDay {
    if times.spells(word, typed) { result is none }
  }

  if word == "now" { :now(now) } else { :full(try times.parse_full(word)) }
}

fn parse_goto_time(word: Str, now: Moment, latest: FullTime?) -> Time {
  // A time of day is answered for the moment that it stands for, and is refused if there's none.
  claim every typed: TimeOfDay {
    if times.spells(word, typed) {
      if latest is some(full) {
        (fails or (result is :time_of_day(moment) and full.means(typed, moment)))
          and every meant: Moment {
            if full.means(typed, meant) { succeeds }
          }
      } else {
        fails
      }
    }
  }

  if parse_time(word, now) is some(when) { return when }
  typed = times.parse_time_of_day(word) else fail Invalid {
    message: "the line has to end with now, a time of day such as 21:30, or {a_full_time}",
  }

  full = latest else fail Invalid {
    message: "{word} has no kept star's or earlier goto's date to go by, so give {a_full_time}",
  }

  moment = full.moment_showing(typed)
    else fail Invalid { message: "{word} would be outside the years 0 to 9999" }
  :time_of_day(moment)
}

// The moment of a time of day can always be written in full, and is then read as the same moment.
// That's all of a goto's time that its answer depends on, as `Session.answer` claims.
pub proof fn time_of_day_is_as_in_full(
  word: Str,
  typed: TimeOfDay,
  now: Moment,
  latest: FullTime?,
) {
  require times.spells(word, typed)
  claim if parse_goto_time(word, now, latest) returns when {
    parse_goto_time(time.format(when.moment()), now, latest) returns :full(full)
      and full.moment == when.moment()
  }
}

fn parse_reading(word: Str, name: Str, axis: Axis) -> Int {
  claim if succeeds { axis.encoder.can_show(result) }
  claim if parsed_int(word) is some(count) and 0 <= count < axis.encoder.counts_per_turn {
    succeeds and result == count
  } else {
    fails
  }

  if word.to_int() is some(count) and axis.encoder.can_show(count) { return count }
  highest = axis.encoder.counts_per_turn - 1
  fail Invalid {
    message: "the {name} reading is {word}, and has to be a count from 0 to {highest}",
  }
}

fn parse_object(words: [Str]) -> Object {
  text = words.join(" ")
  if text[0].is_letter() {
    star = stars.find(text) else fail Invalid {
      message: "{text} isn't a star that `twostar stars` lists, so give its coordinates",
    }

    return Object { label: star.title, position: star.position() }
  }

  position = parse_coordinates(text)
  Object { label: position.text(), position }
}

fn not_coordinates() -> Invalid {
  Invalid { message: "expected a star's name, or coordinates such as 05h 35m 17.3s -05d 23m 28s" }
}

fn parse_coordinates(typed: Str) -> Position {
  var text: Text = typed
  for (symbol, plain) in symbols { text = text.replace(symbol, plain) }

  // The declination starts at the last word that has degrees in it.
  words = text.words().list()
  split = words.find_last_where(word => word.has('d')) else fail not_coordinates()
  if split == 0 { fail not_coordinates() }
  right_ascension = parse_angle(words[..split].join(" ").trim_suffix(","))
  declination = parse_angle(words[split..].join(" "))
  Position(right_ascension, declination) catch problem { fail Invalid { message: problem.message } }
}

fn parse_angle(text: Str) -> sexagesimal.Angle {
  sexagesimal.parse(text) catch problem { fail Invalid { message: "{text}: {problem.message}" } }
}
