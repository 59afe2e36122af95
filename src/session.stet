// Keeps the stars and their alignment from line to line, and answers each line.
part proofs/session

import ./alignment { Alignment, align }
import ./kept { Entry, Kept, Sighted, StarLimit }
import ./pairing { Sighting }
import ./report
import ./request { Invalid, Object }
import ./setup { Setup }
import ./times { FullTime, Time }
import ./verdict { Reply, judge }

pub type Session { setup: Setup, kept: Kept, alignment: Alignment? = none }
  // The alignment comes from the stars that are kept now, and from no others.
  claim if @kept.sightings().size < 2 {
    @alignment is none
  } else if align(@setup.mount, @setup.band, @kept.sightings()) returns fitted {
    @alignment is some(current) and identical(current, fitted)
  } else {
    @alignment is none
  }

pub fn Session.new(setup: Setup, limit: StarLimit) -> Session {
  Session { setup, kept: Kept(limit) }
}

pub fn Session.is_aligned(self) -> Bool { @alignment is not none }

pub fn Session.answer(edit self, line: [u8], now: Moment) -> Reply {
  spec before = old @kept
  spec asked = request.parse(line, (old @setup).mount, now, before.latest_full_time())
  claim identical(@setup, old @setup) and @kept.limit == before.limit

  // A line that can't be read changes nothing, and nor does a blank line or a comment.
  claim if asked fails _ { fails and identical(self, old self) }
  claim if asked returns none {
    succeeds and result == Reply {} and identical(self, old self)
  }

  // A goto is answered just when there's an alignment, for the object and the time in the line.
  claim if asked returns some(:goto(object, time)) {
    if old @alignment is some(current) {
      succeeds
        and result == Reply { text: report.goto(current, object, time.moment(), @setup.kind) }
    } else {
      fails
    }
  }

  // A goto changes nothing, except that a full time that's answered replaces the last goto's.
  claim if asked returns some(:goto(_, time)) {
    if succeeds and time is :full(full) {
      @kept.entries == before.with_goto(full) and identical(@alignment, old @alignment)
    } else {
      identical(self, old self)
    }
  }

  // A star is kept, and the reply is the verdict on all that are.
  claim if asked returns some(:star(object, readings, time)) {
    spec sighting = Sighting { position: object.position, readings, time: time.moment() }
    spec star = Sighted { label: object.label, sighting }
    succeeds
      and @kept.entries
        == before.without(before.displaced_by(object.position))
          + [Entry { star, full_time: time.full_time() }]
      and result
        == if @kept.sightings().size == 1 {
          Reply { text: "Sighted {object.label}.\n" }
        } else {
          judge(@setup, @kept).reply
        }
  }

  // A full time becomes the one to go by, whatever the verdict on its star.
  claim if succeeds and asked returns some(:star(_, _, :full(full)) | :goto(_, :full(full))) {
    @kept.latest_full_time() == full
  }

  // A drop forgets a kept star, and its name comes before the verdict on the rest.
  claim if asked returns some(:drop(object)) {
    if before.find(object.position) is some(at) {
      spec rest = judge(@setup, @kept).reply
      succeeds
        and @kept.entries == before.without(at)
        and before.entries[at].star is some(dropped)
        and result == Reply { ..rest, text: "Dropped {dropped.label}.\n{rest.text}" }
    } else {
      fails and identical(self, old self)
    }
  }

  match request.parse(line, @setup.mount, now, @kept.latest_full_time()) else return Reply {} {
    :star(object, readings, time) => {
      sighting = Sighting { position: object.position, readings, time: time.moment() }
      @sight(Sighted { label: object.label, sighting }, time.full_time())
    }
    :drop(object) => @drop(object)
    :goto(object, time) => @goto(object, time)
  }
}

fn Session.goto(edit self, object: Object, time: Time) -> Reply {
  current = @alignment
    else fail Invalid { message: "a goto needs an accepted pair of stars before it" }
  text = report.goto(current, object, time.moment(), @setup.kind)
  if time is :full(full) { @kept.add_goto(full) }
  Reply { text }
}

fn Session.sight(edit self, star: Sighted, full_time: FullTime?) -> Reply {
  @kept.add_star(star, full_time)
  reply = realign(@setup, @kept, edit @alignment)
  if @kept.star_count() == 1 { Reply { text: "Sighted {star.label}.\n" } } else { reply }
}

fn Session.drop(edit self, object: Object) -> Reply {
  dropped = @kept.remove(object.position)
    else fail Invalid { message: "{object.label} isn't one of the kept stars" }
  reply = realign(@setup, @kept, edit @alignment)
  Reply { ..reply, text: "Dropped {dropped.label}.\n{reply.text}" }
}

// Judges the kept stars afresh. This isn't a method, since the session's claim doesn't hold until
// it's done.
fn realign(setup: Setup, kept: Kept, edit alignment: Alignment?) -> Reply {
  verdict = judge(setup, kept)
  alignment = verdict.alignment
  verdict.reply
}
