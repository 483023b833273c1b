// Taking the register from the film. It goes by what was printed, and not by where the runner
// stood.
import json { Json }
import ./film { Film }
import ./row { Gap }
import ./runner { overhang }
import ./units { face_width, grains_per_column }

// A face is believed from four fifths of its true width to five quarters.
pub const narrowest_face = 32
pub const widest_face = 50

// How far each eye is from the nose, in columns.
pub const eye_offset = 8

pub type Verdict = present | too_wide | too_narrow | half_a_face | absent
pub Verdict is Json

// What the register says about one place, and how wide the face there is, in columns.
pub data Mark { verdict: Verdict, width: Int = 0 }
pub Mark is Json

pub fn mark(film: Film, place: Gap) -> Mark {
  claim (result.verdict == :present) == has_believable_face(film, place)

  // "No face in this place" is true, and any other verdict describes a face that's really there.
  claim if result.verdict == :absent {
    result.width == 0 and every from in search_start(place)..search_end(place) {
      every to in from + 1..=search_end(place) { not is_unbroken(film, from, to) }
    }
  } else {
    any from in search_start(place)..=search_end(place) - result.width {
      describes(result, film, from)
    }
  }

  // If no face will do, the widest is the one that's remarked on.
  var widest = Mark { verdict: :absent }
  for from in search_start(place)..search_end(place) {
    // No believable face has been passed over.
    invariant every earlier in search_start(place)..from {
      not begins_good_face(film, place, earlier)
    }

    to = end_of_face(film, from) else continue
    if to > search_end(place) { continue }
    found = Mark { verdict: judge(film, from, to), width: to - from }
    prove (found.verdict == :present) == (32 <= to - from <= 50 and is_whole_face(film, from, to))
    if found.verdict == :present { return found }
    if found.width > widest.width { widest = found }
  }

  widest
}

// What can be said of a place while the camera is still running, and the columns that settle it.
pub data Ruling { is_present: Bool, from: Int, to: Int }

// A pupil is present once the slit has been past both edges of a believable face, and absent once
// it has been over the whole place without one. Until then it's too soon to say.
pub fn ruling(film: Film, place: Gap) -> Ruling? {
  claim if film.is_exposed(search_start(place) - 1, search_end(place) + 1) { result is not none }
  claim if result is some(given) { settles(given, film, place) }

  is_finished = film.is_exposed(search_start(place) - 1, search_end(place) + 1)
  for from in search_start(place)..search_end(place) {
    invariant not is_finished
      or every earlier in search_start(place)..from { not begins_good_face(film, place, earlier) }

    to = end_of_face(film, from) else continue
    if to <= search_end(place)
        and film.is_exposed(from - 1, to + 1)
        and judge(film, from, to) == :present {
      return Ruling { is_present: true, from: from - 1, to: to + 1 }
    }
  }

  if not is_finished { return none }
  Ruling { is_present: false, from: search_start(place) - 1, to: search_end(place) + 1 }
}

// Whatever goes into the blank columns afterward, the register will agree with a ruling.
pub proof fn rulings_stand(film: Film, later: Film, place: Gap) {
  require later.marking == film.marking
  require every column: Int {
    film.at(column) is none or later.at(column) == film.at(column)
  }

  claim if ruling(film, place) is some(given) {
    given.is_present == has_believable_face(later, place)
  }
}

// A face can overhang its gap, so the search is wider than the gap. These are the first column
// that's searched, and the first after it that isn't.
fn search_start(place: Gap) -> Int {
  claim result == place.center - 54

  place.from() - overhang
}

fn search_end(place: Gap) -> Int {
  claim result == place.center + 54

  place.to() + overhang
}

fn judge(film: Film, from: Int, to: Int) -> Verdict {
  claim if 32 <= to - from <= 50 {
    result == if has_both_eyes(film, from, to) { :present } else { :half_a_face }
  }

  if to - from > widest_face { return :too_wide }
  if to - from < narrowest_face { return :too_narrow }

  // One cheek can be dragged out to the width of a whole face, but it fools nobody.
  var has_left_eye = false, has_right_eye = false
  for column in from..to {
    part = part_of_face(film, column) else continue
    if part <= -eye_offset * grains_per_column { has_left_eye = true }
    if part >= eye_offset * grains_per_column { has_right_eye = true }
  }

  if has_left_eye and has_right_eye { :present } else { :half_a_face }
}

// If a face begins at this column, gives the first column after it.
fn end_of_face(film: Film, from: Int) -> Int? {
  claim if result is some(to) { to > from and is_unbroken(film, from, to) }
  claim if result is none {
    not shows(film, from, -2000, 2000) or shows(film, from - 1, -2000, 2000)
  }

  if part_of_face(film, from) is none or part_of_face(film, from - 1) is not none { return none }
  var to = from + 1
  while part_of_face(film, to) is not none { to += 1 }
  to
}

// Which part of the runner's face is printed in this column, in grains to the right of the nose.
fn part_of_face(film: Film, column: Int) -> Int? {
  runner = (try film.at(column)).runner
  part = column * grains_per_column + grains_per_column / 2 - runner.x
  half = face_width * grains_per_column / 2
  is_counted = match film.marking {
    :as_printed => runner.shows_face()
    :halfway_up => runner.is_up()
  }

  if is_counted and -half <= part < half { part } else { none }
}

// The rest of this file states the rule a second time, with its own numbers, for the claims above.

pub spec fn has_believable_face(film: Film, place: Gap) -> Bool {
  any from in search_start(place)..search_end(place) { begins_good_face(film, place, from) }
}

spec fn begins_good_face(film: Film, place: Gap, from: Int) -> Bool {
  any to in from + 32..=from + 50 { to <= search_end(place) and is_whole_face(film, from, to) }
}

// The ruling's columns are all exposed, and are either a believable face with the column on each
// side of it, or the whole place with the same.
spec fn settles(ruling: Ruling, film: Film, place: Gap) -> Bool {
  (from, to) = (ruling.from + 1, ruling.to - 1)
  (every column in ruling.from..ruling.to { film.at(column) is not none })
    and if ruling.is_present {
      search_start(place) <= from
        and to <= search_end(place)
        and 32 <= to - from <= 50
        and is_whole_face(film, from, to)
    } else {
      from == search_start(place)
        and to == search_end(place)
        and not has_believable_face(film, place)
    }
}

// The mark gives the width of the face that begins at this column, and the right verdict on it.
spec fn describes(mark: Mark, film: Film, from: Int) -> Bool {
  to = from + mark.width
  is_unbroken(film, from, to) and match mark.verdict {
    :present => 32 <= mark.width <= 50 and has_both_eyes(film, from, to)
    :half_a_face => 32 <= mark.width <= 50 and not has_both_eyes(film, from, to)
    :too_wide => mark.width > 50
    :too_narrow => 0 < mark.width < 32
    :absent => false
  }
}

spec fn is_whole_face(film: Film, from: Int, to: Int) -> Bool {
  is_unbroken(film, from, to) and has_both_eyes(film, from, to)
}

// These columns, and neither of their neighbors, show the face.
spec fn is_unbroken(film: Film, from: Int, to: Int) -> Bool {
  (every column in from..to { shows(film, column, -2000, 2000) })
    and not shows(film, from - 1, -2000, 2000)
    and not shows(film, to, -2000, 2000)
}

spec fn has_both_eyes(film: Film, from: Int, to: Int) -> Bool {
  (any column in from..to { shows(film, column, -2000, -799) })
    and (any column in from..to { shows(film, column, 800, 2000) })
}

// The column was exposed while the face was in sight, and its middle was this many grains from the
// nose.
spec fn shows(film: Film, column: Int, low: Int, high: Int) -> Bool {
  0 <= column < film.columns.size
    and film.columns[column] is some(instant)
    and (if film.marking == :as_printed {
      instant.runner.shows_face()
    } else {
      instant.runner.lift >= 50
    })
    and low <= column * 100 + 50 - instant.runner.x < high
}
