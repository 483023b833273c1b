// What a finished attempt comes to: the register, and up to three stars.
import json { Json }
import ./attempt { Attempt }
import ./register { Mark, has_believable_face }

pub table Star  | title: Str      | hint: Str {
  full_register | "Full register" | "Have everyone marked present, without being caught."
  never_seen    | "Never seen"    | "Do it without a teacher catching a glimpse of you."
  one_too_many  | "One too many"  | "Do it and also pose in a spare gap, as a pupil who doesn't exist."
}

pub type Conduct = unseen | glimpsed | caught
pub Conduct is Json

// A line of the register. `column` is the middle of the pupil's place.
pub data Line { name: Text, column: Int, mark: Mark }
pub Line is Json

pub data Outcome { lines: List<Line>, conduct: Conduct, extra_faces: Int }
pub Outcome is Json

pub fn Outcome.of(attempt: Attempt) -> Outcome {
  spec places = attempt.sitting.places
  claim result.lines.size == places.size
  claim every i, line in result.lines {
    line.name == places[i].name and line.mark == register.mark(attempt.film, places[i].gap)
  }

  claim every i, line in result.lines { line.column == places[i].gap.center }
  claim (result.conduct == :caught) == attempt.now.is_caught
  claim (result.conduct == :unseen) == (attempt.ticks_seen == 0)
  claim (result.extra_faces > 0) == has_extra_face(attempt)

  film = attempt.film
  lines = attempt.sitting.places.map(place => Line {
    name: place.name,
    column: place.gap.center,
    mark: register.mark(film, place.gap),
  })

  extra_faces =
    attempt.sitting.spare_gaps().count(gap => register.mark(film, gap).verdict == :present)
  Outcome { lines, conduct: conduct_in(attempt), extra_faces }
}

fn conduct_in(attempt: Attempt) -> Conduct {
  if attempt.now.is_caught { :caught } else if attempt.ticks_seen > 0 { :glimpsed } else { :unseen }
}

pub fn Outcome.has(self, star: Star) -> Bool {
  // There's no star of any kind for a child who was caught, or who left a twin off the register.
  claim if result {
    @conduct != :caught and every line in @lines { line.mark.verdict == :present }
  }

  claim if star == :full_register and not result {
    @conduct == :caught or any line in @lines { line.mark.verdict != :present }
  }

  claim if star != :full_register {
    result
      == (@conduct != :caught
        and (every line in @lines { line.mark.verdict == :present })
        and if star == :never_seen { @conduct == :unseen } else { @extra_faces > 0 })
  }

  is_pass = @conduct != :caught and @lines.all(line => line.mark.verdict == :present)
  match star {
    :full_register => is_pass
    :never_seen => is_pass and @conduct == :unseen
    :one_too_many => is_pass and @extra_faces > 0
  }
}

pub fn Outcome.stars(self) -> Int {
  claim result == [@has(:full_register), @has(:never_seen), @has(:one_too_many)].count(has => has)

  Star.all.count(star => @has(star))
}

// What earns each star, from the film and the teachers' glimpses alone.
pub proof fn stars_are_earned(attempt: Attempt) {
  spec outcome = Outcome.of(attempt)
  spec is_pass = not attempt.now.is_caught
    and every place in attempt.sitting.places { has_believable_face(attempt.film, place.gap) }
  claim outcome.has(:full_register) == is_pass
  claim outcome.has(:never_seen) == (is_pass and attempt.ticks_seen == 0)
  claim outcome.has(:one_too_many) == (is_pass and has_extra_face(attempt))
}

// There's a believable face in a gap that's nobody's place.
spec fn has_extra_face(attempt: Attempt) -> Bool {
  any gap in attempt.sitting.row.gaps {
    has_believable_face(attempt.film, gap)
      and every place in attempt.sitting.places { place.gap != gap }
  }
}
