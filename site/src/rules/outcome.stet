// What a finished attempt comes to: the register, and up to three stars.
import json { Json }
import ./attempt { Attempt }
import ./register { Mark }

pub table Star  | title: Str      | hint: Str {
  full_register | "Full register" | "Have everyone marked present, without being caught."
  never_seen    | "Never seen"    | "Do it without a teacher catching a glimpse of you."
  one_too_many  | "One too many"  | "Do it and also pose in a spare gap, as a pupil who doesn't exist."
}

pub type Conduct = unseen | glimpsed | caught
pub Conduct is Json

// A line of the register. `column` is the middle of the pupil's place.
pub data Line { name: Text, column: Int, mark: Mark }
pub Line is Json

pub data Outcome { lines: List<Line>, conduct: Conduct, extra_faces: Int }
pub Outcome is Json

pub fn Outcome.of(attempt: Attempt) -> Outcome {
  spec places = attempt.sitting.places
  claim result.lines.size == places.size
  claim every i, line in result.lines {
    line.name == places[i].name and line.mark == register.mark(attempt.film, places[i].gap)
  }

  claim (result.conduct == :caught) == attempt.now.is_caught

  film = attempt.film
  lines = attempt.sitting.places.map(place => Line {
    name: place.name,
    column: place.gap.center,
    mark: register.mark(film, place.gap),
  })

  extra_faces =
    attempt.sitting.spare_gaps().count(gap => register.mark(film, gap).verdict == :present)
  Outcome { lines, conduct: conduct_in(attempt), extra_faces }
}

fn conduct_in(attempt: Attempt) -> Conduct {
  if attempt.now.is_caught { :caught } else if attempt.ticks_seen > 0 { :glimpsed } else { :unseen }
}

pub fn Outcome.has(self, star: Star) -> Bool {
  // There's no star of any kind for a child who was caught, or who left a twin off the register.
  claim if result {
    @conduct != :caught and every line in @lines { line.mark.verdict == :present }
  }

  claim if star == :full_register and not result {
    @conduct == :caught or any line in @lines { line.mark.verdict != :present }
  }

  is_pass = @conduct != :caught and @lines.all(line => line.mark.verdict == :present)
  match star {
    :full_register => is_pass
    :never_seen => is_pass and @conduct == :unseen
    :one_too_many => is_pass and @extra_faces > 0
  }
}

pub fn Outcome.stars(self) -> Int { Star.all.count(star => @has(star)) }
