// What the school has to say about a print.
import ./attempt { Attempt }
import ./outcome { Outcome }
import ./register { Verdict }
import ./units { face_width }

pub fn headline(outcome: Outcome) -> Text {
  if outcome.conduct == :caught { return "Caught behind the benches" }
  missing = outcome.lines.filter(line => line.mark.verdict != :present).map(line => line.name)
  match missing {
    [] => if outcome.lines.size == 2 { "Both twins present!" } else { "All three present!" }
    [name] => "{name} is marked absent"
    else =>
      "{missing[..missing.size - 1].join(", ")} and {missing[missing.size - 1]} are marked absent"
  }
}

pub table remark(verdict: Verdict) -> Str {
  :present     => "A believable likeness."
  :too_wide    => "Nobody's face is that wide. You moved along with the light."
  :too_narrow  => "Nobody's face is that thin. You moved as the light went by."
  :half_a_face => "That's only one side of a face."
  :absent      => "No face in this place."
}

// Who can see the runner just now, if anyone can.
pub fn sighting(attempt: Attempt) -> Text? {
  places =
    attempt.watchers().map(teacher => whereabouts(teacher.column * 100 / attempt.sitting.row.width))
  if places.is_empty() { none } else { "Seen by the teacher {places.join(" and the one ")}" }
}

table whereabouts(percent_along: Int) -> Str {
  0..=9   => "at the left end"
  10..=39 => "on the left"
  40..=59 => "in the middle"
  60..=89 => "on the right"
  else    => "at the right end"
}

// A width in columns, as a percentage of a face that kept still.
pub fn percent_of_true(width: Int) -> Int { width * 100 / face_width }
