import json
import ./edition { todays_edition }

const start =
  `{"id":"a","number":1,"class":"infants","outcome":{"lines":[],"conduct":"unseen","extra_faces":0}`

test "a print's edition is saved beside its other fields, as it always has been" {
  outcome = Outcome { lines: [], conduct: :unseen, extra_faces: 0 }
  print = Print { id: "a", number: 1, class: :infants, outcome, edition: Flat(todays_edition) }
  expect json.encode(print) == start + `,"patience":120,"marking":"as_printed"}`
}

test "where a saved print doesn't give a rule, it's played by the one that the game began with" {
  (rest, edition) = each(
    (`}`, Edition { patience: 70, marking: :halfway_up }),
    (`,"patience":120}`, Edition { patience: 120, marking: :halfway_up }),
    (`,"patience":120,"marking":"as_printed"}`, Edition { patience: 120, marking: :as_printed }),
  )
  expect json.decode<Print>(start + rest).sitting().edition == edition
}
