fn stars(second: register.Verdict, conduct: Conduct, extra_faces: Int) -> List<Star> {
  marks = [Mark { verdict: :present }, Mark { verdict: second }]
  lines = marks.map(mark => Line { name: "Ann", column: 0, mark })
  Star.all.filter(star => Outcome { lines, conduct, extra_faces }.has(star))
}

test "each star is earned by itself, on top of a full register" {
  expect stars(:present, :glimpsed, 0) == [:full_register]
  expect stars(:present, :unseen, 0) == [:full_register, :never_seen]
  expect stars(:present, :glimpsed, 1) == [:full_register, :one_too_many]
  expect stars(:present, :unseen, 2).size == 3
  expect stars(:present, :caught, 1).is_empty()
  expect stars(:too_wide, :unseen, 1).is_empty()
}
