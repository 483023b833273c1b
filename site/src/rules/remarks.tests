import ./classes { Class }
import ./outcome { Conduct, Line }
import ./register { Mark }

fn headline_for(verdicts: [Verdict], conduct: Conduct = :unseen) -> Text {
  names = ["Dot", "Dora", "Daisy"]
  lines = List.filled_by(verdicts.size, i => Line {
    name: names[i],
    column: 0,
    mark: Mark { verdict: verdicts[i] },
  })

  headline(Outcome { lines, conduct, extra_faces: 0 })
}

test "no two teachers of a class are described alike" {
  sitting = each(Class.all).sitting()
  teachers = sitting.lookout.teachers
  expect Set.of(
    teachers.map(teacher => "{whereabouts(teacher.column * 100 / sitting.row.width)}")
  ).size == teachers.size
}

test "the headline names whoever is missing" {
  expect headline_for([:present, :present]) == "Both twins present!"
  expect headline_for([:present, :present, :present]) == "All three present!"
  expect headline_for([:present, :too_wide]) == "Dora is marked absent"
  expect headline_for([:absent, :present, :absent]) == "Dot and Daisy are marked absent"
  expect headline_for([:absent, :absent, :absent]) == "Dot, Dora and Daisy are marked absent"
  expect headline_for([:present, :present], conduct: :caught) == "Caught behind the benches"
}
