import ./moments { moments }
import ./pilot

test "every example has each pupil present, and no other moment" {
  class = each(Class.all)
  expect moments(class.sitting(), example(class)).map(moment => moment.event.in_words())
    == class.sitting().places.map(place => "{place.name}: present")
}

test "no hold of an example, and no wait before one, is under 0.2 seconds" {
  var let_go = 0
  for held in example(each(Class.all)) {
    expect held.from - let_go >= 40 and held.to - held.from >= 40
    let_go = held.to
  }
}

test "a copy of an example earns two stars, even with any of its times a tenth of a second out" {
  set_time_limit(120s)
  class = each(Class.all)
  (sitting, holds) = (class.sitting(), example(class))

  // Each digit of `slips`, in base 3, makes one press or release early, exact or late.
  for slips in 0..Int(9).pow(holds.size) {
    copied = List.filled_by(holds.size, i => {
      pair = slips / Int(9).pow(i) % 9
      Hold {
        side: holds[i].side,
        from: holds[i].from + 20 * (pair / 3 - 1),
        to: holds[i].to + 20 * (pair % 3 - 1),
      }
    })

    outcome = pilot.play(sitting, copied)
    expect outcome.has(:full_register) and outcome.has(:never_seen)
  }
}
