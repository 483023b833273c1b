import ./classes { Class }
import ./examples { hold }
import ./pilot
import ./recording { Recorder }
import ./units { Side, time_in_words }

fn listed(class: Class, holds: [Hold]) -> List<Text> {
  moments(class.sitting(), holds)
    .map(moment => "{time_in_words(moment.tick)} {moment.event.in_words()}")
}

test "an absence says how late or how early the runner was, if they were ever there" {
  expect listed(:infants, [hold(:right, 8.3s, 11.2s)])
    == ["3.0 s Alfie: present", "10.4 s Archie: absent, 0.8 s late"]
  expect listed(:infants, [hold(:right, 2s, 4.9s)])
    == ["3.0 s Alfie: absent, left 1.1 s early", "10.4 s Archie: present"]
  expect listed(:infants, []) == ["3.0 s Alfie: present", "10.4 s Archie: absent"]
}

test "a catch ends a spell of being seen, though the teacher goes on looking" {
  expect listed(:form_one, [hold(:right, 3s, 16s)])
    == ["2.5 s Asha: present", "4.3 s Seen for 0.6 s", "4.9 s Caught", "13.8 s Anika: absent"]
  expect listed(:form_two, [hold(:right, 3.2s, 16s)]) == [
    "2.5 s Tobi: present",
    "5.7 s Seen for 0.5 s",
    "7.6 s Seen for 0.2 s",
    "7.7 s Caught",
    "15.2 s Femi: absent",
  ]
}

test "the light arrives from the right on a pass that doubles back" {
  expect listed(:form_four, [hold(:right, 4.6s, 9.4s), hold(:left, 17.5s, 20s)]) == [
    "2.5 s Wen: present",
    "11.5 s Wei: present",
    "18.4 s Win: absent, 1.7 s late",
    "18.7 s Seen for 0.3 s",
  ]
}

test "a glimpse is listed even though the register is full" {
  expect listed(:form_one, [hold(:right, 3.5s, 7.6s)])
    == ["2.5 s Asha: present", "4.8 s Seen for 0.3 s", "13.8 s Anika: present"]
  expect listed(:form_one, [hold(:right, 5s, 8.15s), hold(:right, 9.6s, 11.1s)])
    == ["2.5 s Asha: present", "7.9 s Seen for 0.5 s", "13.8 s Anika: present"]
}

// There's a character for each tick, and the light is on the gap from tick 3 to tick 6.
fn missed(picture: Str) -> Miss? { miss(picture.bytes.map(c => c == '#'), 3, 6) }

test "a runner who was both late and early is told the smaller, or late on a tie" {
  expect missed("....#.....") == some(:late(1)) and missed(".....#....") == some(:early(1))
  expect missed("....##....") == some(:late(1)) and missed("###....###") == some(:late(4))
  expect missed("###.....##") == some(:early(4))
  expect missed("...#..#...") == none and missed("..........") == none
}

// This goes by the camera's aim and the teachers' sight, where the code goes by the film and the
// suspicion.
fn plain_moments(sitting: Sitting, past: [Instant], outcome: Outcome) -> List<KeyMoment> {
  var found = List<KeyMoment>(), began: Int? = none
  for tick in 1..=past.size {
    is_seen = tick < past.size
      and not past[tick - 1].is_caught
      and sitting.lookout.teachers.any(
        teacher => sitting.lookout.sees(teacher, past[tick].runner, tick)
      )
    if is_seen and began is none { began = tick }
    if not is_seen and began.take() is some(from) {
      found.push(KeyMoment { tick: from, event: :seen(tick - from) })
      if past[tick - 1].is_caught { found.push(KeyMoment { tick: tick - 1, event: :caught }) }
    }
  }

  for i, place in sitting.places {
    (arrival, end) = pilot.exposure(sitting, place.gap)
    var departure = end
    while sitting.camera.aim(departure - 1) == sitting.camera.aim(end) { departure -= 1 }
    there = past
      .filter(now => now.runner.is_up() and place.gap.from() <= now.runner.x / 100 < place.gap.to())
      .map(now => now.tick)
    var misses = List<(Int, Miss)>()
    for tick in there {
      if tick > arrival and not there.has(arrival) {
        misses.push((2 * (tick - arrival), :late(tick - arrival)))
      }

      if tick < departure and not there.has(departure) {
        misses.push((2 * (departure - tick) + 1, :early(departure - tick)))
      }
    }

    event: Event = if outcome.lines[i].mark.verdict == :present {
      :present(place.name)
    } else {
      :absent(place.name, misses.min_by(pair => pair.0)?.1)
    }

    found.push(KeyMoment { tick: arrival, event })
  }

  found.sorted_by(moment => moment.tick)
}

test "whatever was pressed, the moments are those of a plain model" (
  class: Class,
  presses: [(Side?, u8)],
) {
  set_time_limit(120s)
  inputs = presses.flat_map(((held, ticks)) => List.filled(Int(ticks) * 3, held))
  var recorder = Recorder(class.sitting())
  var past: List<Instant> = [recorder.attempt.now]
  while not recorder.attempt.is_over() {
    _ = recorder.step(inputs.get(recorder.attempt.now.tick) else none)
    past.push(recorder.attempt.now)
  }

  expect moments(class.sitting(), recorder.holds)
    == plain_moments(class.sitting(), past, Outcome.of(recorder.attempt))
}
