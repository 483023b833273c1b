// The moments that decided an attempt, which a replay lists.
import ./film { Film, Instant }
import ./outcome { Line, Outcome }
import ./recording { Hold }
import ./replay { Replay }
import ./row { Gap }
import ./sitting { Sitting }
import ./units { face_width, length_in_words }

// How the runner missed the light, and by how many ticks.
pub type Miss = late(Size) | early(Size)

pub type Event = seen(ticks: Size) | caught | present(name: Text) | absent(name: Text, miss: Miss?)

pub data KeyMoment { tick: Size, event: Event }

pub fn moments(sitting: Sitting, holds: [Hold]) -> List<KeyMoment> {
  claim every i in 1..result.size { result[i - 1].tick <= result[i].tick }

  // Both lists have an entry for each tick. Nobody counts as seen once they've been caught.
  var replay = Replay(sitting, holds)
  var instants: List<Instant> = [replay.attempt.now], is_seen: List<Bool> = [false]
  while not replay.attempt.is_over() {
    suspicion = replay.attempt.ticks_seen
    _ = replay.step()
    instants.push(replay.attempt.now)
    is_seen.push(replay.attempt.ticks_seen > suspicion)
  }

  var found = spells(is_seen)
  if instants.find_where(instant => instant.is_caught) is some(tick) {
    found.push(KeyMoment { tick, event: :caught })
  }

  for line in Outcome.of(replay.attempt).lines {
    found.push(roll_call(line, replay.attempt.film, instants))
  }

  found.sorted_by(moment => moment.tick)
}

fn spells(is_seen: [Bool]) -> List<KeyMoment> {
  var found = List<KeyMoment>()
  for tick in 0..is_seen.size {
    if not is_seen[tick] or (tick > 0 and is_seen[tick - 1]) { continue }
    length = is_seen[tick..].find(false) else is_seen.size - tick
    found.push(KeyMoment { tick, event: :seen(length) })
  }

  found
}

fn roll_call(line: Line, film: Film, instants: [Instant]) -> KeyMoment {
  // A moment never disagrees with the register.
  claim if line.mark.verdict == :present {
    result.event == :present(line.name)
  } else {
    result.event is :absent(name, _) and name == line.name
  }

  (arrival, departure) = light_on(film, line.column)
  if line.mark.verdict == :present {
    return KeyMoment { tick: arrival, event: :present(line.name) }
  }

  is_there = instants.map(instant => instant.runner.is_in(Gap { center: line.column }))
  KeyMoment { tick: arrival, event: :absent(line.name, miss(is_there, arrival, departure)) }
}

// When the first and the last were exposed, of the columns that a still face would fill.
fn light_on(film: Film, center: Int) -> (Size, Size) {
  ticks = film.columns[center - face_width / 2..center + face_width / 2].filter_map(
    column => column?.tick
  )
  [first, .., last] = ticks.sorted() else panic("the camera opens on every column")
  (first, last)
}

// `is_there` says for each tick whether the runner was up in the gap.
fn miss(is_there: [Bool], arrival: Size, departure: Size) -> Miss? {
  require arrival <= departure < is_there.size

  spec was_late = not is_there[arrival] and any tick in arrival..is_there.size { is_there[tick] }
  spec was_early = not is_there[departure] and any tick in 0..departure { is_there[tick] }
  claim (result is none) == (not was_late and not was_early)

  // It's the wait until the runner was first there, and they hadn't left by any less.
  claim if result is some(:late(ticks)) {
    was_late
      and is_there.get(arrival + ticks) == some(true)
      and (every tick in arrival..arrival + ticks { not is_there[tick] })
      and every tick in 0..departure {
        if was_early and is_there[tick] { departure - tick >= ticks }
      }
  }

  // It's the time since they were last there, and they weren't late by as little.
  claim if result is some(:early(ticks)) {
    was_early
      and is_there.get(departure - ticks) == some(true)
      and (every tick in departure - ticks + 1..=departure { not is_there[tick] })
      and every tick in arrival..is_there.size {
        if was_late and is_there[tick] { tick - arrival > ticks }
      }
  }

  late: Int? = if is_there[arrival] { none } else { is_there[arrival..].find(true) }
  last_there: Int? = if is_there[departure] {
    none
  } else {
    is_there[..departure].find_last_where(is_up => is_up)
  }

  match (late, last_there) {
    (some(ticks), some(tick)) if ticks > departure - tick => :early(departure - tick)
    (some(ticks), _) => :late(ticks)
    (none, some(tick)) => :early(departure - tick)
    (none, none) => none
  }
}

pub fn Event.in_words(self) -> Text {
  match self {
    :seen(ticks) => "Seen for {length_in_words(ticks)}"
    :caught => "Caught"
    :present(name) => "{name}: present"
    :absent(name, none) => "{name}: absent"
    :absent(name, some(:late(ticks))) => "{name}: absent, {length_in_words(ticks)} late"
    :absent(name, some(:early(ticks))) => "{name}: absent, left {length_in_words(ticks)} early"
  }
}
