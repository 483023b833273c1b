// A careful player with a person's reflexes, who shows that the classes can be won.
import ./attempt { Attempt }
import ./film { Instant }
import ./outcome { Outcome }
import ./recording { Hold }
import ./row { Gap }
import ./runner { Runner }
import ./sitting { Sitting }
import ./units { Side }

// The pilot is this many ticks late for every cue, and only takes openings that last that long.
const reaction = 60

// A way of getting to a gap unseen, and the tick when the runner is standing still there.
data Route { gap: Gap, holds: List<Hold> = [], arrival: Int = 0 }

pub fn play(sitting: Sitting, holds: [Hold]) -> Outcome { Outcome.of(fly(sitting, holds)) }

pub fn fly(sitting: Sitting, holds: [Hold]) -> Attempt {
  fly_observed(sitting, holds, (_, _, _) => {})
}

// After each step, `observe` is given the instant before it, the attempt, and the column that was
// exposed. Replays are checked against this, so it uses nothing of theirs.
pub fn fly_observed(
  sitting: Sitting,
  holds: [Hold],
  observe: fn(Instant, Attempt, Int?),
) -> Attempt {
  var attempt = Attempt(sitting)
  while not attempt.is_over() {
    before = attempt.now
    exposed = attempt.step(holds.first_where(hold => hold.from <= before.tick < hold.to)?.side)
    observe(before, attempt, exposed)
  }

  attempt
}

// The first and last ticks when the slit is open on a face in this gap.
pub fn exposure(sitting: Sitting, gap: Gap) -> (Int, Int) {
  aims = List.filled_by(sitting.camera.duration(), tick => sitting.camera.aim(tick))
  is_on_face = aims.map(aim => aim.is_open and -20 <= aim.column - gap.center < 20)
  first = is_on_face.find(true) else panic("the camera passes every gap")
  (first, is_on_face.find_last_where(is_on => is_on) else first)
}

// Poses in each gap in the order that the camera reaches them, if there's time to.
pub fn plan(sitting: Sitting, poses: [Gap]) -> List<Hold>? {
  var route = Route { gap: sitting.places[0].gap }
  for gap in poses.sorted_by(gap => exposure(sitting, gap)) {
    (first, last) = exposure(sitting, gap)
    route = try quickest(sitting, route, gap)
    if route.arrival > first { return none }
    route.arrival = last
  }

  route.holds
}

// Standing in a gap is always safe, so the earliest way to reach each one is the best.
fn quickest(sitting: Sitting, start: Route, goal: Gap) -> Route? {
  (low, high) = (min(start.gap.center, goal.center), max(start.gap.center, goal.center))
  stops = sitting.row.gaps
    .filter(gap => gap != start.gap and low <= gap.center <= high)
    .sorted_by(gap => (gap.center - start.gap.center).abs())
  var routes: List<Route> = [start]
  for stop in stops {
    ways = routes.filter_map(route => hop(sitting, route, stop))
    if ways.min_by(way => way.arrival) is some(best) { routes.push(best) }
  }

  routes.first_where(route => route.gap == goal)
}

fn hop(sitting: Sitting, route: Route, goal: Gap) -> Route? {
  side: Side = if goal.center < route.gap.center { :left } else { :right }
  var path: List<Runner> = [Runner.standing_in(route.gap)], runner = path[0]
  while goal.distance(runner.x) > 5000 {
    runner = runner.after_running(sitting.row, side)
    path.push(runner)
  }

  held = path.size - 1
  while runner != Runner.standing_in(goal) {
    runner = runner.after_letting_go(sitting.row)
    path.push(runner)
  }

  for cue in route.arrival..sitting.camera.duration() by 10 {
    if not is_clear(sitting, path, cue) or not is_clear(sitting, path, cue + reaction) { continue }
    from = cue + reaction
    holds = route.holds + [Hold { side, from, to: from + held }]
    return Route { gap: goal, holds, arrival: from + path.size }
  }

  none
}

fn is_clear(sitting: Sitting, path: [Runner], from: Int) -> Bool {
  for elapsed, runner in path {
    if sitting.lookout.is_watching(runner, from + elapsed) { return false }
  }

  true
}
