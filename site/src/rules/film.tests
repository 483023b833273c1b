test "a column keeps its first exposure" {
  first = Instant { tick: 1, runner: Runner { x: 0 } }
  var film = Film(3, :as_printed)
  expect film.expose(1, first)
  expect not film.expose(1, Instant { ..first, tick: 2 })
  expect not film.expose(-1, first) and not film.expose(3, first)
  expect film.columns == [none, some(first), none]
  expect film.is_exposed(1, 2) and not film.is_exposed(1, 3)
}
