fn open_columns(camera: Camera) -> List<Int> {
  aims = List.filled_by(camera.duration(), tick => camera.aim(tick))
  aims.filter(aim => aim.is_open).map(aim => aim.column)
}

test "a sweep lingers on each column in turn, after the wait" {
  camera = Camera {}.wait(10ms).sweep(3, 100)
  expect camera.duration() == 8
  expect camera.aim(1) == Aim { column: 0, is_open: false }
  expect open_columns(camera) == [0, 0, 1, 1, 2, 2]
  expect camera.aim(8) == Aim { column: 3, is_open: false }
}

test "a camera can skip a part, and double back for it" {
  camera = Camera {}.sweep(2, 200).swing(6, 50ms).sweep(2, 200)
  expect open_columns(camera) == [0, 1, 5, 4, 3, 2]
}

test "no column is skipped at any speed, in either direction" {
  speed = each(20..=200)
  columns = List.filled_by(300, column => column)
  expect Set.of(open_columns(Camera {}.sweep(300, speed))) == Set.of(columns)
  expect Set.of(open_columns(Camera {}.swing(300, 1s).sweep(0, speed))) == Set.of(columns)
}
