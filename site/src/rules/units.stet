// The rules count in whole numbers, so a sitting plays out the same way on every machine.
//
// Time is counted in ticks. A position is counted in columns from the left, where a column of the
// scene is as wide as a column of the print.
import json { Json }

pub const ticks_per_second = 200

// The runner moves by less than a column in a tick, so their position is counted in grains.
pub const grains_per_column = 100

// The width of a face that keeps still, in columns.
pub const face_width = 40

pub table Side | sign: Int {
  left         | -1
  right        | 1
}

pub Side is Json

pub fn ticks_in(time: Duration) -> Int { time.ms() * ticks_per_second / 1000 }

expect ticks_in(1.5s) == 300
