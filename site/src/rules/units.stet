// The rules count in whole numbers, so a sitting plays out the same way on every machine.
//
// Time is counted in ticks. A position is counted in columns from the left, where a column of the
// scene is as wide as a column of the print.
import json { Json }

pub const ticks_per_second = 200
pub const ticks_per_tenth = ticks_per_second / 10

// The runner moves by less than a column in a tick, so their position is counted in grains.
pub const grains_per_column = 100

// The width of a face that keeps still, in columns.
pub const face_width = 40

pub table Side | sign: Int {
  left         | -1
  right        | 1
}

pub Side is Json

pub fn ticks_in(time: Duration) -> Int { time.ms() * ticks_per_second / 1000 }

expect ticks_in(1.5s) == 300

// A time in seconds, rounded down to a tenth.
pub fn time_in_words(tick: Size) -> Text { tenths_in_words(tick / ticks_per_tenth) }

// A length is rounded up, so that the briefest glimpse isn't "0.0 s".
pub fn length_in_words(ticks: Size) -> Text { tenths_in_words(ticks.ceil_div(ticks_per_tenth)) }

fn tenths_in_words(tenths: Size) -> Text { "{tenths / 10}.{tenths % 10} s" }

expect [0, 19, 20, 2099].map(tick => time_in_words(tick)) == ["0.0 s", "0.0 s", "0.1 s", "10.4 s"]
expect [1, 20, 21, 200].map(ticks => length_in_words(ticks)) == ["0.1 s", "0.1 s", "0.2 s", "1.0 s"]
