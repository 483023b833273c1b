// The panoramic camera, whose slit is one column wide and follows a route that's fixed in advance.
import ./units { Side, ticks_in, ticks_per_second }

// A stretch of the route. Its ends are edges between columns, so the legs from 0 to 10 and from 10
// to 0 pass over the same ten columns. The slit is too slow to skip a column while it's open.
pub data Leg { from: Int, to: Int, ticks: Size, is_open: Bool }
  where not is_open or 0 < (to - from).abs() <= ticks

pub fn Leg.side(self) -> Side {
  if @to < @from { :left } else { :right }
}

// Where the slit is at one instant, and whether it's letting light in.
pub data Aim { column: Int, is_open: Bool }

pub data Camera { legs: List<Leg> = [] }

// Waits with the cap on.
pub fn Camera.wait(self, time: Duration) -> Camera { @then(@end(), ticks_in(time), is_open: false) }

// Turns with the slit open, at a speed in columns a second.
pub fn Camera.sweep(self, to: Int, speed: Int) -> Camera {
  @then(to, (to - @end()).abs() * ticks_per_second / speed, is_open: true)
}

// Turns with the cap on, and so leaves these columns for another pass.
pub fn Camera.swing(self, to: Int, time: Duration) -> Camera {
  @then(to, ticks_in(time), is_open: false)
}

fn Camera.then(self, to: Int, ticks: Int, is_open: Bool = true) -> Camera {
  Camera { legs: @legs + [Leg { from: @end(), to, ticks, is_open }] }
}

fn Camera.end(self) -> Int { @legs.last()?.to else 0 }

// How many ticks the whole route takes.
pub fn Camera.duration(self) -> Int { @legs.sum(leg => leg.ticks) }

pub fn Camera.aim(self, tick: Size) -> Aim {
  var elapsed = tick
  for leg in @legs {
    if elapsed < leg.ticks { return leg.aim(elapsed) }
    elapsed -= leg.ticks
  }

  Aim { column: @end(), is_open: false }
}

fn Leg.aim(self, elapsed: Size) -> Aim {
  require elapsed < @ticks

  passed = (@to - @from).abs() * elapsed / @ticks
  column = match @side() {
    :right => @from + passed
    :left => @from - 1 - passed
  }

  Aim { column, is_open: @is_open }
}
