// The long strip of film. Each column holds the one instant at which it was exposed.
import ./edition { Marking }
import ./runner { Runner }

// With the class, this is all that's needed to draw the scene. Everyone but the runner moves by the
// clock.
pub data Instant { tick: Size, runner: Runner, is_caught: Bool = false }

// Other files can't write `columns`, so `expose` is the only way to change a film. The register
// is given nothing but a film, so that carries its edition's `marking`, as `Attempt` claims.
pub type Film { pub readonly columns: List<Instant?>, pub readonly marking: Marking }

pub fn Film.new(width: Size, marking: Marking) -> Film {
  claim result.columns.size == width and every column in result.columns { column is none }
  claim result.marking == marking

  Film { columns: List.filled(width, none), marking }
}

// Gives none for a column that's still blank, or that's off the end of the film.
pub fn Film.at(self, column: Int) -> Instant? {
  if 0 <= column < @columns.size { @columns[column] } else { none }
}

// Returns false, and changes nothing, unless the column was blank.
pub fn Film.expose(edit self, column: Int, instant: Instant) -> Bool {
  claim result == (0 <= column < @columns.size and (old self).at(column) is none)
  claim @columns.size == old @columns.size and @marking == old @marking
  claim every other: Int {
    @at(other) == if result and other == column { some(instant) } else { (old self).at(other) }
  }

  if column < 0 or column >= @columns.size or @columns[column] is not none { return false }
  @columns[column] = instant
  true
}

pub fn Film.is_blank(self) -> Bool { @columns.all(column => column is none) }

pub fn Film.is_exposed(self, from: Int, to: Int) -> Bool {
  for column in from..to {
    if @at(column) is none { return false }
  }

  true
}
