// The keys and fingers that are holding the runner down.
import ./rules/units { Side }

pub type Source = key(code: Text) | pointer(id: Int)

// A key or a finger that's down, and the way that it sends the runner.
data Press { source: Source, side: Side }

var presses: List<Press> = []

// With several down at once the latest wins, and letting it go returns to the one before.
pub live held: Side? = @presses.last()?.side

pub fn press(source: Source, side: Side) {
  if not @presses.any(other => other.source == source) { @presses.push(Press { source, side }) }
}

pub fn let_go(source: Source) { @presses.retain(other => other.source != source) }

pub fn let_go_of_all() { @presses = [] }
