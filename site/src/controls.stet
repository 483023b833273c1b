// The keys and fingers that are holding the runner down.
import ./rules/units { Side }

pub type Source = key(code: Text) | pointer(id: Int)

data Hold { source: Source, side: Side }

var holds: List<Hold> = []

// With several held at once the latest wins, and letting it go returns to the one before.
pub live held: Side? = @holds.last()?.side

pub fn hold(source: Source, side: Side) {
  if not @holds.any(other => other.source == source) { @holds.push(Hold { source, side }) }
}

pub fn let_go(source: Source) { @holds.retain(other => other.source != source) }

pub fn let_go_of_all() { @holds = [] }
