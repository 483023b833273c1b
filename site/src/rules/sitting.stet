// Everything about a photograph that's settled before the player does anything.
import ./camera { Camera }
import ./edition { Edition }
import ./lookout { Lookout }
import ./row { Gap, Row }

pub data Place { name: Text, gap: Gap }

// The places are in the order that the camera reaches them, and the first is the player's own. No
// two gaps overlap, so one face can't be marked for two pupils, or as an extra face too.
pub data Sitting {
  row: Row,
  places: List<Place>,
  lookout: Lookout,
  camera: Camera,
  edition: Edition,
} where places.size >= 2 and fits(row, places)

fn fits(row: Row, places: [Place]) -> Bool {
  taken = places.map(place => place.gap)
  are_apart(row.gaps) and are_apart(taken) and taken.all(gap => row.gaps.has(gap))
}

fn are_apart(gaps: [Gap]) -> Bool {
  gaps.all(gap => gaps.count(other => other.overlaps(gap)) == 1)
}

// The gaps that belong to nobody.
pub fn Sitting.spare_gaps(self) -> List<Gap> {
  @row.gaps.filter(gap => not @places.any(place => place.gap == gap))
}
