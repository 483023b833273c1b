// Everything about a photograph that's settled before the player does anything.
import ./camera { Camera }
import ./lookout { Lookout }
import ./row { Gap, Row }

pub data Place { name: Text, gap: Gap }

// The places are in the order that the camera reaches them, and the first is the player's own. No
// two of them overlap, so one face can't be marked for two pupils.
pub data Sitting { row: Row, places: List<Place>, lookout: Lookout, camera: Camera }
  where places.size >= 2 and are_apart(places)

fn are_apart(places: [Place]) -> Bool {
  places.all(place => places.count(other => other.gap.overlaps(place.gap)) == 1)
}

// The gaps that belong to nobody.
pub fn Sitting.spare_gaps(self) -> List<Gap> {
  @row.gaps.filter(gap => not @places.any(place => place.gap == gap))
}
