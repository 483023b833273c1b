// The back row of the photograph, and the gaps in it where a child can pop up.
import ./units { grains_per_column }

// A child takes up one slot of a row, and a gap takes up two.
pub const slot_width = 52
pub const gap_width = 2 * slot_width

pub data Gap { center: Int }

pub fn Gap.from(self) -> Int { @center - gap_width / 2 }
pub fn Gap.to(self) -> Int { @center + gap_width / 2 }

pub fn Gap.overlaps(self, other: Gap) -> Bool { @from() < other.to() and other.from() < @to() }

// How far the middle of the gap is from x. Both are in grains.
pub fn Gap.distance(self, x: Int) -> Int {
  claim result == max(x - @center * 100, @center * 100 - x)

  (@center * grains_per_column - x).abs()
}

pub data Row { width: Size, gaps: List<Gap> }
  where gaps.size > 0 and every gap in gaps { 0 <= gap.from() and gap.to() <= width }

pub fn Row.nearest_gap(self, x: Int) -> Gap {
  claim @gaps.has(result)
  claim every gap in @gaps { result.distance(x) <= gap.distance(x) }

  @gaps.min_by(gap => gap.distance(x)) else panic("a row has a gap")
}
