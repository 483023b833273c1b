import ../rules/fidgets { Fidget, fidgeting, unwatched_form_four }
import ../rules/film { Film }
import ../rules/pilot
import ../rules/register { Mark }
import ../rules/row { Gap }
import ../rules/units { Side }

// How far the middle of this column is to the right of the nose, if any of the face is drawn there
// above the row in front. A face is 40 wide and 46 high, and those heads come up to 250.
fn printed_part(film: Film, column: Int) -> F64? {
  (x, y) = head_of((try film.at(column)).runner)
  part = F64(column) + 0.5 - x
  if -20.0 <= part < 20.0 and y - 23.0 < 250.0 { part } else { none }
}

// What the register ought to say, going only by where the head is drawn. This looks as far as the
// neighbors' noses.
fn mark_by_eye(film: Film, place: Gap) -> Mark {
  var faces = List<Mark>(), parts = List<F64>()
  for column in place.center - 78..=place.center + 78 {
    if printed_part(film, column) is some(part) {
      parts.push(part)
    } else if not parts.is_empty() {
      faces.push(judge_by_eye(parts))
      parts.clear()
    }
  }

  faces.first_where(face => face.verdict == :present)
    else faces.min_by(face => -face.width)
    else Mark { verdict: :absent }
}

fn judge_by_eye(parts: [F64]) -> Mark {
  has_both_eyes = parts.any(part => part <= -8.0) and parts.any(part => part >= 8.0)
  verdict: register.Verdict = match parts.size {
    0..=31 => :too_narrow
    32..=50 => if has_both_eyes { :present } else { :half_a_face }
    else => :too_wide
  }

  Mark { verdict, width: parts.size }
}

// The width of each stretch of a gap where the head is behind the row in front, and in sight on
// both sides.
fn breaks(film: Film, gap: Gap) -> List<Int> {
  in_sight = List
    .filled_by(gap.to() - gap.from(), i => gap.from() + i)
    .filter(column => film.at(column) is some(instant) and head_of(instant.runner).1 - 23.0 < 250.0)
  List
    .filled_by(max(in_sight.size - 1, 0), i => in_sight[i + 1] - in_sight[i] - 1)
    .filter(columns => columns > 0)
}

// These fidgets are brief, so that three fit under the light. From standing, it takes 51 ticks to
// be down in the lane, and 56 for the face to go out of sight.
type Wait = Int where 0 <= it <= 40
type Length = Int where 0 <= it <= 70
type Lead = Int where 0 <= it <= 160

// The light comes to Wen's face from the left at tick 517, and to Wei's from the right at 2307.
fn expect_register_to_match_print(lead: Int, moves: [Fidget]) {
  sitting = unwatched_form_four()
  film = pilot.fly(sitting, fidgeting(moves, 580 - lead, 2370 - lead)).film
  for gap in sitting.row.gaps {
    expect register.mark(film, gap) == mark_by_eye(film, gap)
    expect breaks(film, gap).all(columns => columns >= 6)
  }
}

test "however the runner fidgets, the register measures the face that's drawn, and a break is plain" (
  lead: Lead,
  moves: [(Side, Wait, Length); 3],
) {
  set_time_limit(120s)
  brief = moves.map(((side, wait, length)) => Fidget { side, wait, length })
  expect_register_to_match_print(lead, brief)
}

test "after a duck of any depth, the register measures the face that's drawn, and a break is plain" {
  set_time_limit(120s)
  side = each(Side.all)
  for length in 48..=70 {
    for lead in 40..=120 by 10 {
      expect_register_to_match_print(lead, [Fidget { side, wait: 0, length }])
    }
  }
}
