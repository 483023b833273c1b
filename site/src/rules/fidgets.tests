// A runner who can't keep still, for the tests that generate small moves under the light.
import ./classes { Class }
import ./lookout { Lookout }
import ./recording { Hold }
import ./sitting { Sitting }
import ./units { Side }

// A wait and then a push on the control, in ticks.
pub data Fidget { side: Side, wait: Ticks, length: Ticks }
type Ticks = Int where 0 <= it <= 90

// Wen is taken on a rightward pass here, and Wei on a leftward one.
pub fn unwatched_form_four() -> Sitting {
  Sitting { ..Class.form_four.sitting(), lookout: Lookout {} }
}

// Goes through the fidgets in Wen's place from one tick, runs to Wei's, and goes through them again
// from the other.
pub fn fidgeting(fidgets: [Fidget], as_wen: Int, as_wei: Int) -> List<Hold> {
  var holds: List<Hold> = [Hold { side: :right, from: 950, to: 1880 }]
  for start in [as_wen, as_wei] {
    var tick = start
    for fidget in fidgets {
      from = tick + fidget.wait
      tick = from + fidget.length
      holds.push(Hold { side: fidget.side, from, to: tick })
    }
  }

  holds
}
