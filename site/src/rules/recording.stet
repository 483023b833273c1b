// What was held during an attempt. The rules play out the same way every time, so with the class
// that's all it takes to see the attempt again.
import json { Json }
import ./attempt { Attempt }
import ./edition { Edition }
import ./sitting { Sitting }
import ./units { Side }

// The control is held for each step from tick `from` until tick `to`.
pub data Hold { side: Side, from: Int, to: Int }
pub Hold is Json

pub fn held_at(holds: [Hold], tick: Int) -> Side? {
  holds.first_where(hold => hold.from <= tick < hold.to)?.side
}

// An attempt that's being played, and what has been held so far.
pub type Recorder { pub readonly attempt: Attempt, pub readonly holds: List<Hold> = [] }
  // The holds are all that has happened to the attempt.
  claim identical(some(@attempt), played(@attempt.sitting, @holds, @attempt.now.tick))
  claim every hold in @holds { hold.from < hold.to <= @attempt.now.tick }

pub fn Recorder.new(sitting: Sitting) -> Recorder { Recorder { attempt: Attempt(sitting) } }

// Moves on by one tick, and returns the column that was exposed, if any.
pub fn Recorder.step(edit self, held: Side?) -> Int? {
  // This tick's hold is noted down, and no other tick's changes.
  claim every tick: Int {
    held_at(@holds, tick)
      == if tick == old @attempt.now.tick { held } else { held_at(old @holds, tick) }
  }

  if held is some(side) { note(edit @holds, side, @attempt.now.tick) }
  proof the_past_stands(@attempt.sitting, old @holds, @holds, @attempt.now.tick)
  @attempt.step(held)
}

fn note(edit holds: List<Hold>, side: Side, tick: Int) {
  if holds.last() is some(last) and last.side == side and last.to == tick {
    holds[holds.size - 1].to = tick + 1
  } else {
    holds.push(Hold { side, from: tick, to: tick + 1 })
  }
}

// The attempt as it stands at this tick, if it's played from the start with these holds. To a
// proof, it's none if a step doesn't return.
pub spec fn played(sitting: Sitting, holds: [Hold], tick: Int) -> Attempt? {
  if tick <= 0 { return begun(sitting) }
  stepped(try played(sitting, holds, tick - 1), held_at(holds, tick - 1))
}

fn begun(sitting: Sitting) -> Attempt? { Attempt(sitting) }

fn stepped(attempt: Attempt, held: Side?) -> Attempt? {
  var next = attempt
  _ = next.step(held)
  next
}

// What's held later makes no difference to what has already happened.
pub proof fn the_past_stands(sitting: Sitting, holds: [Hold], later: [Hold], tick: Int) {
  require every earlier in 0..tick { held_at(later, earlier) == held_at(holds, earlier) }
  claim identical(played(sitting, later, tick), played(sitting, holds, tick))

  if tick > 0 { the_past_stands(sitting, holds, later, tick - 1) }
}

// More patient teachers make no difference to a runner whom the others wouldn't have caught yet.
pub proof fn patience_only_delays_the_catch(
  sitting: Sitting,
  longer: Sitting,
  holds: [Hold],
  tick: Int,
) {
  require longer.edition.patience >= sitting.edition.patience
  require longer.edition == Edition { ..sitting.edition, patience: longer.edition.patience }
  require identical(longer, Sitting { ..sitting, edition: longer.edition })
  claim if played(sitting, holds, tick) is some(before)
      and played(longer, holds, tick) is some(after) {
    identical(before.sitting, sitting)
      and identical(after.sitting, longer)
      and before.now.tick == after.now.tick
      and if not before.now.is_caught {
        after.now == before.now
          and after.ticks_seen == before.ticks_seen
          and every column: Int { after.film.at(column) == before.film.at(column) }
      }
  }

  if tick > 0 {
    patience_only_delays_the_catch(sitting, longer, holds, tick - 1)
  }
}
